// Tests of the server as a whole.
import server/scenarios { anonymous }
import ./scenes { with_server }

with scenarios

test "a new manual has no versions" {
  with_server(() => {
    expect anonymous().get("/versions").int_at("versions.size") == 0
  })
}
