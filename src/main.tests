// These tests run the real server on a simulated network, disk and clock.
import server/scenarios { anonymous }

fn with_server(scene: fn()) { scenarios.run(main, scene) }

test "a new manual has no versions" with scenarios {
  with_server(() => {
    expect anonymous().get("/versions").int_at("versions.size") == 0
  })
}
