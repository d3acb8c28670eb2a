import server/scenarios { anonymous, as_user }
import ./scenes { admin, member, sign_up, with_server }

with scenarios

test "someone who joins is a reader until the admin gives them a role" {
  with_server(() => {
    id = sign_up("wen").text_at("id")
    expect admin().get("/members").text_at("members.1.role") == "reader"
    expect admin().put("/members/{id}/role", `{"role":"writer"}`).text_at("role") == "writer"
    expect admin().get("/members").text_at("members.1.role") == "writer"
    expect admin().put("/members/{id}/role", `{"role":"owner"}`).status() == 400
    expect admin().put("/members/nobody/role", `{"role":"writer"}`).status() == 404
  })
}

test "only the admin lists members and gives roles" {
  with_server(() => {
    (id, editor) = (sign_up("wen").text_at("id"), member("eve", "editor"))
    expect editor.put("/members/{id}/role", `{"role":"writer"}`).status() == 403
    expect editor.get("/members").status() == 403
    expect anonymous().get("/members").status() == 401
  })
}

test "a token has its member's current role, until they log out" {
  scenes.with_short_guide(() => {
    joined = sign_up("wen")
    (id, wen) = (joined.text_at("id"), as_user("wen").with_login(joined))
    _ = scenes.set_role(id, "writer")
    fix_id = scenes.fix_guide(wen, scenes.short_guide_fixed).text_at("id")

    expect scenes.set_role(id, "reader").status() == 200
      and wen.get("/fixes/{fix_id}").status() == 403
    expect scenes.column(admin().get("/versions/6/queue"), "fixes", "id") == [fix_id]
    expect scenes.set_role(id, "admin").status() == 200
      and wen.get("/fixes/{fix_id}").status() == 200
    expect scenes.set_role(id, "reader").status() == 403

    expect wen.post("/logout", "").status() == 204
    expect wen.get("/fixes/{fix_id}").status() == 401
  })
}

test "a member can change their password" {
  with_server(() => {
    wen = member("wen", "writer")
    body = `{"password":"wen password","new_password":"another long one"}`
    expect wen.post("/password", body).status() == 200
    expect anonymous().post("/login", `{"name":"wen","password":"wen password"}`).status() == 401
    expect anonymous().post("/login", `{"name":"wen","password":"another long one"}`).status()
      == 200
  })
}
