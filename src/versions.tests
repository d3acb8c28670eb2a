import server/scenarios { anonymous, wait }
import ./scenes { add_version, admin, member, with_server }

with scenarios

test "an editor adds a version, and anyone can list it" {
  with_server(() => {
    eve = member("eve", "editor")
    expect add_version(eve, "1.0").status() == 201
    expect add_version(eve, "1.0").text_at("error") == "taken"
    expect add_version(member("wen", "writer"), "2.0").status() == 403
    listed = anonymous().get("/versions")
    expect listed.int_at("versions.size") == 1
      and listed.text_at("versions.0.status") == "supported"
  })
}

test "a version's name has to fit in a URL" {
  with_server(() => {
    for name in ["", ".", "..", "a/b", "a b", "é"] {
      expect add_version(admin(), name).status() == 400
    }
  })
}

test "retiring a version twice keeps the first time" {
  with_server(() => {
    ada = admin()
    _ = add_version(ada, "1.0")
    first = scenes.retire(ada, "1.0")
    expect first.text_at("status") == "retired"
    wait(1h)
    expect scenes.retire(ada, "1.0").body == first.body
    expect scenes.retire(ada, "9.9").status() == 404
  })
}

test "retiring a version makes room for another" {
  with_server(() => {
    ada = admin()
    for number in 0..20 { expect add_version(ada, "{number}").status() == 201 }
    expect add_version(ada, "next").text_at("error") == "over_quota"
    _ = scenes.retire(ada, "0")
    expect add_version(ada, "next").status() == 201
  })
}
