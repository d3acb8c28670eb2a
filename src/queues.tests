import server/scenarios { Reply, TestClient, anonymous }
import ./scenes {
  admin, fix_guide, guide, has_more, intro_fixed, logs_fixed, member, port_fixed, revise_guide,
  with_guide,
}

with scenarios

fn queue(client: TestClient, query: Str = "") -> Reply { client.get("/versions/5/queue{query}") }

// Returns this field of each entry.
fn entries(listed: Reply, field: Str) -> List<Text> { scenes.column(listed, "fixes", field) }

fn ids(fixes: [Reply]) -> List<Text> { fixes.map(fix => fix.text_at("id")) }

// The JSON that an entry for one of Ada's fixes begins with.
fn heading(fix: Reply, status: Str, path: Str) -> Text {
  "\"id\":\"{fix.text_at("id")}\",\"summary\":\"Corrected a typo\",\"author\":\"ada\","
    + "\"status\":\"{status}\",\"path\":\"{path}\""
}

test "an editor's queue has everyone's fixes, oldest first, until they're decided" {
  with_guide(guide, () => {
    (eve, wen, wim) = (member("eve", "editor"), member("wen", "writer"), member("wim", "writer"))
    (intro, port, logs) = (
      fix_guide(wen, intro_fixed(guide)),
      fix_guide(wim, port_fixed(guide)),
      fix_guide(wen, logs_fixed(guide)),
    )
    _ = scenes.accept(wen, intro, ["5"])
    expect entries(queue(eve), "id") == ids([intro, port, logs])
    expect entries(queue(eve), "author") == ["wen", "wim", "wen"]
    expect entries(queue(eve), "status") == ["accepted", "draft", "draft"]
    expect entries(queue(eve, "?status=accepted"), "id") == ids([intro])

    first = queue(eve, "?limit=2")
    rest = queue(eve, "?limit=2&from={first.text_at("next")}")
    expect entries(first, "id") == ids([intro, port])
    expect entries(rest, "id") == ids([logs]) and not has_more(rest)

    _ = scenes.publish(eve, intro, ["5"])
    _ = scenes.reject(eve, logs, "5")
    left = queue(eve, "?limit=1")
    expect entries(left, "id") == ids([port]) and entries(left, "status") == ["draft"]
    expect entries(left, "draft") == [port.text_at("versions.0.draft")]
    expect entries(left, "edits.0.line") == ["6"] and not has_more(left)
    expect entries(eve.get("/versions/6/queue"), "id") == ids([intro, port, logs])
  })
}

test "a writer's queue is the same whatever others have sent" {
  with_guide(guide, () => {
    (wen, wim) = (member("wen", "writer"), member("wim", "writer"))
    (intro, port) = (fix_guide(wen, intro_fixed(guide)), fix_guide(wim, port_fixed(guide)))
    alone = queue(wim, "?limit=1")
    logs = fix_guide(wen, logs_fixed(guide))
    expect entries(alone, "id") == ids([port]) and not has_more(alone)
    expect queue(wim, "?limit=1").body == alone.body

    first = queue(wen, "?limit=1")
    expect entries(first, "id") == ids([intro])
    expect entries(queue(wen, "?limit=1&from={first.text_at("next")}"), "id") == ids([logs])
  })
}

test "each status can be asked for, and pages count only what's listed" {
  role = each("writer", "editor")
  with_guide(guide.replace("8080", "80").replace("dyas", "days"), () => {
    wen = member("wen", role)
    renamed = guide.replace("# Server", "# Service")
    texts = [
      port_fixed(guide),
      logs_fixed(guide),
      intro_fixed(guide),
      renamed,
      port_fixed(guide),
      intro_fixed(guide),
    ]
    fixes = texts.map(text => fix_guide(wen, text))
    _ = scenes.accept(wen, fixes[3], ["5"])
    _ = scenes.reject(wen, fixes[5], "5")
    expect entries(queue(wen), "status") == ["conflict", "draft", "accepted", "conflict"]
    expect not has_more(queue(wen, "?limit=4"))
    for (status, at) in [("draft", 2), ("accepted", 3)] {
      only = queue(wen, "?status={status}&limit=1")
      expect entries(only, "id") == ids([fixes[at]]) and not has_more(only)
    }

    first = queue(wen, "?status=conflict&limit=1")
    rest = queue(wen, "?status=conflict&limit=1&from={first.text_at("next")}")
    expect entries(first, "id") + entries(rest, "id") == ids([fixes[0], fixes[4]])
    expect entries(queue(wen, "?status=stale"), "id") == []

    _ = admin().delete("/versions/5/pages/guide.md")
    expect entries(queue(wen, "?status=stale"), "id") == ids([0, 2, 3, 4].map(at => fixes[at]))
    _ = scenes.carry_again(wen, fixes[0])
    expect entries(queue(wen), "id") == ids([2, 3, 4].map(at => fixes[at]))
  })
}

test "only a draft that stands has its id and edits, and a retired version lists nothing" {
  older = logs_fixed(guide)
  with_guide(older, () => {
    ada = admin()
    (port, logs) = (fix_guide(ada, port_fixed(guide)), fix_guide(ada, logs_fixed(guide)))
    expect scenes.statuses(logs) == "5 already_fixed, 6 draft"
    draft =
      "\"draft\":{port.json_at("versions.0.draft")},\"edits\":{port.json_at("versions.0.edits")}"
    expect queue(ada).json_at("fixes") == "[\{{heading(port, "draft", "guide.md")},{draft}\}]"

    revise_guide(ada, older.replace("usual", "default"))
    _ = scenes.rename_page(ada, "5", "guide.md", "other.md")
    expect scenes.statuses(scenes.shown(ada, logs)) == "5 stale, 6 draft"
    expect queue(ada).json_at("fixes") == "[\{{heading(port, "stale", "other.md")}\}]"

    _ = scenes.retire(ada, "5")
    expect queue(ada).body == `{"fixes":[]}`
  })
}

test "a queue is for writers and editors, and takes only its own statuses" {
  with_guide(guide, () => {
    ada = admin()
    for query in ["status=published", "status=already_fixed", "status=", "limit=0", "limit=201"] {
      expect queue(ada, "?{query}").status() == 400
    }

    expect ada.get("/versions/7/queue").status() == 404
    expect queue(member("rae", "reader")).status() == 403 and queue(anonymous()).status() == 401
  })
}
