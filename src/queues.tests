import server/scenarios { Reply, TestClient, anonymous }
import ./scenes {
  admin, fix_guide, guide, has_more, member, revise_guide, with_a, with_b, with_c, with_guide,
}

with scenarios

fn queue(client: TestClient, query: Str = "") -> Reply { client.get("/versions/5/queue{query}") }

// Returns this field of each entry.
fn entries(listed: Reply, field: Str) -> List<Text> { scenes.column(listed, "fixes", field) }

fn ids(fixes: [Reply]) -> List<Text> { fixes.map(fix => fix.text_at("id")) }

// The JSON that an entry for one of Ada's fixes begins with.
fn heading(fix: Reply, status: Str, path: Str) -> Text {
  "\"id\":\"{fix.text_at("id")}\",\"summary\":\"Corrected a typo\",\"author\":\"ada\","
    + "\"status\":\"{status}\",\"path\":\"{path}\""
}

test "an editor's queue has everyone's fixes, oldest first, until they're decided" {
  with_guide(guide, () => {
    (eve, wen, wim) = (member("eve", "editor"), member("wen", "writer"), member("wim", "writer"))
    (a, b, c) =
      (fix_guide(wen, with_a(guide)), fix_guide(wim, with_b(guide)), fix_guide(wen, with_c(guide)))
    _ = scenes.accept(wen, a, ["5"])
    expect entries(queue(eve), "id") == ids([a, b, c])
    expect entries(queue(eve), "author") == ["wen", "wim", "wen"]
    expect entries(queue(eve), "status") == ["accepted", "draft", "draft"]
    expect entries(queue(eve, "?status=accepted"), "id") == ids([a])

    first = queue(eve, "?limit=2")
    rest = queue(eve, "?limit=2&from={first.text_at("next")}")
    expect entries(first, "id") == ids([a, b])
    expect entries(rest, "id") == ids([c]) and not has_more(rest)

    _ = scenes.publish(eve, a, ["5"])
    _ = scenes.reject(eve, c, "5")
    left = queue(eve, "?limit=1")
    expect entries(left, "id") == ids([b]) and entries(left, "status") == ["draft"]
    expect entries(left, "draft") == [b.text_at("versions.0.draft")]
    expect entries(left, "edits.0.line") == ["6"] and not has_more(left)
    expect entries(eve.get("/versions/6/queue"), "id") == ids([a, b, c])
  })
}

test "a writer's queue is the same whatever others have sent" {
  with_guide(guide, () => {
    (wen, wim) = (member("wen", "writer"), member("wim", "writer"))
    (a, b) = (fix_guide(wen, with_a(guide)), fix_guide(wim, with_b(guide)))
    alone = queue(wim, "?limit=1")
    c = fix_guide(wen, with_c(guide))
    expect entries(alone, "id") == ids([b]) and not has_more(alone)
    expect queue(wim, "?limit=1").body == alone.body

    first = queue(wen, "?limit=1")
    expect entries(first, "id") == ids([a])
    expect entries(queue(wen, "?limit=1&from={first.text_at("next")}"), "id") == ids([c])
  })
}

test "each status can be asked for, and pages count only what's listed" {
  role = each("writer", "editor")
  with_guide(guide.replace("8080", "80").replace("dyas", "days"), () => {
    wen = member("wen", role)
    renamed = guide.replace("# Server", "# Service")
    texts = [with_b(guide), with_c(guide), with_a(guide), renamed, with_b(guide), with_a(guide)]
    fixes = texts.map(text => fix_guide(wen, text))
    _ = scenes.accept(wen, fixes[3], ["5"])
    _ = scenes.reject(wen, fixes[5], "5")
    expect entries(queue(wen), "status") == ["conflict", "draft", "accepted", "conflict"]
    expect not has_more(queue(wen, "?limit=4"))
    for (status, at) in [("draft", 2), ("accepted", 3)] {
      only = queue(wen, "?status={status}&limit=1")
      expect entries(only, "id") == ids([fixes[at]]) and not has_more(only)
    }

    first = queue(wen, "?status=conflict&limit=1")
    rest = queue(wen, "?status=conflict&limit=1&from={first.text_at("next")}")
    expect entries(first, "id") + entries(rest, "id") == ids([fixes[0], fixes[4]])
    expect entries(queue(wen, "?status=stale"), "id") == []

    _ = admin().delete("/versions/5/pages/guide.md")
    expect entries(queue(wen, "?status=stale"), "id") == ids([0, 2, 3, 4].map(at => fixes[at]))
    _ = scenes.carry_again(wen, fixes[0])
    expect entries(queue(wen), "id") == ids([2, 3, 4].map(at => fixes[at]))
  })
}

test "only a draft that stands has its id and edits, and a retired version lists nothing" {
  older = with_c(guide)
  with_guide(older, () => {
    ada = admin()
    (b, c) = (fix_guide(ada, with_b(guide)), fix_guide(ada, with_c(guide)))
    expect scenes.statuses(c) == "5 already_fixed, 6 draft"
    draft = "\"draft\":{b.json_at("versions.0.draft")},\"edits\":{b.json_at("versions.0.edits")}"
    expect queue(ada).json_at("fixes") == "[\{{heading(b, "draft", "guide.md")},{draft}\}]"

    revise_guide(ada, older.replace("usual", "default"))
    _ = scenes.rename_page(ada, "5", "guide.md", "other.md")
    expect scenes.statuses(scenes.shown(ada, c)) == "5 stale, 6 draft"
    expect queue(ada).json_at("fixes") == "[\{{heading(b, "stale", "other.md")}\}]"

    _ = scenes.retire(ada, "5")
    expect queue(ada).body == `{"fixes":[]}`
  })
}

test "a queue is for writers and editors, and takes only its own statuses" {
  with_guide(guide, () => {
    ada = admin()
    for query in ["status=published", "status=already_fixed", "status=", "limit=0", "limit=201"] {
      expect queue(ada, "?{query}").status() == 400
    }

    expect ada.get("/versions/7/queue").status() == 404
    expect queue(member("rae", "reader")).status() == 403 and queue(anonymous()).status() == 401
  })
}
