// Tests of the server as a whole: races, failures, and every route at once.
import json
import tasks
import server/access_test { Customer }
import server/request_search
import server/scenarios { Reply, TestClient, anonymous }
import server/two_worlds
import ./scenes {
  admin, corrected, corrections, guide, intro_fixed, logs_fixed, member, mistaken, page_text,
  port_fixed, submit_typo_fix, with_manual, with_server,
}

with scenarios

test "a new manual has no versions" {
  with_server(() => {
    expect anonymous().get("/versions").int_at("versions.size") == 0
  })
}

// With `only: []` there are no faults, and just the order of the server's tasks changes.
test "of two fixes published to one page at once, one waits, and neither is lost" {
  with_manual(() => {
    ada = admin()
    both = [
      submit_typo_fix(ada),
      scenes.submit(ada, "6", "install.md", mistaken.replace("ends", "stops")),
    ]
    for fix in both { _ = scenes.accept(ada, fix, ["6"]) }
    replies = simulate(only: [], () => tasks.map_index(2, i => scenes.publish(ada, both[i], ["6"])))

    expect replies.map(reply => reply.status()).sorted() == [200, 409]
    loser = both[if replies[0].status() == 200 { 1 } else { 0 }]
    scenes.accept_and_publish(ada, scenes.carry_again(ada, loser), ["6"])
    expect page_text("6", "install.md") == corrected.replace("ends", "stops")
      and corrections("6") == 2
  })
}

test "fixes that are far apart can be published to one page at once, and accepted meanwhile" {
  set_time_limit(120s)
  scenes.with_guide(guide, () => {
    ada = admin()
    all = [intro_fixed(guide), port_fixed(guide), logs_fixed(guide)].map(
      text => scenes.fix_guide(ada, text)
    )
    for fix in all[..2] { _ = scenes.accept(ada, fix, ["5"]) }
    replies = simulate(only: [], () => tasks.map_index(3, i => {
      if i < 2 { scenes.publish(ada, all[i], ["5"]) } else { scenes.accept(ada, all[i], ["5"]) }
    }))

    expect replies.all(reply => reply.status() == 200)
    expect scenes.publish(ada, all[2], ["5"]).status() == 200
    expect page_text("5", "guide.md") == intro_fixed(port_fixed(logs_fixed(guide)))
  })
}

test "a revision that races with a publication is either followed or refused" {
  set_time_limit(120s)
  scenes.with_guide(guide, () => {
    ada = admin()
    port = scenes.accept(ada, scenes.fix_guide(ada, port_fixed(guide)), ["5"])
    revised = json.object()
      .put("revision", scenes.read_page("5", "guide.md").text_at("revision"))
      .put("text", "One\n{guide}")
      .finish()

    replies = simulate(only: [], () => tasks.map_index(2, i => {
      if i == 0 { return scenes.publish(ada, port, ["5"]) }
      ada.put("/versions/5/pages/guide.md", revised)
    }))

    expect replies[0].status() == 200
    if replies[1].status() != 200 { expect replies[1].text_at("error") == "page_changed" }
    top = if replies[1].status() == 200 { "One\n" } else { "" }
    expect page_text("5", "guide.md") == "{top}{port_fixed(guide)}"
  })
}

test "a version that retires during a publication has all of the fix or none" {
  with_manual(() => {
    (ada, fix) = (admin(), submit_typo_fix(admin()))
    _ = scenes.accept(ada, fix, ["5", "6"])
    replies = simulate(only: [], () => tasks.map_index(2, i => {
      if i == 0 { scenes.publish(ada, fix, ["5", "6"]) } else { scenes.retire(ada, "6") }
    }))

    expect replies[1].status() == 200
    if replies[0].status() != 200 { expect replies[0].text_at("error") == "retired" }
    wanted = if replies[0].status() == 200 { (corrected, 1) } else { (mistaken, 0) }
    for version in ["5", "6"] {
      expect (page_text(version, "install.md"), corrections(version)) == wanted
    }
  })
}

test "two carries at once make one draft" {
  with_manual(() => {
    (ada, fix) = (admin(), submit_typo_fix(admin()))
    _ = scenes.copy_version(ada, "6", "7")
    replies = simulate(only: [], () => tasks.map_index(2, _ => scenes.carry_again(ada, fix)))
    expect replies[0].text_at("versions.5.draft") == replies[1].text_at("versions.5.draft")
  })
}

test "a carry that races with a revision never gets a draft published over it" {
  with_manual(() => {
    (ada, fix) = (admin(), submit_typo_fix(admin()))
    _ = scenes.copy_version(ada, "6", "7")
    replies = simulate(only: [], () => tasks.map_index(2, i => {
      if i == 0 { return scenes.carry_again(ada, fix) }
      scenes.revise_page(ada, "7", "install.md", "Draft\n{mistaken}")
    }))

    expect replies.all(reply => reply.status() == 200)
    scenes.accept_and_publish(ada, scenes.carry_again(ada, fix), ["7"])
    expect page_text("7", "install.md") == "Draft\n{corrected}"
  })
}

test "a carry that races with a mend keeps both the new summary and the new draft" {
  with_manual(() => {
    (ada, fix) = (admin(), submit_typo_fix(admin()))
    _ = scenes.copy_version(ada, "6", "7")
    replies = simulate(only: [], () => tasks.map_index(2, i => {
      if i == 0 { scenes.carry_again(ada, fix) } else { scenes.mend(ada, fix, "Mended") }
    }))

    expect replies.all(reply => reply.status() == 200)
    now = scenes.shown(ada, fix)
    expect now.text_at("summary") == "Mended" and scenes.statuses(now).ends_with("7 draft")
  })
}

fn summary_in(version: Str) -> Text {
  anonymous().get("/versions/{version}/corrections").text_at("corrections.0.summary")
}

test "two editors' mends that race with a publication leave one summary everywhere" {
  set_time_limit(120s)
  with_manual(() => {
    (ada, eve, fix) = (admin(), member("eve", "editor"), submit_typo_fix(admin()))
    _ = scenes.accept(ada, fix, ["5", "6"])
    _ = scenes.publish(ada, fix, ["5"])
    replies = simulate(only: [], () => tasks.map_index(3, i => match i {
      0 => scenes.publish(ada, fix, ["6"])
      1 => scenes.mend(ada, fix, "Ada's")
      else => scenes.mend(eve, fix, "Eve's")
    }))

    expect replies.all(reply => reply.status() == 200)
    last = scenes.shown(ada, fix).text_at("summary")
    expect last is "Ada's" | "Eve's" and ["5", "6"].map(summary_in) == [last, last]
  })
}

test "whatever fails, a publication is whole, is kept once acknowledged, and can be retried" {
  set_time_limit(5m)
  with_manual(() => {
    (ada, fix) = (admin(), submit_typo_fix(admin()))
    _ = scenes.accept(ada, fix, ["5", "6"])
    waiting = scenes.submit(ada, "6", "install.md", mistaken.replace("# Install", "# Setup"))
    reply = simulate(() => scenes.publish(ada, fix, ["5", "6"]))

    is_saved = reply.end is :status(200) or corrections("5") > 0
    wanted = if is_saved { (corrected, 1) } else { (mistaken, 0) }
    for version in ["5", "6"] {
      expect (page_text(version, "install.md"), corrections(version)) == wanted
    }

    expect scenes.publish(ada, fix, ["5", "6"]).status() == 200
    for version in ["5", "6"] {
      expect (page_text(version, "install.md"), corrections(version)) == (corrected, 1)
    }

    // The other draft has followed, or it would be stale.
    expect scenes.accept(ada, waiting, ["5", "6"]).status() == 200
  })
}

// Each writer's fixes are private, so a writer is what the next tests call a customer. This takes
// one through every route, on two versions of their own.
fn set_up_writer(name: Str) -> Customer {
  (writer, editor) = (member(name, "writer"), member("{name}-editor", "editor"))
  (first, second) = ("v{name.size}{name[0]}", "w{name.size}{name[0]}")
  _ = scenes.add_version(editor, first)
  for path in ["a.md", "b.md", "c.md"] { _ = scenes.add_page(editor, first, path, mistaken) }
  _ = scenes.copy_version(editor, first, second)
  _ = scenes.rename_page(editor, second, "b.md", "d.md")
  _ = scenes.revise_page(editor, second, "d.md", scenes.drifted)
  _ = editor.delete("/versions/{second}/pages/c.md")
  _ = scenes.link_page(editor, second, "e.md", "", (first, "c.md"))
  scenes.accept_and_publish(editor, scenes.submit(writer, first, "b.md", corrected), [
    first,
    second,
  ])

  fix = scenes.submit(writer, first, "a.md", "{mistaken}Ask {name} for help.")
  _ = scenes.mend(writer, fix, "Said to ask {name}")
  _ = scenes.reject(writer, fix, second)
  _ = scenes.resolve(
    writer,
    fix,
    second,
    "a.md",
    `[{"line":1,"remove":["# Install",""],"insert":["A","B"]}]`,
  )
  _ = scenes.accept(writer, scenes.carry_again(writer, fix), [first])
  _ = writer.get("/fixes/{fix.text_at("id")}/versions/{first}/preview")
  _ = writer.get("/versions/{first}/queue")
  Customer {
    people: [writer],
    staff: [admin(), editor],
    staff_only: ["POST PUT DELETE /versions/*", "/members/*", "/fixes/:id/publish"],
  }
}

test "each route keeps one writer's fixes from another" {
  set_time_limit(5m)

  // The versions and what's published in them belong to everyone, but their queues don't.
  access_test.run(with_server, set_up_writer, [
    :shared("GET /versions"),
    :shared("GET /versions/:version/pages/*"),
    :shared("GET /versions/:version/corrections"),
    :shared_input("GET /versions/:version/queue", "version"),
    :shared_input("/fixes/*", "version"),
  ])
}

// This sends thousands of generated requests, and fails if one breaks a rule in rules.stet, causes
// a panic or gets a 500.
test "no sequence of requests breaks a rule" (seed: request_search.Seed) {
  set_time_limit(5m)
  request_search.run(with_server, seed, name => {
    customer = set_up_writer(name)
    Customer { people: customer.staff + customer.people }
  })
}

// Takes a fix as far as it can go without being published. It then has a draft by hand, a rejection
// and two accepted drafts.
fn prepare_in_private(writer: TestClient) -> Reply {
  fix = submit_typo_fix(writer)
  chosen = "[{fix.json_at("versions.0.passages.0.candidates.1")}]"
  expect scenes.resolve(writer, fix, "2", "install.md", chosen).status() == 200
  expect scenes.reject(writer, fix, "4").status() == 200
  expect scenes.mend(writer, fix, "Mended in private").status() == 200
  scenes.accept(writer, fix, ["5", "6"])
}

// This runs in two worlds, and Wen submits her fix in only one. Then the others try every route,
// and the test fails if they're sent anything different.
test "neither a reader nor another writer can tell that a fix is on its way" {
  set_time_limit(5m)
  two_worlds.run(with_manual, worlds => {
    (wen, wim, rae) = (member("wen", "writer"), member("wim", "writer"), member("rae", "reader"))
    hidden =
      worlds.secretly(owner: wen, outsiders: [wim, rae, anonymous()], () => prepare_in_private(wen))

    // Wim makes the same fix, and names her drafts under his fix and under hers.
    own = submit_typo_fix(wim)
    expect scenes.accept(wim, scenes.carry_again(wim, own), ["6"]).status() == 200
    hers = json.object().put("drafts", [hidden.text_at("versions.0.draft")]).finish()
    expect wim.post("/fixes/{own.text_at("id")}/accept", hers).text_at("error") == "no_draft"
    expect wim.post("/fixes/{hidden.text_at("id")}/accept", hers).status() == 404
    expect scenes.mend(wim, hidden, "Mended by Wim").status() == 404

    // The test can't make up the arguments of these two. The page is one that has a hidden draft.
    for (name, outsider) in [("wim", wim), ("rae", rae), ("nobody", anonymous())] {
      _ = outsider.delete("/versions/5/pages/install.md")
      passwords = json.object().put("password", "{name} password").put("new_password", "a new one!")
      _ = outsider.post("/password", passwords.finish())
    }

    // Nor can they tell from what an editor's deletion of that page leaves behind.
    expect admin().delete("/versions/5/pages/install.md").status() == 204
    worlds.also_get(["/fixes?limit=1", "/fixes?from={hidden.text_at("id")}"])
    for version in 2..=6 {
      queries = [
        "",
        "?limit=1",
        "?status=stale",
        "?status=accepted",
        "?from={hidden.text_at("id")}",
      ]
      worlds.also_get(queries.map(query => "/versions/{version}/queue{query}"))
    }
  })
}
