import server/scenarios { Reply, TestClient, anonymous, kill, start }
import ./scenes { admin, member, short_guide, shown, statuses, submit }

with scenarios

const slip = "Corected a typo"
const right = "Corrected a typo"

// Versions 5 and 6 have the short guide, and Wen has sent a fix with a slip in its summary.
fn with_slip(scene: fn(TestClient, Reply)) {
  scenes.with_versions([("5", short_guide), ("6", short_guide)], () => {
    wen = member("wen", "writer")
    scene(wen, submit(wen, "6", "guide.md", scenes.short_guide_fixed, slip))
  })
}

fn listed(version: Str) -> Reply { anonymous().get("/versions/{version}/corrections") }

fn newest_summary(version: Str) -> Text { listed(version).text_at("corrections.0.summary") }

test "a mended summary is in every list, and is published with the drafts as they were accepted" {
  with_slip((wen, fix) => {
    accepted = scenes.accept(wen, fix, ["5", "6"])
    _ = submit(wen, "6", "guide.md", short_guide.replace("# Server", "# Service"), "Another")
    lists = ["/fixes", "/versions/5/queue", "/versions/6/queue"]
    before = lists.map(path => wen.get(path).body)
    expect before.all(body => body.contains(slip))

    mended = scenes.mend(wen, fix, right)
    expect mended.status() == 200 and mended.text_at("summary") == right
    expect mended.body == accepted.body.replace(slip, right)
    for client in [wen, admin()] {
      expect lists.map(path => client.get(path).body) == before.map(it => it.replace(slip, right))
    }

    expect scenes.publish(admin(), fix, ["5", "6"]).status() == 200
    for version in ["5", "6"] {
      expect scenes.corrections(version) == 1 and newest_summary(version) == right
    }
  })
}

test "mending leaves a stale draft stale, and a rejected one rejected" {
  with_slip((wen, fix) => {
    _ = scenes.revise_page(admin(), "5", "guide.md", short_guide.replace("Start", "Launch"))
    _ = scenes.reject(wen, fix, "6")
    expect statuses(scenes.mend(wen, fix, right)) == "5 stale, 6 rejected"
    expect statuses(shown(admin(), fix)) == "5 stale, 6 rejected"

    queue = wen.get("/versions/5/queue")
    expect queue.text_at("fixes.0.status") == "stale" and queue.text_at("fixes.0.summary") == right
  })
}

test "a mended summary has the limits of a new one" {
  with_slip((wen, fix) => {
    expect wen.put("/fixes/{fix.text_at("id")}/summary", `{}`).status() == 400
    for bad in ["", "   ", "é".repeat(501)] { expect scenes.mend(wen, fix, bad).status() == 400 }
    expect shown(admin(), fix).body == fix.body

    longest = "é".repeat(500)
    for _ in 0..2 { expect scenes.mend(wen, fix, longest).status() == 200 }
    kill()
    start([])
    expect shown(admin(), fix).text_at("summary") == longest
  })
}

test "only its writer or an editor mends a fix's summary" {
  with_slip((_, fix) => {
    wim = member("wim", "writer")
    refusal = scenes.mend(wim, fix, right)
    missing = wim.put("/fixes/nothing/summary", `{"summary":"Corrected a typo"}`)
    expect refusal.status() == 404 and missing.status() == 404 and refusal.body == missing.body
    expect scenes.mend(member("rae", "reader"), fix, right).status() == 403
    expect scenes.mend(anonymous(), fix, right).status() == 401
    expect shown(admin(), fix).body == fix.body

    expect scenes.mend(member("eve", "editor"), fix, right).body == fix.body.replace(slip, right)
  })
}

test "an editor's mend reaches the fix's published corrections, and changes nothing else in a list" {
  with_slip((wen, fix) => {
    ada = admin()
    _ = scenes.accept(wen, fix, ["5", "6"])
    _ = scenes.publish(ada, fix, ["5"])
    named = scenes.page_text("5", "guide.md").replace("its settings", "server.toml")
    scenes.accept_and_publish(ada, submit(wen, "5", "guide.md", named, "Named the file"), ["5"])
    before = listed("5")
    expect [0, 1].map(at => before.int_at("corrections.{at}.number")) == [2, 1]
    expect before.text_at("corrections.1.summary") == slip

    expect scenes.mend(member("eve", "editor"), fix, right).status() == 200
    for _ in 0..2 {
      expect listed("5").body == before.body.replace(slip, right) and scenes.corrections("6") == 0
      expect statuses(shown(admin(), fix)) == "5 published, 6 accepted"
      expect shown(admin(), fix).text_at("author") == "wen"
        and scenes.page_text("5", "guide.md") == named
      kill()
      start([])
    }

    expect scenes.publish(ada, fix, ["6"]).status() == 200 and newest_summary("6") == right
  })
}

test "a writer's mend doesn't reach a published correction until an editor sends it too" {
  with_slip((wen, fix) => {
    scenes.accept_and_publish(admin(), fix, ["5"])
    before = listed("5").body
    expect scenes.mend(wen, fix, right).text_at("summary") == right
    expect listed("5").body == before

    scenes.accept_and_publish(admin(), fix, ["6"])
    expect ["5", "6"].map(newest_summary) == [slip, right]
    expect scenes.mend(admin(), fix, right).status() == 200
    expect ["5", "6"].map(newest_summary) == [right, right]
  })
}

test "a retired version's correction keeps its summary, even if the fix was written there" {
  with_slip((_, fix) => {
    ada = admin()
    scenes.accept_and_publish(ada, fix, ["5", "6"])
    _ = scenes.retire(ada, "6")
    _ = ada.delete("/versions/5/pages/guide.md")
    before = listed("6").body
    expect scenes.mend(ada, fix, right).text_at("summary") == right
    expect newest_summary("5") == right and listed("6").body == before
  })
}
