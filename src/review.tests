import server/scenarios { anonymous }
import ./scenes {
  admin, corrected, corrections, drifted, member, mistaken, page_text, statuses, submit_typo_fix,
  with_manual,
}

with scenarios

test "an editor publishes accepted drafts, and each version lists its own corrections" {
  with_manual(() => {
    (wen, eve) = (member("wen", "writer"), member("eve", "editor"))
    fix = submit_typo_fix(wen)
    expect scenes.accept(wen, fix, ["4", "5", "6"]).status() == 200
    expect scenes.publish(wen, fix, ["4"]).status() == 403
    expect page_text("4", "setup.md") == drifted and corrections("4") == 0

    expect statuses(scenes.publish(eve, fix, ["4", "6"]))
      == "2 conflict, 3 already_fixed, 4 published, 5 accepted, 6 published"
    expect page_text("4", "setup.md") == drifted.replace("teh", "the")
    expect page_text("6", "install.md") == corrected
    expect page_text("5", "install.md") == mistaken and page_text("1", "install.md") == mistaken
    expect ["1", "2", "3", "4", "5", "6"].map(corrections) == [0, 0, 0, 1, 0, 1]

    listed = anonymous().get("/versions/4/corrections")
    expect listed.text_at("corrections.0.summary") == "Corrected a typo"
    expect listed.text_at("corrections.0.path") == "setup.md"
    expect listed.text_at("corrections.0.edits.0.insert.0") == "Then run the installer as admin."
  })
}

test "nothing is published if one of the drafts isn't accepted" {
  with_manual(() => {
    fix = submit_typo_fix(admin())
    _ = scenes.accept(admin(), fix, ["5"])
    expect scenes.publish(admin(), fix, ["5", "6"]).text_at("error") == "not_accepted"
    expect page_text("5", "install.md") == mistaken and corrections("5") == 0
    expect scenes.accept(member("wim", "writer"), fix, ["6"]).status() == 404
  })
}

test "accepting and publishing a second time change nothing" {
  with_manual(() => {
    (ada, fix) = (admin(), submit_typo_fix(admin()))
    for _ in 0..2 {
      expect scenes.accept(ada, fix, ["6", "6"]).status() == 200
      expect scenes.publish(ada, fix, ["6", "6"]).status() == 200
      expect page_text("6", "install.md") == corrected and corrections("6") == 1
    }
  })
}

test "a draft isn't published over a newer edit, or in a version that has since retired" {
  with_manual(() => {
    (ada, fix) = (admin(), submit_typo_fix(admin()))
    _ = scenes.accept(ada, fix, ["4", "5", "6"])
    _ = ada.delete("/versions/4/pages/setup.md")
    _ = scenes.retire(ada, "5")
    _ = scenes.revise_page(ada, "6", "install.md", mistaken.replace("ends", "stops"))
    for (version, refusal) in [("4", "stale"), ("5", "retired"), ("6", "stale")] {
      expect scenes.publish(ada, fix, [version]).text_at("error") == refusal
    }

    expect statuses(scenes.shown(ada, fix)).ends_with("4 stale, 5 retired, 6 stale")
    expect page_text("5", "install.md") == mistaken
  })
}

test "a draft and its correction follow a page that's renamed meanwhile" {
  with_manual(() => {
    (ada, fix) = (admin(), submit_typo_fix(admin()))
    _ = scenes.accept(ada, fix, ["6"])
    _ = scenes.rename_page(ada, "6", "install.md", "a.md")
    expect scenes.publish(ada, fix, ["6"]).text_at("versions.4.path") == "a.md"
    _ = scenes.rename_page(ada, "6", "a.md", "b.md")
    expect page_text("6", "b.md") == corrected
    expect anonymous().get("/versions/6/corrections").text_at("corrections.0.path") == "b.md"

    _ = scenes.copy_version(ada, "6", "7")
    expect page_text("7", "b.md") == corrected and corrections("7") == 0
  })
}

test "a request to submit that's repeated gets its first reply, even once the fix is published" {
  with_manual(() => {
    (ada, sent) = (admin(), scenes.fix_body("6", "install.md", corrected))
    fix = ada.with_header("idempotency-key", "k").post("/fixes", sent)
    _ = scenes.accept(ada, fix, ["6"])
    _ = scenes.publish(ada, fix, ["6"])
    expect ada.with_header("idempotency-key", "k").post("/fixes", sent).body == fix.body
    expect ada.post("/fixes", sent).text_at("error") == "page_changed"
  })
}

test "a person settles a tie by choosing a candidate, and can preview the page" {
  with_manual(() => {
    wen = member("wen", "writer")
    fix = submit_typo_fix(wen)
    preview_path = "/fixes/{fix.text_at("id")}/versions/2/preview"
    expect wen.get(preview_path).status() == 404

    second = fix.json_at("versions.0.passages.0.candidates.1")
    resolved = scenes.resolve(wen, fix, "2", "install.md", "[{second}]")
    expect statuses(resolved).starts_with("2 draft")
    expect scenes.carry_again(wen, fix).body == resolved.body
    expect wen.get(preview_path).text_at("text") == "{mistaken}{corrected}"
    expect member("wim", "writer").get(preview_path).status() == 404

    scenes.accept_and_publish(admin(), resolved, ["2"])
    expect page_text("2", "install.md") == "{mistaken}{corrected}"

    // The first copy is now the only match, but this version has had its correction.
    expect statuses(scenes.carry_again(wen, fix)).starts_with("2 published")
  })
}

const new_title = `[{"line":1,"remove":["# Install"],"insert":["# Installing"]}]`

test "edits by hand have to fit the page and change it" {
  with_manual(() => {
    (ada, fix) = (admin(), submit_typo_fix(admin()))
    for (edits, refusal) in [
      (`[{"line":2,"remove":["# Install"],"insert":[]}]`, "bad_edits"),
      (`[{"line":7,"remove":[],"insert":["a"]}]`, "bad_edits"),
      (`[{"line":1,"remove":[],"insert":["a\nb"]}]`, "bad_edits"),
      (`[{"line":2,"remove":[""],"insert":[]},{"line":2,"remove":[""],"insert":[]}]`, "bad_edits"),
      (`[{"line":2,"remove":[""],"insert":[""]}]`, "no_change"),
      ("[]", "no_change"),
    ] {
      expect scenes.resolve(ada, fix, "5", "install.md", edits).text_at("error") == refusal
    }

    expect scenes.resolve(ada, fix, "5", "install.md", new_title.replace("1", "0")).status() == 400
    expect scenes.resolve(ada, fix, "1", "install.md", new_title).text_at("error") == "retired"
  })
}

test "a draft by hand may name another page, and give its edits in any order" {
  scenes.with_short_guide(() => {
    ada = admin()
    _ = scenes.add_page(ada, "5", "other.md", scenes.short_guide)
    fix = scenes.fix_guide(ada, scenes.short_guide_fixed)
    expect statuses(fix) == "5 no_page, 6 draft"

    addition = `{"line":4,"remove":[],"insert":["Then it listens."]}`
    correction = fix.json_at("edits.0")
    resolved = scenes.resolve(ada, fix, "5", "other.md", "[{addition},{correction}]")
    expect statuses(resolved) == "5 draft, 6 draft"
    expect resolved.text_at("versions.0.path") == "other.md"
    expect scenes.column(resolved, "versions.0.edits", "line") == ["2", "4"]
    expect scenes.carry_again(ada, fix).body == resolved.body

    scenes.accept_and_publish(ada, resolved, ["5"])
    expect page_text("5", "other.md") == "{scenes.short_guide_fixed}Then it listens.\n"
    expect anonymous().get("/versions/5/corrections").text_at("corrections.0.path") == "other.md"
  })
}

test "a writer can't swap the text of a draft that an editor is about to publish" {
  with_manual(() => {
    wen = member("wen", "writer")
    seen = scenes.accept(wen, submit_typo_fix(wen), ["6"])
    _ = scenes.accept(wen, scenes.resolve(wen, seen, "6", "install.md", new_title), ["6"])
    expect scenes.publish(admin(), seen, ["6"]).text_at("error") == "no_draft"
  })
}

test "a rejection stands until a person makes a new draft, and can't undo a publication" {
  with_manual(() => {
    (ada, fix) = (admin(), submit_typo_fix(admin()))
    _ = scenes.accept(ada, fix, ["5", "6"])
    expect scenes.reject(member("wim", "writer"), fix, "5").status() == 404
    _ = scenes.reject(ada, fix, "5")
    expect scenes.publish(ada, fix, ["5"]).text_at("error") == "no_draft"
    expect statuses(scenes.carry_again(ada, fix)).ends_with("5 rejected, 6 accepted")
    expect statuses(scenes.resolve(ada, fix, "5", "install.md", new_title))
      .ends_with("5 draft, 6 accepted")

    _ = scenes.publish(ada, fix, ["6"])
    expect scenes.reject(ada, fix, "6").text_at("error") == "published"
    expect scenes.resolve(ada, fix, "6", "install.md", new_title).text_at("error") == "published"
  })
}
