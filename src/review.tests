import server/scenarios { anonymous }
import ./scenes {
  admin, corrected, corrections, drifted, member, mistaken, page_text, statuses, submit_typo_fix,
  with_manual,
}

with scenarios

test "an editor publishes accepted drafts, and each version lists its own corrections" {
  with_manual(() => {
    (wen, eve) = (member("wen", "writer"), member("eve", "editor"))
    fix = submit_typo_fix(wen)
    expect scenes.accept(wen, fix, ["4", "5", "6"]).status() == 200
    expect scenes.publish(wen, fix, ["4"]).status() == 403
    expect page_text("4", "setup.md") == drifted and corrections("4") == 0

    expect statuses(scenes.publish(eve, fix, ["4", "6"]))
      == "2 conflict, 3 already_fixed, 4 published, 5 accepted, 6 published"
    expect page_text("4", "setup.md") == drifted.replace("teh", "the")
    expect page_text("6", "install.md") == corrected
    expect page_text("5", "install.md") == mistaken and page_text("1", "install.md") == mistaken
    expect ["1", "2", "3", "4", "5", "6"].map(corrections) == [0, 0, 0, 1, 0, 1]

    listed = anonymous().get("/versions/4/corrections")
    expect listed.text_at("corrections.0.summary") == "Corrected a typo"
    expect listed.text_at("corrections.0.path") == "setup.md"
    expect listed.text_at("corrections.0.edits.0.insert.0") == "Then run the installer as admin."
  })
}

test "nothing is published if one of the drafts isn't accepted" {
  with_manual(() => {
    fix = submit_typo_fix(admin())
    _ = scenes.accept(admin(), fix, ["5"])
    expect scenes.publish(admin(), fix, ["5", "6"]).text_at("error") == "not_accepted"
    expect page_text("5", "install.md") == mistaken and corrections("5") == 0
    expect scenes.accept(member("wim", "writer"), fix, ["6"]).status() == 404
  })
}

test "accepting and publishing a second time change nothing" {
  with_manual(() => {
    (ada, fix) = (admin(), submit_typo_fix(admin()))
    for _ in 0..2 {
      expect scenes.accept(ada, fix, ["6", "6"]).status() == 200
      expect scenes.publish(ada, fix, ["6", "6"]).status() == 200
      expect page_text("6", "install.md") == corrected and corrections("6") == 1
    }
  })
}

test "a draft isn't published over a newer edit, or in a version that has since retired" {
  with_manual(() => {
    (ada, fix) = (admin(), submit_typo_fix(admin()))
    _ = scenes.accept(ada, fix, ["4", "5", "6"])
    _ = ada.delete("/versions/4/pages/setup.md")
    _ = scenes.retire(ada, "5")
    _ = scenes.revise_page(ada, "6", "install.md", "{mistaken}Enjoy.")
    for (version, refusal) in [("4", "stale"), ("5", "retired"), ("6", "stale")] {
      expect scenes.publish(ada, fix, [version]).text_at("error") == refusal
    }

    expect statuses(ada.get("/fixes/{fix.text_at("id")}")).ends_with("4 stale, 5 retired, 6 stale")
    expect page_text("5", "install.md") == mistaken
  })
}

test "a draft and its correction follow a page that's renamed meanwhile" {
  with_manual(() => {
    (ada, fix) = (admin(), submit_typo_fix(admin()))
    _ = scenes.accept(ada, fix, ["6"])
    _ = scenes.rename_page(ada, "6", "install.md", "a.md")
    expect scenes.publish(ada, fix, ["6"]).text_at("versions.4.path") == "a.md"
    _ = scenes.rename_page(ada, "6", "a.md", "b.md")
    expect page_text("6", "b.md") == corrected
    expect anonymous().get("/versions/6/corrections").text_at("corrections.0.path") == "b.md"

    _ = scenes.copy_version(ada, "6", "7")
    expect page_text("7", "b.md") == corrected and corrections("7") == 0
  })
}

test "a request to submit that's repeated gets its first reply, even once the fix is published" {
  with_manual(() => {
    (ada, sent) = (admin(), scenes.fix_body("6", "install.md", corrected))
    fix = ada.with_header("idempotency-key", "k").post("/fixes", sent)
    _ = scenes.accept(ada, fix, ["6"])
    _ = scenes.publish(ada, fix, ["6"])
    expect ada.with_header("idempotency-key", "k").post("/fixes", sent).body == fix.body
    expect ada.post("/fixes", sent).text_at("error") == "page_changed"
  })
}
