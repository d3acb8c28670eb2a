import server/scenarios { anonymous }
import ./scenes {
  add_page, add_version, admin, corrected, member, mistaken, page_text, statuses, submit_typo_fix,
  with_manual,
}

with scenarios

test "a fix gets a draft where its match is clear, and a conflict where it isn't" {
  with_manual(() => {
    fix = submit_typo_fix(member("wen", "writer"))
    expect fix.status() == 201 and fix.text_at("author") == "wen"
    expect statuses(fix) == "2 conflict, 3 already_fixed, 4 draft, 5 draft, 6 draft"

    expect fix.text_at("versions.0.passages.0.reason") == "ambiguous"
    expect fix.int_at("versions.0.passages.0.candidates.0.line") == 4
    expect fix.int_at("versions.0.passages.0.candidates.1.line") == 9

    // Version 4 has the page under another name, and in other words.
    expect fix.text_at("versions.2.path") == "setup.md"
    expect fix.json_at("versions.2.edits.0")
      == `{"line":5,"remove":["Then run teh installer as admin."],"insert":["Then run the installer as admin."]}`

    expect page_text("6", "install.md") == mistaken
  })
}

test "a page is followed whether it was loaded under its old name or its new one" {
  scenes.with_server(() => {
    ada = admin()
    for version in ["3", "4", "5", "6", "7"] { _ = add_version(ada, version) }
    _ = add_page(ada, "6", "start.md", mistaken)
    _ = scenes.rename_page(ada, "6", "start.md", "install.md")
    _ = add_page(ada, "5", "start.md", mistaken)
    linked = json.object()
      .put("path", "first-steps.md")
      .put("text", mistaken)
      .object("same_as", json.object().put("version", "6").put("path", "install.md"))

    _ = ada.post("/versions/4/pages", linked.finish())
    _ = add_page(ada, "3", "unrelated.md", mistaken)
    expect statuses(submit_typo_fix(ada)) == "3 no_page, 4 draft, 5 draft, 6 draft, 7 no_page"
  })
}

test "the writer's own page gets their edit, even where it repeats itself" {
  with_manual(() => {
    fix = scenes.submit(admin(), "2", "install.md", "{mistaken}{corrected}")
    expect fix.text_at("versions.0.status") == "draft"
      and fix.int_at("versions.0.edits.0.line") == 9
  })
}

test "only its writer and the editors see a fix" {
  with_manual(() => {
    (wen, wim, eve) = (member("wen", "writer"), member("wim", "writer"), member("eve", "editor"))
    path = "/fixes/{submit_typo_fix(wen).text_at("id")}"
    for (client, status, listed) in [(wen, 200, 1), (eve, 200, 1), (wim, 404, 0)] {
      expect client.get(path).status() == status
        and client.get("/fixes").int_at("fixes.size") == listed
    }

    expect member("rae", "reader").get(path).status() == 403
      and anonymous().get(path).status() == 401
  })
}

test "a fix has to be a small change to the current text of a supported version" {
  with_manual(() => {
    ada = admin()
    expect scenes.submit(ada, "1", "install.md", corrected).text_at("error") == "retired"
    expect scenes.submit(ada, "6", "install.md", mistaken.replace("\n", "\r\n")).text_at("error")
      == "no_change"
    expect scenes.submit(ada, "6", "install.md", mistaken + "more\n".repeat(500)).status() == 201
    expect scenes.submit(ada, "6", "install.md", mistaken + "more\n".repeat(501)).status() == 413

    late = `{"version":"6","path":"install.md","revision":"0","text":"","summary":"Typo"}`
    expect ada.post("/fixes", late).text_at("error") == "page_changed"
    expect ada.post("/fixes", late.replace("install", "other")).status() == 404
    expect ada.post("/fixes", late.replace("Typo", " ")).status() == 400
  })
}
