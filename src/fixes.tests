import server/scenarios { anonymous }
import ./scenes {
  add_page, admin, column, corrected, fix_guide, has_more, member, mistaken, page_text, short_guide,
  short_guide_fixed, statuses, submit_typo_fix, with_manual, with_short_guide,
}

with scenarios

test "a fix gets a draft where its match is clear, and a conflict where it isn't" {
  with_manual(() => {
    fix = submit_typo_fix(member("wen", "writer"))
    expect fix.status() == 201 and fix.text_at("author") == "wen"
    expect statuses(fix) == "2 conflict, 3 already_fixed, 4 draft, 5 draft, 6 draft"

    expect fix.text_at("versions.0.passages.0.reason") == "ambiguous"
    expect fix.int_at("versions.0.passages.0.candidates.0.line") == 4
    expect fix.int_at("versions.0.passages.0.candidates.1.line") == 9

    // Version 4 has the page under another name, and in other words.
    expect fix.text_at("versions.2.path") == "setup.md"
    expect fix.json_at("versions.2.edits.0")
      == `{"line":5,"remove":["Then run teh installer as admin."],"insert":["Then run the installer as admin."]}`

    expect page_text("6", "install.md") == mistaken
  })
}

test "a conflict lists just its first ten candidates" {
  with_short_guide(() => {
    ada = admin()
    _ = add_page(ada, "5", "guide.md", short_guide.repeat(12))
    fix = fix_guide(ada, short_guide_fixed)
    expect statuses(fix) == "5 conflict, 6 draft"
    expect fix.text_at("versions.0.passages.0.reason") == "ambiguous"
    expect column(fix, "versions.0.passages.0.candidates", "line")
      == List.filled_by(10, nth => "{2 + 3 * nth}")
  })
}

test "the writer's own page gets their edit, even where it repeats itself" {
  with_manual(() => {
    fix = scenes.submit(admin(), "2", "install.md", "{mistaken}{corrected}")
    expect fix.text_at("versions.0.status") == "draft"
      and fix.int_at("versions.0.edits.0.line") == 9
  })
}

test "only its writer and the editors see a fix" {
  with_manual(() => {
    (wen, wim, eve) = (member("wen", "writer"), member("wim", "writer"), member("eve", "editor"))
    path = "/fixes/{submit_typo_fix(wen).text_at("id")}"
    for (client, status, listed) in [(wen, 200, 1), (eve, 200, 1), (wim, 404, 0)] {
      expect client.get(path).status() == status
        and client.get("/fixes").int_at("fixes.size") == listed
    }

    expect member("rae", "reader").get(path).status() == 403
      and anonymous().get(path).status() == 401
  })
}

test "a fix has to be a small change to the current text of a supported version" {
  with_manual(() => {
    ada = admin()
    expect scenes.submit(ada, "1", "install.md", corrected).text_at("error") == "retired"
    expect scenes.submit(ada, "6", "install.md", mistaken.replace("\n", "\r\n")).text_at("error")
      == "no_change"
    expect scenes.submit(ada, "6", "install.md", mistaken + "more\n".repeat(500)).status() == 201
    expect scenes.submit(ada, "6", "install.md", mistaken + "more\n".repeat(501)).status() == 413

    late = `{"version":"6","path":"install.md","revision":"0","text":"","summary":"Typo"}`
    expect ada.post("/fixes", late).text_at("error") == "page_changed"
    expect ada.post("/fixes", late.replace("install", "other")).status() == 404
    expect ada.post("/fixes", late.replace("Typo", " ")).status() == 400
  })
}

test "a fix may change 50 passages, and no more" {
  // The page has 102 lines. A fix makes the first `count` of the odd ones new.
  [page, fifty, fifty_one] = [0, 50, 51].map(count => {
    List
      .filled_by(102, at => {
        "Step {at + 1} is {if at % 2 == 0 and at < 2 * count { "new" } else { "old" }}.\n"
      })
      .join("")
  }) else panic("there are three texts")

  with_short_guide(() => {
    ada = admin()
    _ = add_page(ada, "6", "steps.md", page)
    refusal = scenes.submit(ada, "6", "steps.md", fifty_one)
    expect refusal.status() == 413 and refusal.text_at("error") == "fix_too_large"

    fix = scenes.submit(ada, "6", "steps.md", fifty)
    expect fix.status() == 201 and fix.int_at("edits.size") == 50
    expect column(ada.get("/fixes"), "fixes", "id") == [fix.text_at("id")]
  })
}

test "fixes are listed newest first, a few at a time, with their statuses and no text" {
  role = each("writer", "editor")
  with_short_guide(() => {
    wen = member("wen", role)
    ids = List.filled_by(3, _ => fix_guide(wen, short_guide_fixed).text_at("id"))
    first = wen.get("/fixes?limit=2")
    rest = wen.get("/fixes?limit=2&from={first.text_at("next")}")
    expect column(first, "fixes", "id") == [ids[2], ids[1]]
    expect column(rest, "fixes", "id") == [ids[0]] and not has_more(rest)
    for (listed, at) in [(first, 0), (first, 1), (rest, 0)] {
      expect not listed.contains(`"edits"`)
      expect listed.json_at("fixes.{at}.versions")
        == `[{"version":"5","status":"no_page"},{"version":"6","status":"draft"}]`
    }
  })
}
