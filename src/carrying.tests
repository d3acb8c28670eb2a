import server/scenarios { kill, start }
import ./scenes {
  accept_and_publish, admin, carry_again, corrected, corrections, mistaken, page_text, statuses,
  submit_typo_fix, with_manual,
}

with scenarios

test "carrying a fix twice changes nothing further, before or after it's published" {
  with_manual(() => {
    (ada, fix) = (admin(), submit_typo_fix(admin()))
    expect carry_again(ada, fix).body == fix.body

    _ = scenes.accept(ada, fix, ["5", "6"])
    published = scenes.publish(ada, fix, ["6"])
    expect carry_again(ada, fix).body == published.body
    expect page_text("6", "install.md") == corrected and corrections("6") == 1
  })
}

test "the same fix from a second writer finds that it's already made" {
  with_manual(() => {
    (ada, first, second) = (admin(), submit_typo_fix(admin()), submit_typo_fix(admin()))
    accept_and_publish(ada, first, ["4", "5", "6"])
    expect statuses(carry_again(ada, second))
      == "2 conflict, 3 already_fixed, 4 already_fixed, 5 already_fixed, 6 already_fixed"
  })
}

test "a stale draft is prepared again, keeps the newer edit, and has to be accepted again" {
  with_manual(() => {
    (ada, fix) = (admin(), submit_typo_fix(admin()))
    _ = scenes.accept(ada, fix, ["6"])
    other = scenes.submit(ada, "6", "install.md", mistaken.replace("ends", "stops"))
    accept_and_publish(ada, other, ["6"])

    again = carry_again(ada, fix)
    expect statuses(again).ends_with("6 draft")
    expect scenes.publish(ada, fix, ["6"]).text_at("error") == "no_draft"
    expect scenes.publish(ada, again, ["6"]).text_at("error") == "not_accepted"
    accept_and_publish(ada, again, ["6"])
    expect page_text("6", "install.md") == corrected.replace("ends", "stops")
      and corrections("6") == 2
  })
}

test "a version isn't shown as already fixed once its mistake is back" {
  with_manual(() => {
    (ada, fix) = (admin(), submit_typo_fix(admin()))
    _ = scenes.revise_page(ada, "3", "install.md", mistaken)
    expect statuses(scenes.shown(ada, fix)).contains("3 stale")
    expect statuses(carry_again(ada, fix)).contains("3 draft")
  })
}

test "carrying again reaches new versions and pages, and passes over retired ones" {
  with_manual(() => {
    (ada, fix) = (admin(), submit_typo_fix(admin()))
    _ = scenes.revise_page(ada, "2", "install.md", mistaken)
    _ = scenes.retire(ada, "5")
    _ = scenes.add_version(ada, "7")
    expect statuses(carry_again(ada, fix))
      == "2 draft, 3 already_fixed, 4 draft, 5 retired, 6 draft, 7 no_page"

    _ = scenes.add_page(ada, "7", "install.md", mistaken)
    expect statuses(carry_again(ada, fix)).ends_with("7 draft")
    expect carry_again(scenes.member("wim", "writer"), fix).status() == 404
  })
}

test "a fix is carried on from a version that has since retired" {
  scenes.with_short_guide(() => {
    ada = admin()
    fix = scenes.fix_guide(ada, scenes.short_guide_fixed)
    _ = scenes.retire(ada, "6")
    _ = scenes.copy_version(ada, "6", "7")
    again = carry_again(ada, fix)
    expect statuses(again) == "5 no_page, 6 retired, 7 draft"

    accept_and_publish(ada, again, ["7"])
    expect page_text("7", "guide.md") == scenes.short_guide_fixed
    expect page_text("6", "guide.md") == scenes.short_guide
  })
}

test "a waiting fix reaches a page that its own is linked to" {
  scenes.with_server(() => {
    ada = admin()
    for (version, path) in [("5", "setup.md"), ("6", "install.md")] {
      _ = scenes.add_version(ada, version)
      _ = scenes.add_page(ada, version, path, mistaken)
    }

    _ = scenes.copy_version(ada, "6", "7")
    fix = scenes.accept(ada, submit_typo_fix(ada), ["6", "7"])
    expect statuses(fix) == "5 no_page, 6 accepted, 7 accepted"

    _ = ada.delete("/versions/6/pages/install.md")
    _ = scenes.link_page(ada, "6", "install.md", mistaken, ("5", "setup.md"))
    kill()
    start([])

    again = carry_again(ada, fix)
    expect statuses(again) == "5 draft, 6 draft, 7 accepted"
    expect again.json_at("versions.2") == fix.json_at("versions.2")
    for version in ["5", "6"] {
      expect ada.get("/versions/{version}/queue").text_at("fixes.0.id") == fix.text_at("id")
    }

    expect carry_again(ada, fix).body == again.body
    accept_and_publish(ada, again, ["5", "6", "7"])
    for (version, path) in [("5", "setup.md"), ("6", "install.md"), ("7", "install.md")] {
      expect page_text(version, path) == corrected
    }
  })
}

// What an editor does to the fix's page in version 6. `link` deletes it, and adds it again as the
// same page as version 3's, 4's or 5's. Version 3 has its first page.
type PageStep = rename | rename_and_reuse_path | link(Other) | add_again
type Other = Int where 3 <= it <= 5
type PageSteps = List<PageStep> where it.size <= 4

test "a fix keeps its page through any renames and links" (steps: PageSteps) {
  scenes.with_server(() => {
    ada = admin()
    for version in 3..=5 {
      _ = scenes.add_version(ada, "{version}")
      _ = scenes.add_page(ada, "{version}", "{version}.md", mistaken)
    }

    _ = scenes.copy_version(ada, "3", "6")
    _ = scenes.rename_page(ada, "6", "3.md", "install.md")
    fix = submit_typo_fix(ada)
    var path = "install.md", linked = 3
    for nth, step in steps {
      if step is :rename | :rename_and_reuse_path {
        old_path = replace(edit path, "renamed-{nth}.md")
        expect scenes.rename_page(ada, "6", old_path, path).status() == 200
        if step is :rename_and_reuse_path { _ = scenes.add_page(ada, "6", old_path, mistaken) }
        continue
      }

      expect ada.delete("/versions/6/pages/{path}").status() == 204
      if step is :link(other) {
        linked = other
        _ = scenes.link_page(ada, "6", path, mistaken, ("{other}", "{other}.md"))
      } else {
        _ = scenes.add_page(ada, "6", path, mistaken)
      }
    }

    again = carry_again(ada, fix)
    for (version, wanted) in [(3, "3.md"), (linked, "{linked}.md"), (6, path)] {
      expect again.text_at("versions.{version - 3}.status") == "draft"
      expect again.text_at("versions.{version - 3}.path") == wanted
    }
  })
}

test "a fix doesn't go to another page that's only renamed to its deleted page's path" {
  with_manual(() => {
    (ada, fix) = (admin(), submit_typo_fix(admin()))
    _ = scenes.add_page(ada, "6", "other.md", mistaken)
    _ = ada.delete("/versions/6/pages/install.md")
    _ = scenes.rename_page(ada, "6", "other.md", "install.md")
    expect statuses(carry_again(ada, fix)).ends_with("5 draft, 6 no_page")
  })
}

test "a renamed page may also be linked at the path that its fix names" {
  with_manual(() => {
    (ada, fix) = (admin(), submit_typo_fix(admin()))
    _ = scenes.add_page(ada, "5", "other.md", mistaken)
    _ = scenes.rename_page(ada, "6", "install.md", "guide.md")
    _ = ada.delete("/versions/6/pages/guide.md")
    _ = scenes.link_page(ada, "6", "install.md", mistaken, ("5", "other.md"))
    expect statuses(carry_again(ada, fix)).ends_with("5 draft, 6 draft")
  })
}
