import server/scenarios { kill, start }
import ./body
import ./records { Basis }
import ./scenes {
  accept_and_publish, admin, carry_again, corrected, mistaken, page_text, statuses, submit_typo_fix,
  with_manual,
}

// What an editor does to the fix's page in version 6. `link` deletes it, and adds it again as the
// same page as version 3's, 4's or 5's. Version 3 has its first page.
type PageStep = rename | rename_and_reuse_path | link(Other) | add_again
type Other = Int where 3 <= it <= 5
type PageSteps = List<PageStep> where it.size <= 4

fn fix_to(version: Str, page_id: Str, path: Str) -> Fix {
  Fix {
    author_id: "ann",
    author_name: "ann",
    summary: "Typo",
    version,
    basis: Basis { page_id, path, revision: "" },
    changes: [],
    created_at: Moment.epoch(),
  }
}

test "a page is found by its id, and then by its path" {
  var state = State {}
  for (version, id, path) in [
    ("source", "a", "setup"),
    ("source", "b", "history"),
    ("renamed", "a", "install"),
    ("renamed", "c", "setup"),
    ("unlinked", "d", "setup"),
    ("reused", "b", "setup"),
  ] {
    state.pages.put((version, id), Page { path, body: body.parse("") })
  }

  fix = fix_to("source", "a", "setup")
  expect counterpart(state, fix, "renamed") is some(("a", _))
  expect counterpart(state, fix, "unlinked") is some(("d", _))
  expect counterpart(state, fix, "reused") is none
  expect counterpart(state, fix, "empty") is none
}

test "a page that was linked before deletions were recorded is found by its path" {
  var state = State {}
  state.pages.put(("6", "linked"), Page { path: "p", body: body.parse("teh") })
  state.pages.put(("5", "linked"), Page { path: "setup.md", body: body.parse("teh") })
  for version in ["5", "6"] {
    expect counterpart(state, fix_to("6", "gone", "p"), version) is some(("linked", _))
  }
}

test "a page is followed whether it was loaded under its old name or its new one" with scenarios {
  scenes.with_server(() => {
    ada = admin()
    for version in ["3", "4", "5", "6", "7"] { _ = scenes.add_version(ada, version) }
    _ = scenes.add_page(ada, "6", "start.md", mistaken)
    _ = scenes.rename_page(ada, "6", "start.md", "install.md")
    _ = scenes.add_page(ada, "5", "start.md", mistaken)
    _ = scenes.link_page(ada, "4", "first-steps.md", mistaken, ("6", "install.md"))
    _ = scenes.add_page(ada, "3", "unrelated.md", mistaken)
    expect statuses(submit_typo_fix(ada)) == "3 no_page, 4 draft, 5 draft, 6 draft, 7 no_page"
  })
}

test "a waiting fix reaches a page that its own is linked to" with scenarios {
  scenes.with_server(() => {
    ada = admin()
    for (version, path) in [("5", "setup.md"), ("6", "install.md")] {
      _ = scenes.add_version(ada, version)
      _ = scenes.add_page(ada, version, path, mistaken)
    }

    _ = scenes.copy_version(ada, "6", "7")
    fix = scenes.accept(ada, submit_typo_fix(ada), ["6", "7"])
    expect statuses(fix) == "5 no_page, 6 accepted, 7 accepted"

    _ = ada.delete("/versions/6/pages/install.md")
    _ = scenes.link_page(ada, "6", "install.md", mistaken, ("5", "setup.md"))
    kill()
    start([])

    again = carry_again(ada, fix)
    expect statuses(again) == "5 draft, 6 draft, 7 accepted"
    expect again.json_at("versions.2") == fix.json_at("versions.2")
    for version in ["5", "6"] {
      expect ada.get("/versions/{version}/queue").text_at("fixes.0.id") == fix.text_at("id")
    }

    expect carry_again(ada, fix).body == again.body
    accept_and_publish(ada, again, ["5", "6", "7"])
    for (version, path) in [("5", "setup.md"), ("6", "install.md"), ("7", "install.md")] {
      expect page_text(version, path) == corrected
    }
  })
}

test "a fix keeps its page through any renames and links" (steps: PageSteps) with scenarios {
  scenes.with_server(() => {
    ada = admin()
    for version in 3..=5 {
      _ = scenes.add_version(ada, "{version}")
      _ = scenes.add_page(ada, "{version}", "{version}.md", mistaken)
    }

    _ = scenes.copy_version(ada, "3", "6")
    _ = scenes.rename_page(ada, "6", "3.md", "install.md")
    fix = submit_typo_fix(ada)
    var path = "install.md", linked = 3
    for nth, step in steps {
      if step is :rename | :rename_and_reuse_path {
        old_path = replace(edit path, "renamed-{nth}.md")
        expect scenes.rename_page(ada, "6", old_path, path).status() == 200
        if step is :rename_and_reuse_path { _ = scenes.add_page(ada, "6", old_path, mistaken) }
        continue
      }

      expect ada.delete("/versions/6/pages/{path}").status() == 204
      if step is :link(other) {
        linked = other
        _ = scenes.link_page(ada, "6", path, mistaken, ("{other}", "{other}.md"))
      } else {
        _ = scenes.add_page(ada, "6", path, mistaken)
      }
    }

    again = carry_again(ada, fix)
    for (version, wanted) in [(3, "3.md"), (linked, "{linked}.md"), (6, path)] {
      expect again.text_at("versions.{version - 3}.status") == "draft"
      expect again.text_at("versions.{version - 3}.path") == wanted
    }
  })
}

test "a fix doesn't go to another page that's only renamed to its deleted page's path"
    with scenarios {
  with_manual(() => {
    (ada, fix) = (admin(), submit_typo_fix(admin()))
    _ = scenes.add_page(ada, "6", "other.md", mistaken)
    _ = ada.delete("/versions/6/pages/install.md")
    _ = scenes.rename_page(ada, "6", "other.md", "install.md")
    expect statuses(carry_again(ada, fix)).ends_with("5 draft, 6 no_page")
  })
}

test "a renamed page may also be linked at the path that its fix names" with scenarios {
  with_manual(() => {
    (ada, fix) = (admin(), submit_typo_fix(admin()))
    _ = scenes.add_page(ada, "5", "other.md", mistaken)
    _ = scenes.rename_page(ada, "6", "install.md", "guide.md")
    _ = ada.delete("/versions/6/pages/guide.md")
    _ = scenes.link_page(ada, "6", "install.md", mistaken, ("5", "other.md"))
    expect statuses(carry_again(ada, fix)).ends_with("5 draft, 6 draft")
  })
}

// This is a limit that README.md gives.
test "a fix does go to a renamed page that was once added with same_as" with scenarios {
  with_manual(() => {
    (ada, fix) = (admin(), submit_typo_fix(admin()))
    _ = scenes.add_page(ada, "5", "other.md", mistaken)
    _ = scenes.link_page(ada, "6", "other.md", mistaken, ("5", "other.md"))
    _ = ada.delete("/versions/6/pages/install.md")
    _ = scenes.rename_page(ada, "6", "other.md", "install.md")
    expect statuses(carry_again(ada, fix)).ends_with("5 draft, 6 draft")
  })
}
