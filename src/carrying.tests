import server/scenarios
import ./scenes {
  accept_and_publish, admin, carry_again, corrected, corrections, mistaken, page_text, statuses,
  submit_typo_fix, with_manual,
}

with scenarios

test "carrying a fix twice changes nothing further, before or after it's published" {
  with_manual(() => {
    (ada, fix) = (admin(), submit_typo_fix(admin()))
    expect carry_again(ada, fix).body == fix.body

    _ = scenes.accept(ada, fix, ["5", "6"])
    published = scenes.publish(ada, fix, ["6"])
    expect carry_again(ada, fix).body == published.body
    expect page_text("6", "install.md") == corrected and corrections("6") == 1
  })
}

test "the same fix from a second writer finds that it's already made" {
  with_manual(() => {
    (ada, first, second) = (admin(), submit_typo_fix(admin()), submit_typo_fix(admin()))
    accept_and_publish(ada, first, ["4", "5", "6"])
    expect statuses(carry_again(ada, second))
      == "2 conflict, 3 already_fixed, 4 already_fixed, 5 already_fixed, 6 already_fixed"
  })
}

test "a stale draft is prepared again, keeps the newer edit, and has to be accepted again" {
  with_manual(() => {
    (ada, fix) = (admin(), submit_typo_fix(admin()))
    _ = scenes.accept(ada, fix, ["6"])
    other = scenes.submit(ada, "6", "install.md", mistaken.replace("ends", "stops"))
    accept_and_publish(ada, other, ["6"])

    again = carry_again(ada, fix)
    expect statuses(again).ends_with("6 draft")
    expect scenes.publish(ada, fix, ["6"]).text_at("error") == "no_draft"
    expect scenes.publish(ada, again, ["6"]).text_at("error") == "not_accepted"
    accept_and_publish(ada, again, ["6"])
    expect page_text("6", "install.md") == corrected.replace("ends", "stops")
      and corrections("6") == 2
  })
}

test "a version isn't shown as already fixed once its mistake is back" {
  with_manual(() => {
    (ada, fix) = (admin(), submit_typo_fix(admin()))
    _ = scenes.revise_page(ada, "3", "install.md", mistaken)
    expect statuses(scenes.shown(ada, fix)).contains("3 stale")
    expect statuses(carry_again(ada, fix)).contains("3 draft")
  })
}

test "carrying again reaches new versions and pages, and passes over retired ones" {
  with_manual(() => {
    (ada, fix) = (admin(), submit_typo_fix(admin()))
    _ = scenes.revise_page(ada, "2", "install.md", mistaken)
    _ = scenes.retire(ada, "5")
    _ = scenes.add_version(ada, "7")
    expect statuses(carry_again(ada, fix))
      == "2 draft, 3 already_fixed, 4 draft, 5 retired, 6 draft, 7 no_page"

    _ = scenes.add_page(ada, "7", "install.md", mistaken)
    expect statuses(carry_again(ada, fix)).ends_with("7 draft")
    expect carry_again(scenes.member("wim", "writer"), fix).status() == 404
  })
}

test "a fix is carried on from a version that has since retired" {
  scenes.with_short_guide(() => {
    ada = admin()
    fix = scenes.fix_guide(ada, scenes.short_guide_fixed)
    _ = scenes.retire(ada, "6")
    _ = scenes.copy_version(ada, "6", "7")
    again = carry_again(ada, fix)
    expect statuses(again) == "5 no_page, 6 retired, 7 draft"

    accept_and_publish(ada, again, ["7"])
    expect page_text("7", "guide.md") == scenes.short_guide_fixed
    expect page_text("6", "guide.md") == scenes.short_guide
  })
}
