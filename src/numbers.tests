// Whole numbers, through the server. placing.tests tries every short one.
import server/scenarios
import ./scenes {
  accept_and_publish, admin, carry_again, conflict_in, fix_guide, page_text, statuses,
  with_versions,
}

with scenarios

fn download(line: Str) -> Text {
  "# Download\nGet the archive from the site.\n{line}\nUnpack it anywhere.\n"
}

test "a version that has another number gets a conflict, and no wording is suggested" {
  (line, before, after, theirs) = each(
    ("This manual covers release # of the tool.", "6.2.1", "6.2.3", "5.2.1"),
    ("This manual covers release # of the tool.", "6.2.1", "6.2.3", "5.2.3"),
    ("Point the client at # to begin with.", "10.0.0.1", "10.0.0.2", "172.16.0.1"),
    ("The limit is # requests a day.", "10,000", "20,000", "10,000,000"),
    ("Support ends on # for this release.", "2026-03-15", "2026-03-31", "2025-03-15"),
    ("Support ends on # for this release.", "15/03/2026", "15/03/2027", "01/03/2026"),
    ("Support ends on # for this release.", "15/03/2026", "15/03/2027", "01/03/2027"),
    ("The limit is # requests a day.", "1 000", "2 000", "1 000 000"),
  )

  found = line.replace("#", theirs)
  with_versions([("5", download(found)), ("6", download(line.replace("#", before)))], () => {
    fix = fix_guide(admin(), download(line.replace("#", after)))
    expect statuses(fix) == "5 conflict, 6 draft"
    expect conflict_in(fix, 0) == ("text_differs", 3)
    expect fix.json_at("versions.0.passages.0.candidates")
      == "[\{\"line\":3,\"remove\":[\"{found}\"]\}]"
  })
}

test "a version that has the whole number is corrected in its own words, or is already fixed" {
  (ours, theirs, before, after) = each(
    (
      "This manual covers release # of the tool.",
      "This guide covers release # of the tool.",
      "6.2.1",
      "6.2.3",
    ),
    ("The default port is #.", "The usual port is #.", "8080", "8443"),
    (
      "Support ends on # for this release.",
      "Support ends on # for this edition.",
      "15/03/2026",
      "15/03/2027",
    ),
    (
      "Open the ports 22 80 # in the firewall.",
      "Open the ports 21 80 # in the firewall.",
      "8080",
      "8443",
    ),
  )

  (older, newer) = (download(theirs.replace("#", before)), download(ours.replace("#", before)))
  with_versions([("5", older), ("6", newer)], () => {
    ada = admin()
    fix = fix_guide(ada, download(ours.replace("#", after)))
    accept_and_publish(ada, fix, ["5"])
    expect page_text("5", "guide.md") == download(theirs.replace("#", after))

    _ = scenes.copy_version(ada, "5", "5.1")
    expect statuses(carry_again(ada, fix)) == "5 published, 5.1 already_fixed, 6 draft"
  })
}

test "thousands are one number, whichever space or apostrophe sets them apart" {
  joiner = each(" ", "\u{a0}", "\u{2009}", "\u{202f}", "'", "’")
  page = download("The limit is 1_000_000 requests a day.".replace("_", joiner))
  smaller = download("The limit is 1_000 requests a day.".replace("_", joiner))
  reworded = page.replace("limit", "cap")
  texts = [("3", smaller), ("4", smaller.replace("1", "2")), ("5", reworded), ("6", page)]
  with_versions(texts, () => {
    fix = fix_guide(admin(), page.replace("1", "2"))
    expect statuses(fix) == "3 conflict, 4 conflict, 5 draft, 6 draft"
    for nth in 0..2 { expect conflict_in(fix, nth) == ("text_differs", 3) }

    accept_and_publish(admin(), fix, ["5"])
    expect page_text("5", "guide.md") == reworded.replace("1", "2")
  })
}
