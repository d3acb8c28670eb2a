import ./samples { fix, lines }

// Returns the doubt about the fix's only change in the target, if there is one.
fn doubt_in(before: Str, after: Str, target: Str) -> Doubt? {
  (made, page) = (fix(before, after), lines(target))
  (untouched, haystack) = (Untouched(lines(before), made), Haystack(page))
  search = Search { change: made[0], untouched, page, haystack }
  _ = search.sure_reading(ranking.readings_of(made[0], haystack)) catch doubt { return doubt }
  none
}

test "a match is given the first doubt that applies to it" {
  page = "Install|Fetch the archive first|Run teh installer as root|Run teh tests as root|Reboot"
  mended = page.replace("teh installer", "the installer")
  expect doubt_in(page, mended, page) is none
  expect doubt_in(page, mended, "{page}|{page}") is some(:tie)
  expect doubt_in(page, mended, "Ask for help") is some(:no_match)

  // The fix couldn't be made in this line either, but that's checked later.
  expect doubt_in(page, mended, page.replace("Run teh installer as root|", "")) is some(:left_alone)
  expect doubt_in(page, mended, page.replace("teh installer", "our installer"))
    is some(:words_differ)
  expect doubt_in(page, mended, "Upgrade|Run teh installer as admin") is some(:weak_match)
}
