import server/scenarios { anonymous }
import ./scenes { admin, column, has_more, short_guide, with_short_guide }

with scenarios

test "corrections are listed newest first, at their page's path or else where it was corrected" {
  with_short_guide(() => {
    (ada, list) = (admin(), "/versions/6/corrections")
    var text = copy short_guide
    for (wrong, right) in [("teh", "the"), ("# Server", "# Service"), ("reads", "loads")] {
      text = text.replace(wrong, right)
      scenes.accept_and_publish(ada, scenes.fix_guide(ada, text), ["6"])
    }

    _ = scenes.rename_page(ada, "6", "guide.md", "setup.md")
    first = anonymous().get("{list}?limit=2")
    rest = anonymous().get("{list}?limit=2&from={first.text_at("next")}")
    expect column(first, "corrections", "number") == ["3", "2"]
    expect column(rest, "corrections", "number") == ["1"] and not has_more(rest)
    expect column(first, "corrections", "path") + column(rest, "corrections", "path")
      == ["setup.md", "setup.md", "setup.md"]

    _ = ada.delete("/versions/6/pages/setup.md")
    expect column(anonymous().get(list), "corrections", "path")
      == ["guide.md", "guide.md", "guide.md"]
  })
}
