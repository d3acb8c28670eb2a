import server/scenarios { anonymous }
import ./scenes {
  add_page, add_version, admin, link_page, member, page_text, read_page, rename_page, revise_page,
}

with scenarios

fn with_one_page(scene: fn()) {
  scenes.with_server(() => {
    _ = add_version(admin(), "1")
    expect add_page(admin(), "1", "guide/install.md", "Hello").status() == 201
    scene()
  })
}

test "an editor adds, revises and deletes a page, which anyone can read" {
  with_one_page(() => {
    expect page_text("1", "guide/install.md") == "Hello\n"
    expect revise_page(member("wen", "writer"), "1", "guide/install.md", "Hi").status() == 403
    expect revise_page(admin(), "1", "guide/install.md", "Hi").status() == 200
    expect page_text("1", "guide/install.md") == "Hi\n"
    expect admin().delete("/versions/1/pages/guide/install.md").status() == 204
    expect read_page("1", "guide/install.md").status() == 404
  })
}

test "a page needs a version, and a path that's plain and free" {
  with_one_page(() => {
    ada = admin()
    expect add_page(ada, "2", "a.md", "").status() == 404
    expect add_page(ada, "1", "guide/install.md", "").text_at("error") == "taken"
    for path in ["", "/a", "a/", "a//b", "a/../b", "a b"] {
      expect add_page(ada, "1", path, "").status() == 400
    }
  })
}

test "a revision of text that has since changed is refused" {
  with_one_page(() => {
    seen = read_page("1", "guide/install.md").text_at("revision")
    _ = revise_page(admin(), "1", "guide/install.md", "Hi")
    late = json.object().put("revision", seen).put("text", "Hullo").finish()
    expect admin().put("/versions/1/pages/guide/install.md", late).text_at("error")
      == "page_changed"
  })
}

test "a version's pages are listed by path, a few at a time" {
  with_one_page(() => {
    _ = add_version(admin(), "10")
    for version in ["1", "10"] { _ = add_page(admin(), version, "about.md", "") }
    first = anonymous().get("/versions/1/pages?limit=1")
    expect first.text_at("pages.0.path") == "about.md"
    rest = anonymous().get("/versions/1/pages?from={first.text_at("next")}")
    expect rest.int_at("pages.size") == 1 and rest.text_at("pages.0.path") == "guide/install.md"
    expect anonymous().get("/versions/2/pages").status() == 404
  })
}

test "a retired version can be read but not edited" {
  with_one_page(() => {
    ada = admin()
    _ = scenes.retire(ada, "1")
    expect add_page(ada, "1", "a.md", "").text_at("error") == "retired"
    expect revise_page(ada, "1", "guide/install.md", "Hi").text_at("error") == "retired"
    expect ada.delete("/versions/1/pages/guide/install.md").text_at("error") == "retired"
    expect rename_page(ada, "1", "guide/install.md", "a.md").text_at("error") == "retired"
    expect page_text("1", "guide/install.md") == "Hello\n"
  })
}

test "a copy of a version has its pages, and changes apart from it" {
  with_one_page(() => {
    ada = admin()
    expect scenes.copy_version(ada, "1", "2").status() == 201
    expect scenes.copy_version(ada, "3", "3").status() == 400
    expect rename_page(ada, "2", "guide/install.md", "setup.md").status() == 200
    expect page_text("2", "setup.md") == "Hello\n"
    expect read_page("2", "guide/install.md").status() == 404
    expect page_text("1", "guide/install.md") == "Hello\n"
  })
}

test "a rename never replaces another page" {
  with_one_page(() => {
    _ = add_page(admin(), "1", "about.md", "About")
    expect rename_page(admin(), "1", "guide/install.md", "about.md").text_at("error") == "taken"
  })
}

test "a version can't have one page twice" {
  with_one_page(() => {
    expect link_page(admin(), "1", "b.md", "", ("1", "guide/install.md")).text_at("error")
      == "taken"
    expect link_page(admin(), "1", "b.md", "", ("1", "none/install.md")).status() == 400

    // A new page at a renamed page's old path is a different page.
    _ = rename_page(admin(), "1", "guide/install.md", "setup.md")
    expect add_page(admin(), "1", "guide/install.md", "New").status() == 201
    expect page_text("1", "setup.md") == "Hello\n"
  })
}
