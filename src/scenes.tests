// Steps that the scenes share. A scene runs the real server on a simulated network, disk and clock.
import json
import server/scenarios { Reply, TestClient, anonymous, as_user }
import ./main

pub fn with_server(scene: fn()) {
  scenarios.run(main.main, settings: ["ADMIN_NAME=ada", "ADMIN_PASSWORD=ada password"], scene)
}

fn login(name: Str) -> Text {
  json.object().put("name", name).put("password", "{name} password").finish()
}

pub fn signed_in(name: Str) -> TestClient {
  as_user(name).with_login(anonymous().post("/login", login(name)))
}

pub fn admin() -> TestClient { signed_in("ada") }

pub fn sign_up(name: Str) -> Reply { anonymous().post("/join", login(name)) }

pub fn set_role(id: Str, role: Str) -> Reply {
  admin().put("/members/{id}/role", json.object().put("role", role).finish())
}

// Returns a new member, who is signed in and has this role.
pub fn member(name: Str, role: Str) -> TestClient {
  joined = sign_up(name)
  expect set_role(joined.text_at("id"), role).status() == 200
  as_user(name).with_login(joined)
}

pub fn add_version(editor: TestClient, name: Str) -> Reply {
  editor.post("/versions", json.object().put("name", name).finish())
}

pub fn retire(editor: TestClient, version: Str) -> Reply {
  editor.post("/versions/{version}/retire", "")
}

pub fn add_page(editor: TestClient, version: Str, path: Str, text: Str) -> Reply {
  page = json.object().put("path", path).put("text", text)
  editor.post("/versions/{version}/pages", page.finish())
}

// Adds a page that's the same as `other`, which is a version and a path.
pub fn link_page(
  editor: TestClient,
  version: Str,
  path: Str,
  text: Str,
  other: (Str, Str),
) -> Reply {
  page = json.object()
    .put("path", path)
    .put("text", text)
    .object("same_as", json.object().put("version", other.0).put("path", other.1))

  editor.post("/versions/{version}/pages", page.finish())
}

pub fn read_page(version: Str, path: Str) -> Reply {
  anonymous().get("/versions/{version}/pages/{path}")
}

pub fn page_text(version: Str, path: Str) -> Text { read_page(version, path).text_at("text") }

pub fn revise_page(editor: TestClient, version: Str, path: Str, text: Str) -> Reply {
  revised = json.object().put("revision", read_page(version, path).text_at("revision"))
  editor.put("/versions/{version}/pages/{path}", revised.put("text", text).finish())
}

pub fn copy_version(editor: TestClient, original: Str, name: Str) -> Reply {
  editor.post("/versions", json.object().put("name", name).put("copy_of", original).finish())
}

pub fn rename_page(editor: TestClient, version: Str, from: Str, to: Str) -> Reply {
  paths = json.object().put("from", from).put("to", to)
  editor.post("/versions/{version}/renames", paths.finish())
}

pub const mistaken =
  "# Install\n\nFetch the archive first.\nThen run teh installer as root.\nReboot when it ends.\n"

pub const corrected = mistaken.replace("teh", "the")

pub const drifted =
  "# Setup\n\nLog in.\nFetch the archive first.\nThen run teh installer as admin.\n"

// Starts a server that has six versions of one page. Version 1 is retired, 2 has the mistake twice,
// 3 doesn't have it, 4 has renamed and reworded the page, and 5 and 6 are the same.
pub fn with_manual(scene: fn()) {
  with_server(() => {
    ada = admin()
    _ = add_version(ada, "1")
    _ = add_page(ada, "1", "install.md", mistaken)
    for version in 2..=6 { _ = copy_version(ada, "1", "{version}") }
    _ = retire(ada, "1")
    _ = revise_page(ada, "2", "install.md", mistaken.repeat(2))
    _ = revise_page(ada, "3", "install.md", corrected)
    _ = revise_page(ada, "4", "install.md", drifted)
    _ = rename_page(ada, "4", "install.md", "setup.md")
    scene()
  })
}

pub const guide = """
  # Server
  Start teh server with the run command.
  It reads its settings first.
  ## Ports
  The usual port is 8080.
  Open it in the firewall.
  ## Logs
  Logs are kept for 30 dyas.
  Old logs are removed at night.

  """

// Three fixes to the guide, far enough apart to follow each other. The first also adds a line.
pub fn intro_fixed(text: Str) -> Text {
  text.replace("teh", "the").replace("command.\n", "command.\nYou need no special rights.\n")
}

pub fn port_fixed(text: Str) -> Text { text.replace("8080", "8443") }
pub fn logs_fixed(text: Str) -> Text { text.replace("dyas", "days") }

// Starts a server that has these versions, each with its own text of the page guide.md.
pub fn with_versions(texts: [(Str, Text)], scene: fn()) {
  with_server(() => {
    ada = admin()
    for (version, text) in texts {
      _ = add_version(ada, version)
      _ = add_page(ada, version, "guide.md", text)
    }

    scene()
  })
}

// Version 6 has the guide, and version 5 has this text of it.
pub fn with_guide(older: Str, scene: fn()) { with_versions([("5", older), ("6", guide)], scene) }

pub fn fix_guide(writer: TestClient, text: Str) -> Reply { submit(writer, "6", "guide.md", text) }

pub fn revise_guide(editor: TestClient, text: Str) {
  expect revise_page(editor, "5", "guide.md", text).status() == 200
}

pub const short_guide =
  "# Server\nStart teh server with the run command.\nIt reads its settings first.\n"

pub const short_guide_fixed = short_guide.replace("teh", "the")

// Version 6 has the short guide, and version 5 has no pages.
pub fn with_short_guide(scene: fn()) {
  with_versions([("6", short_guide)], () => {
    _ = add_version(admin(), "5")
    scene()
  })
}

// The steps of an upgrade, with these lines in an early place and a late one.
pub fn upgrade(early: Str, late: Str) -> Text {
  "# Upgrade\nTell your users about the downtime.\nStop the server on every node.\n{early}"
    + "Install the new package.\nRun the migration tool.\n{late}Start the server again.\n"
}

const usual_summary = "Corrected a typo"

pub fn fix_body(version: Str, path: Str, text: Str, summary: Str = usual_summary) -> Text {
  json.object()
    .put("version", version)
    .put("path", path)
    .put("revision", read_page(version, path).text_at("revision"))
    .put("text", text)
    .put("summary", summary)
    .finish()
}

pub fn submit(
  writer: TestClient,
  version: Str,
  path: Str,
  text: Str,
  summary: Str = usual_summary,
) -> Reply {
  writer.post("/fixes", fix_body(version, path, text, summary))
}

pub fn submit_typo_fix(writer: TestClient) -> Reply { submit(writer, "6", "install.md", corrected) }

// Returns a fix as it is now.
pub fn shown(client: TestClient, fix: Reply) -> Reply { client.get("/fixes/{fix.text_at("id")}") }

// Returns each version of a fix with its status, as in "5 draft, 6 published".
pub fn statuses(fix: Reply) -> Text {
  List
    .filled_by(fix.int_at("versions.size"), at => {
      "{fix.text_at("versions.{at}.version")} {fix.text_at("versions.{at}.status")}"
    })
    .join(", ")
}

// Returns the reason for the conflict in a fix's nth version, and the line of its first candidate.
pub fn conflict_in(fix: Reply, nth: Int) -> (Text, Int) {
  passage = "versions.{nth}.passages.0"
  (fix.text_at("{passage}.reason"), fix.int_at("{passage}.candidates.0.line"))
}

// Returns one field of each item of a list in a reply.
pub fn column(reply: Reply, list: Str, field: Str) -> List<Text> {
  List.filled_by(reply.int_at("{list}.size"), at => reply.text_at("{list}.{at}.{field}"))
}

pub fn has_more(listed: Reply) -> Bool { listed.contains(`"next"`) }

// Names the drafts that this reply has for these versions.
fn chosen(fix: Reply, versions: [Str]) -> Text {
  listed = column(fix, "versions", "version")
  ids = versions.map(version => {
    fix.text_at("versions.{listed.find(version) else panic("the fix has no such version")}.draft")
  })

  json.object().put("drafts", ids).finish()
}

pub fn accept(writer: TestClient, fix: Reply, versions: [Str]) -> Reply {
  writer.post("/fixes/{fix.text_at("id")}/accept", chosen(fix, versions))
}

pub fn publish(editor: TestClient, fix: Reply, versions: [Str]) -> Reply {
  editor.post("/fixes/{fix.text_at("id")}/publish", chosen(fix, versions))
}

// Returns how many corrections a reader sees in this version.
pub fn corrections(version: Str) -> Int {
  anonymous().get("/versions/{version}/corrections").int_at("corrections.size")
}

pub fn carry_again(writer: TestClient, fix: Reply) -> Reply {
  writer.post("/fixes/{fix.text_at("id")}/carry", "")
}

pub fn accept_and_publish(editor: TestClient, fix: Reply, versions: [Str]) {
  expect accept(editor, fix, versions).status() == 200
  expect publish(editor, fix, versions).status() == 200
}

// Makes a draft by hand, for the page as it is now. `edits` is a list in JSON.
pub fn resolve(writer: TestClient, fix: Reply, version: Str, path: Str, edits: Str) -> Reply {
  revision = read_page(version, path).text_at("revision")
  writer.put(
    "/fixes/{fix.text_at("id")}/versions/{version}/draft",
    "\{\"path\":\"{path}\",\"revision\":\"{revision}\",\"edits\":{edits}\}",
  )
}

pub fn reject(writer: TestClient, fix: Reply, version: Str) -> Reply {
  writer.post("/fixes/{fix.text_at("id")}/versions/{version}/reject", "")
}

pub fn mend(writer: TestClient, fix: Reply, summary: Str) -> Reply {
  writer.put("/fixes/{fix.text_at("id")}/summary", json.object().put("summary", summary).finish())
}
