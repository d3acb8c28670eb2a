// Starts the built server, and calls it as its admin.
import exec
import json { Json }
import settings
import web

const password = "a long password"

// Waits until the server says that it's ready.
pub fn start() -> exec.Child {
  program = settings.program("PROGRAM") else panic("PROGRAM isn't set")
  options = exec.Start {
    output: :pipe,
    error: :inherit,
    env: [
      exec.Variable { name: "ADMIN_NAME", value: "ada" },
      exec.Variable { name: "ADMIN_PASSWORD", value: password },
    ],
    overrides: exec.any_environment(),
  }

  :started(server) = exec.start(program, options) else panic("the server didn't start")
  if Exec.stream(server, :output)?.next() is none { panic("the server didn't start") }
  server
}

pub fn stop(server: exec.Child) {
  if exec.stop(server, :term, 10s) is not :exited(0) { panic("the server didn't stop cleanly") }
}

data Session is Json { token: Text }

pub fn log_in() -> web.Client {
  url = settings.url("URL") else panic("URL isn't set")
  api = web.Client { site: web.site(url), timeout: 5m }
  login = json.object().put("name", "ada").put("password", password)
  token = api.post_json<Session>("/login", login.finish()).token
  web.Client { ..api, auth: web.bearer_from_secret(copy token, url) }
}

data Ignored is Json {}
data Page is Json { revision: Text, text: Text }
pub data Target is Json { draft: Text? }
pub data Fix is Json { id: Text, versions: List<Target> }
data NewVersion is Json { name: Text, copy_of: Text? }

pub fn add_version(api: web.Client, name: Str, copy_of: Text? = none) {
  _ = api.post_json<Ignored>("/versions", json.encode(NewVersion { name, copy_of }))
}

pub fn add_page(api: web.Client, version: Str, path: Str, text: Str) {
  page = json.object().put("path", path).put("text", text)
  _ = api.post_json<Ignored>("/versions/{version}/pages", page.finish())
}

pub fn page_text(api: web.Client, version: Str, path: Str) -> Text {
  api.get_json<Page>("/versions/{version}/pages/{path}").text
}

fn revision_of(api: web.Client, version: Str, path: Str) -> Text {
  api.get_json<Page>("/versions/{version}/pages/{path}").revision
}

fn put(api: web.Client, path: Url, body: Str) -> web.Response {
  api.request(path, web.Request { method: "PUT", body: :json(body) })
}

pub fn revise_page(api: web.Client, version: Str, path: Str, text: Str) {
  revised = json.object().put("revision", revision_of(api, version, path)).put("text", text)
  _ = put(api, "/versions/{version}/pages/{path}", revised.finish())
}

pub fn submit(api: web.Client, version: Str, path: Str, text: Str) -> Fix {
  new = json.object()
    .put("version", version)
    .put("path", path)
    .put("revision", revision_of(api, version, path))
    .put("text", text)
    .put("summary", "Corrected a typo")

  api.post_json<Fix>("/fixes", new.finish())
}

pub data Edit is Json { line: Int, remove: List<Text>, insert: List<Text> }
data Resolution is Json { path: Text, revision: Text, edits: List<Edit> }

pub fn draft_by_hand(api: web.Client, fix: Fix, version: Str, path: Str, one: Edit) -> Fix {
  made = Resolution { path, revision: revision_of(api, version, path), edits: [one] }
  json.decode<Fix>(put(api, "/fixes/{fix.id}/versions/{version}/draft", json.encode(made)).body)
}

// Accepts and publishes every draft that the fix has.
pub fn publish(api: web.Client, fix: Fix) {
  chosen = json.object().put("drafts", fix.versions.filter_map(target => target.draft)).finish()
  _ = api.post_json<Ignored>("/fixes/{fix.id}/accept", chosen)
  _ = api.post_json<Ignored>("/fixes/{fix.id}/publish", chosen)
}

pub fn fix_everywhere(api: web.Client, version: Str, path: Str, text: Str) {
  publish(api, submit(api, version, path, text))
}

data Queue is Json { fixes: List<Ignored> }

pub fn has_stale_fix(api: web.Client, version: Str) -> Bool {
  not api.get_json<Queue>("/versions/{version}/queue?status=stale").fixes.is_empty()
}

pub fn mend(api: web.Client, fix: Fix, summary: Str) {
  _ = put(api, "/fixes/{fix.id}/summary", json.object().put("summary", summary).finish())
}

data Correction is Json { summary: Text }
data Corrections is Json { corrections: List<Correction> }

pub fn summaries(api: web.Client, version: Str) -> List<Text> {
  api.get_json<Corrections>("/versions/{version}/corrections").corrections.map(one => one.summary)
}
