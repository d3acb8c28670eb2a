// The routes for the manual's versions.
import error
import json { Json }
import server/http { Anyone, Created, Reply, Request, Response }
import server/verbs { Verbs }
import ./access { Editor }
import ./state { database, State, Version, VersionName }

const max_versions = 1_000

// Each fix is carried to all of these within one request.
const max_supported = 20

pub fn add_routes(edit router: http.Router<Text>) {
  router.read("GET /versions", list)
  router.write("POST /versions", add)
  router.write("POST /versions/:version/retire", retire)
}

type Support = supported | retired
data VersionView is Json { name: Text, status: Support, created_at: Moment, retired_at: Moment? }
pub data VersionList is Json { versions: List<VersionView> }

fn view(name: Str, version: Version) -> VersionView {
  VersionView {
    name,
    status: if version.is_supported() { :supported } else { :retired },
    created_at: version.created_at,
    retired_at: version.retired_at,
  }
}

fn list(_: Anyone, request: Request) -> VersionList {
  database.read(request, state => listing(state))
}

pub fn listing(state: State) -> VersionList {
  VersionList { versions: state.versions.all().to_list().map(((name, row)) => view(name, row)) }
}

// A copy starts with the other version's pages, and with no corrections.
data NewVersion is Json { name: VersionName, copy_of: Text? = none }

fn add(editor: Editor, request: Request, new: NewVersion) -> Response {
  database.write(request, editor.caller, (state, tx) => {
    access.check_editor(tx)
    if state.versions.has(new.name) { fail error.conflict("that version exists", code: "taken") }
    supported = state.versions.all().values().count(version => version.is_supported())
    if supported >= max_supported or state.versions.size() >= max_versions {
      fail error.conflict("there are too many versions", code: "over_quota")
    }

    if new.copy_of is some(original) {
      _ = error.check_field("copy_of", state.versions.get(original), "isn't a version")
      for ((_, id), page) in state.pages.all().under(original).to_list() {
        state.pages.insert((new.name, id), page)
      }
    }

    version = Version { created_at: tx.now }
    state.versions.insert(new.name, version)
    Created(view(new.name, version)).respond()
  })
}

fn retire(editor: Editor, request: Request, version: Str) -> Response {
  database.write(request, editor.caller, (state, tx) => {
    access.check_editor(tx)
    var row = error.found(state.versions.get(version))
    if row.is_supported() {
      row.retired_at = tx.now
      state.versions.put(version, row)
    }

    http.json_of(200, view(version, row))
  })
}
