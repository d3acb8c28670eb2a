// The routes for the manual's versions.
import json { Json }
import server/http { Anyone, Request }
import server/verbs { Verbs }
import ./state { database, Version }

pub fn add_routes(edit router: http.Router<Text>) { router.read("GET /versions", list) }

type Support = supported | retired
data VersionView is Json { name: Text, status: Support, created_at: Moment, retired_at: Moment? }
data VersionList is Json { versions: List<VersionView> }

fn view(name: Str, version: Version) -> VersionView {
  VersionView {
    name,
    status: if version.is_supported() { :supported } else { :retired },
    created_at: version.created_at,
    retired_at: version.retired_at,
  }
}

fn list(_: Anyone, request: Request) -> VersionList {
  database.read(request, state => {
    VersionList { versions: state.versions.all().to_list().map(((name, row)) => view(name, row)) }
  })
}
