// Which page is which. A page has the same id in every version, whatever its path is there. This
// gives an added page its id, records what becomes of each path, and finds a fix's page from that.
import error
import ./records { Basis, Fix }
import ./state { Deletion, Page, State }

pub data PageName { version: Text, path: Text }

// Returns the id that a page which is added at `path` shares with other versions, or none if it's
// new to the manual.
pub fn shared_id(state: State, version: Str, path: Str, same_as: PageName?) -> Text? {
  other = same_as else {
    known = try state.page_ids.get(path)
    return if state.pages.has((version, known)) { none } else { known }
  }

  (id, _) = error.check_field("same_as", state.page_at(other.version, other.path), "isn't a page")
  if state.pages.has((version, id)) {
    fail error.conflict("this version has that page already", code: "taken")
  }

  id
}

// Call this when a page is added or renamed.
pub fn record_path(edit state: State, path: Str, id: Str) { state.page_ids.put(path, id) }

pub fn record_deletion(edit state: State, version: Str, path: Str, id: Str) {
  state.deletions.put((version, id), Deletion { path })
}

// Call this when a page is added with `same_as`. The fixes to any page that was deleted from its
// path then go on to it.
pub fn record_link(edit state: State, version: Str, path: Str, id: Str) {
  for key in state.deletions.all_with_key(it => it.vacant, (version, path)).keys() {
    state.deletions.put(key, Deletion { path, successor: id })
  }
}

// Returns the ids that a fix's page has gone by in its version `source`, the earliest first. It
// gets another when it's deleted, and added again with `same_as`.
fn ids_of(state: State, source: Str, basis: Basis) -> List<Text> {
  // This ends, since each successor was deleted later than the page that it replaced.
  var ids = List<Text>(), last = copy basis.page_id
  loop {
    ids.push(last)
    if state.pages.has((source, last)) { return ids }
    last = state.deletions.get((source, last))?.successor else break
  }

  // The page is gone, with no successor. In two cases, the one at the fix's path takes its place.
  ((_, id), page) = state.pages.find(it => it.path, (source, basis.path)) else return ids

  // The fix's page may have been renamed before it was deleted, and then linked at its old path.
  if page.is_linked { return ids + [id] }

  // Or it was deleted before deletions and links were recorded, so there's only the path to go by.
  if not state.deletions.has((source, last)) { return ids + [id] }

  ids
}

// Returns the page of `version` that stands for the fix's own, and its id. That's the one with the
// earliest of its ids, or else the one at the fix's path, unless the writer's version has that as a
// different page.
pub fn counterpart(state: State, fix: Fix, version: Str) -> (Text, Page)? {
  ids = ids_of(state, fix.version, fix.basis)
  if ids.first_where(known => state.pages.has((version, known))) is some(known) {
    return (known, state.pages.get((version, known)) else panic("that page was just found"))
  }

  (other_id, other) = try state.page_at(version, fix.basis.path)
  if state.pages.has((fix.version, other_id)) { none } else { (other_id, other) }
}
