// Proves that a fix and its drafts make no difference to what an outsider reads.
// Nothing calls this code.
import error
import ./access { Viewer }
import ./corrections { CorrectionList }
import ./fixes
import ./pages { PageList, PageView }
import ./paging { Paging }
import ./records { Fix, Target }
import ./review { Preview }
import ./roles
import ./state { State }
import ./versions { VersionList }
import ./views { FixView }

// The GET routes that read the State. Add a case for each new one. GET /fixes and the queues aren't
// here, since a proof can't tell which rows are on a page of a table that has changed. Each has its
// own claim.
pub type Get =
  | versions
  | pages(version: Text, paging: Paging)
  | page(version: Text, path: Text)
  | corrections(version: Text, paging: Paging)
  | fix(id: Text)
  | preview(id: Text, version: Text)

type Reply =
  | versions(VersionList)
  | pages(PageList)
  | page(PageView)
  | corrections(CorrectionList)
  | fix(FixView)
  | preview(Preview)
  | refused(error.Error)

fn reply_to(state: State, viewer: Viewer, get: Get) -> Reply {
  match get {
    :versions => Reply.versions(versions.listing(state))
    :pages(version, paging) => :pages(pages.listing(state, version, paging))
    :page(version, path) => :page(pages.shown(state, version, path))
    :corrections(version, paging) => :corrections(corrections.listing(state, version, paging))
    :fix(id) => :fix(fixes.shown(state, viewer, id))
    :preview(id, version) => :preview(review.previewed(state, viewer, id, version))
  } catch refusal {
    :refused(refusal)
  }
}

// This doesn't call src/access.stet, or a mistake there would be in the claims too.
fn is_outsider(viewer: Viewer, fix: Fix) -> Bool {
  viewer.role < roles.editor_level and viewer.id != fix.author_id
}

// An outsider gets the same reply, or the same refusal, whether or not a fix exists.
pub fn hidden_fix_changes_no_reply(
  edit state: State,
  viewer: Viewer,
  get: Get,
  fix_id: Str,
  fix: Fix,
) -> ProofOnly<Bool> fails nothing {
  claim result

  if state.fixes.has(fix_id) or not is_outsider(viewer, fix) { return proof_only(true) }
  before = reply_to(state, viewer, get)
  state.fixes.put(fix_id, fix)
  after = reply_to(state, viewer, get)
  proof_only(identical(before, after))
}

// So they do whatever draft, conflict or decision that fix has in any version.
pub fn hidden_draft_changes_no_reply(
  edit state: State,
  viewer: Viewer,
  get: Get,
  fix_id: Str,
  version: Str,
  target: Target,
) -> ProofOnly<Bool> fails nothing {
  claim result

  if state.fixes.get(fix_id) is some(fix) and not is_outsider(viewer, fix) {
    return proof_only(true)
  }

  before = reply_to(state, viewer, get)
  state.targets.put((fix_id, version), target)
  after = reply_to(state, viewer, get)
  if get is :fix(id) and id != fix_id and state.fixes.get(id) is some(asked) {
    proof views.other_fixes_are_ignored(old state, state, id, asked)
    prove identical(before, after)
  }

  proof_only(identical(before, after))
}
