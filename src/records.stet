// What's stored about a fix, and about each version that it's carried to.
import ./body { Body }
import ./changes { Change }
import ./edits { Edit }
import ./placing { Finding }

pub type Summary = Text
  where not it.is_blank() and it.size <= 1_000, "must be 1 to 1,000 bytes, and not blank"

// A page as it was when something was worked out from it.
pub data Basis { page_id: Text, path: Text, revision: Text }

// A writer's correction to one page of one version. Only its summary ever changes.
pub data Fix {
  author_id: Text,
  author_name: Text,
  summary: Summary,
  version: Text,
  basis: Basis,
  changes: List<Change>,
  created_at: Moment,

  // The writer's page at `basis`. It's none in fixes that were saved before this was kept.
  page: Body? = none,
}

// Whether the two differ in nothing but their summary.
pub fn Fix.is_same_fix(self, other: Fix) -> Bool { Fix { ..self, summary: other.summary } == other }

// A draft that's prepared again gets a new id, so nobody acts on one that they haven't seen.
// One that follows its page keeps its id, and gets the new page's revision and line numbers.
// `is_by_hand` lets `State.rules` tell a person's decision from a second carry.
pub data Draft { id: Text, basis: Basis, edits: List<Edit>, is_by_hand: Bool = false }

// Whether the two differ in nothing but their revision and their line numbers.
pub fn Draft.is_same_draft(self, other: Draft) -> Bool {
  @id == other.id
    and @is_by_hand == other.is_by_hand
    and @basis.page_id == other.basis.page_id
    and @edits.size == other.edits.size
    and every at, one in @edits {
      one.removed == other.edits[at].removed and one.added == other.edits[at].added
    }
}

// How a fix stands in one version.
pub type Target =
  | no_page
  | already_fixed(Basis)
  | conflict(Basis, List<Finding>)
  | draft(Draft)
  | accepted(Draft)
  | published(Draft)
  | rejected

pub fn Target.to_draft(self) -> Draft? {
  match self {
    :draft(draft) | :accepted(draft) | :published(draft) => draft
    :no_page | :already_fixed(_) | :conflict(_, _) | :rejected => none
  }
}

// Whether a person chose this. Carrying makes all the others.
pub fn Target.is_decision(self) -> Bool {
  match self {
    :no_page | :already_fixed(_) | :conflict(_, _) => false
    :draft(draft) => draft.is_by_hand
    :accepted(_) | :published(_) | :rejected => true
  }
}

// All that readers see of a fix in one version. A version numbers its corrections from 1.
pub data Correction {
  number: Int,
  summary: Summary,
  page_id: Text,
  path: Text,
  edits: List<Edit>,
  published_at: Moment,
}
