// The stored data, whose rules are in rules.stet. Rows are kept in memory, and each change is
// synced to a log on disk before its response is sent.
part rules

import error
import server/saved_state { Tx }
import server/store
import ./body { Body }
import ./records { Basis, Correction, Draft, Fix, Target }
import ./roles

// A version is copied in one change, so these keep that quick.
const max_version_pages = 5_000
const max_version_bytes = 32 * 1024 * 1024

const name_bytes = ascii_set_where(c => c is 'a'..='z' | 'A'..='Z' | '0'..='9' | '.' | '-' | '_')

// Whether this can be one part of a URL's path just as it is.
fn is_plain_name(name: Str) -> Bool {
  name != "" and name != "." and name != ".." and name.bytes.all(byte => name_bytes.has(byte))
}

pub type VersionName = Text
  where it.size <= 64 and is_plain_name(it),
    "must be 1 to 64 letters, digits, dots, dashes or underscores"

pub type PagePath = Text
  where it.size <= 512 and it.split('/').all(is_plain_name),
    "must be up to 512 letters, digits, dots, dashes or underscores, with slashes between parts"

pub data Version { created_at: Moment, retired_at: Moment? = none }

pub fn Version.is_supported(self) -> Bool { @retired_at is none }

// `is_linked` says that it was added with `same_as`.
pub data Page { path: PagePath, body: Body, is_linked: Bool = false }

pub data PageIndexes { path: store.Index<(Text, Text)>, bytes: store.Index<Text> }

PageIndexes is store.Indexes<(Text, Text), Page> {
  fn add_keys(edit self, key: (Text, Text), page: Page) {
    (version, _) = key
    @path.add_unique((version, page.path))
    @bytes.add_amount(version, page.body.text.size)
  }
}

// `successor` is the id of the next page that was added at that path with `same_as`.
pub data Deletion { path: Text, successor: Text? = none }

// `vacant` has the deletions that have no successor yet, by version and path.
pub data DeletionIndexes { vacant: store.Index<(Text, Text)> }

DeletionIndexes is store.Indexes<(Text, Text), Deletion> {
  fn add_keys(edit self, key: (Text, Text), deletion: Deletion) {
    (version, _) = key
    if deletion.successor is none { @vacant.add((version, deletion.path)) }
  }
}

pub data FixIndexes { author: store.Index<Text> }

FixIndexes is store.Indexes<Text, Fix> {
  fn add_keys(edit self, _id: Text, fix: Fix) { @author.add(fix.author_id) }
}

pub data TargetIndexes {
  waiting: store.Index<(Text, Text, Text)>,  // unpublished drafts, by version, page id and revision
  queued: store.Index<Text>,                 // those and the conflicts, by version
}

TargetIndexes is store.Indexes<(Text, Text), Target> {
  fn add_keys(edit self, key: (Text, Text), target: Target) {
    (_, version) = key
    if target is :draft(draft) | :accepted(draft) {
      @waiting.add((version, draft.basis.page_id, draft.basis.revision))
    }

    if target is :draft(_) | :accepted(_) | :conflict(_, _) { @queued.add(version) }
  }
}

pub data CorrectionIndexes { number: store.Index<(Text, Int)> }

CorrectionIndexes is store.Indexes<(Text, Text), Correction> {
  fn add_keys(edit self, key: (Text, Text), correction: Correction) {
    (version, _) = key
    @number.add_unique((version, correction.number))
  }
}

pub type Pages = store.Table<(Text, Text), Page, store.InMemory, PageIndexes>
pub type Deletions = store.Table<(Text, Text), Deletion, store.InMemory, DeletionIndexes>

pub type State {
  pub versions: store.Table<Text, Version> = store.Table(),  // by name

  // By version and page id. identity.stet says which page has which id, and keeps the next two.
  pub pages: Pages = store.Table(),

  // The id of the page that was last given each path, in any version.
  pub page_ids: store.Table<Text, Text> = store.Table(),

  // Each page's last deletion, by version and page id. The page may have come back since.
  pub deletions: Deletions = store.Table(),

  pub fixes: store.Table<Text, Fix, store.InMemory, FixIndexes> = store.Table(),

  // By fix and version.
  pub targets: store.Table<(Text, Text), Target, store.InMemory, TargetIndexes> = store.Table(),

  // By version and fix.
  pub corrections: store.Table<(Text, Text), Correction, store.InMemory, CorrectionIndexes> =
    store.Table(),
}

pub State is store.Tables

pub fn State.is_retired(self, version: Str) -> Bool {
  @versions.get(version) is some(found) and not found.is_supported()
}

// Fails unless there is such a version and it may be edited.
pub fn State.check_supported(self, version: Str) {
  if not error.found(@versions.get(version)).is_supported() {
    fail error.conflict("a retired version is never edited", code: "retired")
  }
}

// Returns the page's id too.
pub fn State.page_at(self, version: Str, path: Str) -> (Text, Page)? {
  ((_, id), page) = try @pages.find(it => it.path, (version, path))
  (id, page)
}

pub fn State.current_path(self, version: Str, page_id: Str) -> Text? {
  @pages.read((version, page_id), page => "{page.path}")
}

// Returns none if the page has been deleted or its text has changed. A new path doesn't matter.
pub fn State.unchanged_page(self, version: Str, basis: Basis) -> Page? {
  page = try @pages.get((version, basis.page_id))
  if page.body.revision == basis.revision { page } else { none }
}

// Adds or replaces a page.
pub fn State.save_page(edit self, version: Str, id: Str, page: Page) {
  @check_supported(version)
  if @pages.has_conflict((version, id), page) {
    fail error.conflict("this version has a page at that path", code: "taken")
  }

  @pages.put((version, id), page)
  if @pages.count_under(version) > max_version_pages
      or @pages.sum_by(it => it.bytes, version) > max_version_bytes {
    fail error.conflict("a version has at most 5,000 pages and 32 MiB", code: "over_quota")
  }
}

pub const database = saved_state.Database<State>.new()
