// Whether a draft's edits follow a change to their page, and where they are then. An edit's stretch
// is the lines that it removes, with the line before and the line after.
import ./edits { Edit }
import ./runs { Runs }
import ./words { has_words }

// What one change did to a page. It's worked out once, for all of the drafts that wait there.
pub type Shift {
  pub readonly before: [Text],
  pub readonly after: [Text],
  places: List<Int?>,
  added: Set<Text>,
  old_runs: Runs,
  new_runs: Runs,
}

// `after` is `before` with the change made.
pub fn Shift.new(before: [Text], change: [Edit], after: [Text]) -> Shift {
  Shift {
    before,
    after,
    places: edits.new_places(before, change),
    added: Set.of(change.flat_map(one => one.added).filter(line => has_words(line))),
    old_runs: Runs(before),
    new_runs: Runs(after),
  }
}

// Where a line is now. The page's start counts as line -1, and its end as the line after the last.
fn Shift.place(self, at: Int) -> Int? {
  if at == -1 { -1 } else if at == @before.size { @after.size } else { @places[at] }
}

// Returns none if the change removed a line of the edit's stretch, or added one inside it.
fn Shift.new_start(self, one: Edit) -> Int? {
  start = (try @place(one.start - 1)) + 1
  for at in one.start..one.end() + 1 {
    if @place(at) != some(start + at - one.start) { return none }
  }

  start
}

// A stretch that has the page's start or end can only be there once.
fn Shift.changes_copies_of(self, one: Edit) -> Bool {
  if one.start == 0 or one.end() == @before.size { return false }
  stretch = @before[one.start - 1..one.end() + 1]
  @old_runs.count(stretch) != @new_runs.count(stretch)
}

// Returns a draft's edits as they are in the new page, or none if the draft goes stale.
pub fn Shift.follow(self, made: [Edit]) -> List<Edit>? {
  require edits.fit(made, @before)

  var moved = List<Edit>()
  for one in made {
    start = try @new_start(one)
    if @changes_copies_of(one) or one.added.any(line => @added.has(line)) { return none }
    moved.push(Edit { ..one, start })
  }

  moved
}
