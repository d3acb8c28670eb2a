// Carrying a whole fix into one page. Either every change is placed, or none is.
import ./changes { Change }
import ./edits { Edit }
import ./passages { Haystack }
import ./placing { Candidate, Finding, Reason }
import ./ranking
import ./readded
import ./untouched { Untouched }

// A conflict has a finding for each of the fix's changes, in order.
pub type Outcome = draft(List<Edit>) | already_fixed | conflict(List<Finding>)

fn findings_in(fix: [Change], untouched: Untouched, page: [Text]) -> List<Finding> {
  haystack = Haystack(page)
  fix.map(change => placing.place(change, untouched, page, haystack))
}

// The passages may be in another order than in the writer's page.
fn clear_edits(findings: [Finding]) -> List<Edit> {
  edits.in_order(findings.filter_map(finding => if finding is :clear(one) {
    some(one)
  } else {
    none
  }))
}

// Leaves the clear findings for a person too.
fn doubted(findings: [Finding], reason: Reason) -> List<Finding> {
  findings.map(finding => finding.doubted(reason))
}

fn outcome_of(findings: [Finding], page: [Text]) -> Outcome {
  if findings.any(finding => finding is :conflict(_, _)) { return :conflict(findings) }
  needed = clear_edits(findings)
  if needed.is_empty() { return :already_fixed }
  if edits.fit(needed, page) { :draft(needed) } else { :conflict(doubted(findings, :overlaps)) }
}

fn readings_in(change: Change, page: [Text]) -> ranking.Readings {
  ranking.readings_of(change, Haystack(page))
}

pub fn carry(fix: [Change], untouched: Untouched, page: [Text]) -> Outcome {
  // If any of the fix's passages has two equally good matches, a person decides.
  claim every change in fix {
    if ranking.has_tie(readings_in(change, page).places) { result is :conflict(_) }
  }

  // So they do after a tie or a near tie among all that the searches found.
  claim every change in fix {
    if ranking.has_near_tie(readings_in(change, page).all) { result is :conflict(_) }
  }

  // A draft replaces only lines that are the best match for one of the fix's passages. In them it
  // changes only the words that the writer did, and no part of any other number. They're never
  // text that the writer left alone.
  claim if result is :draft(made) {
    edits.fit(made, page) and every one in made {
      any change in fix {
        ranking.is_at_best_match(one, readings_in(change, page).places)
          and ranking.meets_every_best_match(one, readings_in(change, page).all)
          and placing.makes_change(one, change)
          and not untouched.is_in_match(change, one.removed)
      }
    }
  }

  // Nor does text that the writer left alone pass for the corrected passage.
  claim if result is :already_fixed {
    every change in fix {
      placing.shows_fix(change, untouched, page, readings_in(change, page).places)
    }
  }

  // A person decides whether to re-add a line that isn't in its old place, and is offered the
  // edit that does so.
  spec placed = findings_in(fix, untouched, page)
  claim every at, change in fix {
    if placed[at] is :clear(one) and readded.adds_line_that_is_gone(change, fix, placed) {
      result is :conflict(shown)
        and shown.get(at) is some(:conflict(:uncertain, [first, ..]))
        and first == Candidate { start: one.start, lines: one.removed, suggested: one.added }
    }
  }

  // A fix that only re-adds lines never gives one to a page that doesn't have it.
  claim if result is :draft(made) and readded.adds_only_what_it_removes(fix) {
    not readded.gains_line(fix, page, edits.apply(page, made))
  }

  // The rules about re-added lines only ever take a draft away.
  claim if result is :draft(_) { outcome_of(placed, page) is :draft(_) }

  findings = readded.doubt_additions(fix, findings_in(fix, untouched, page))
  outcome = outcome_of(findings, page)
  :draft(needed) = outcome else return outcome

  // A draft means that no addition was doubted.
  prove every at in 0..fix.size { findings[at] is not :conflict(_, _) }
  prove every at in 0..fix.size { findings[at] == placed[at] }
  prove findings == placed
  prove every one in needed {
    any at in 0..fix.size { placed[at] == :clear(one) }
  }

  prove every at, change in fix {
    if placed[at] is :clear(one) {
      ranking.is_at_best_match(one, readings_in(change, page).places)
        and ranking.meets_every_best_match(one, readings_in(change, page).all)
        and placing.makes_change(one, change)
        and not untouched.is_in_match(change, one.removed)
    }
  }

  // If the fix would apply again to its own result, there's no telling that it isn't there already.
  edited = edits.apply(page, needed)
  if outcome_of(findings_in(fix, untouched, edited), edited) is :draft(_) {
    return :conflict(doubted(findings, :repeats))
  }

  if readded.adds_missing_line(fix, page, edited)
      or readded.loses_line_already_added(fix, findings, page, edited) {
    return :conflict(doubted(findings, :uncertain))
  }

  outcome
}

// Carrying a fix into the text that it has produced makes no draft.
pub proof fn second_carry_changes_nothing(fix: [Change], untouched: Untouched, page: [Text]) {
  claim if carry(fix, untouched, page) returns first {
    if first is :draft(made) {
      if edits.apply(page, made) returns edited {
        if carry(fix, untouched, edited) returns second { second is not :draft(_) }
      }
    }
  }
}
