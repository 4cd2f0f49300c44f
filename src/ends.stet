// A run's end is its furthest stored hour. No view may show it, but the run can yet grow past the
// newer ones, and would carry on from there. This module says when an end is kept, and restores it.
import ./copying { Copier }
import ./hours { Hour, Time }
import ./inbox
import ./join { View, Window }
import ./notices { Notice }
import ./runs { Survey }

// An hour is accepted only after the one before it. So a run's furthest accepted hour shows how
// far it's unbroken, even when the earlier ones are gone.
pub fn furthest_hour(accepted: [Hour], run: Time) -> Hour? {
  accepted.filter(hour => hour.run == run).max_by(hour => hour.valid)
}

pub type Ends {
  pub readonly view: View,  // what readers would get before any delivery
  damaged: List<Hour>,      // the ends that aren't whole, and aren't in that view
}

pub fn Ends.find(stored: Survey, take view: View) -> Ends {
  // An hour with no manifest is what a crash left, unless it could have been shown and overtaken.
  once_whole = stored.damaged + stored.without_manifest.filter(hour => view.can_do_without(hour))
  known = stored.whole + once_whole + view.in_order()
  damaged =
    once_whole.filter(hour => not view.shows(hour) and furthest_hour(known, hour.run) == hour)
  Ends { view, damaged }
}

// A damaged end is restored only while its run has an hour in the view.
fn Ends.is_restorable(self, end: Hour) -> Bool { @view.has_run(end.run) }

// These damaged ends would never be shown, so their runs can carry on from what's left of them.
pub fn Ends.overtaken(self) -> List<Hour> {
  @damaged.filter(end => @is_restorable(end) and @view.overtakes(end))
}

// Readers don't have the run's end, so its damage is a problem only if it holds up a later hour.
pub fn Ends.restore(
  self,
  run: Time,
  copier: Copier,
  window: Window,
  edit accepted: List<Hour>,
  edit log: List<Notice>,
) {
  claim copying.has_grown(old accepted, accepted, window)

  end = @damaged.first_where(hour => hour.run == run and @is_restorable(hour)) else return
  is_next = end.previous() is some(previous) and accepted.has(previous)
  if not is_next and not accepted.has(end) { return }  // It's behind a gap.

  var outcome = List<Notice>()
  is_restored = copier.restore(end, edit outcome)
  if is_restored { accepted.push_unique(end) }
  if is_restored or holds_up_run(end, copier, window, accepted) { log.append(outcome) }
}

// Whether the run has begun a later hour that could be shown, but can't get past this damaged one.
fn holds_up_run(end: Hour, copier: Copier, window: Window, accepted: [Hour]) -> Bool {
  // If the run can't be listed, its own turn reports that.
  begun = copier.source.begun_hours(end.run) catch _ { return false }
  if not window.wanted(begun, accepted).any(hour => hour.valid > end.valid) { return false }
  not copier.can_follow(end) or not accepted.has(end)
}

// The hours that pruning has to leave. A run may carry on while it's in the view or the inbox. A
// cleared run can't be copied in again, so an inbox that's away isn't taken for one that's empty.
pub fn Ends.to_keep(
  self,
  stored: Survey,
  accepted: [Hour],
  next: View,
  source: Path,
  is_cleared: Bool,
) -> List<Hour> {
  stored_runs = Set.of((accepted + @damaged).map(hour => hour.run)).keys()
  departed = inbox.departed(source, stored_runs, may_be_away: is_cleared)
  stored_runs
    .filter(run => not departed.has(run) or next.has_run(run))
    .flat_map(run => @needed_by(run, stored, accepted))
}

// The stored hours that a run needs to carry on.
fn Ends.needed_by(self, run: Time, stored: Survey, accepted: [Hour]) -> List<Hour> {
  end = furthest_hour(accepted + @damaged, run) else return []
  if not @damaged.has(end) { return [end] }

  // Restoring it may take the totals before it, which may have been cleared.
  first = furthest_hour(stored.whole, run)?.valid else run
  (stored.whole + stored.damaged + stored.without_manifest).filter(
    hour => hour.run == run and first <= hour.valid <= end.valid
  )
}
