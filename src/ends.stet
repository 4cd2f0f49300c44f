// A run's end is its furthest stored hour. No view may show it, but the run can yet grow past the
// newer ones, and would carry on from there.
import ./hours { Hour, Time }
import ./join { View }
import ./runs { Survey }

// An hour is accepted only after the one before it. So a run's furthest accepted hour shows how
// far it's unbroken, even when the earlier ones are gone.
pub fn furthest_hour(accepted: [Hour], run: Time) -> Hour? {
  accepted.filter(hour => hour.run == run).max_by(hour => hour.valid)
}

// The ends that aren't whole, and aren't in the view.
pub fn damaged(stored: Survey, view: View) -> List<Hour> {
  // An hour with no manifest is what a crash left, unless it could have been shown and overtaken.
  once_whole = stored.damaged + stored.without_manifest.filter(hour => view.can_do_without(hour))
  known = stored.whole + once_whole + view.in_order()
  once_whole.filter(hour => not view.shows(hour) and furthest_hour(known, hour.run) == hour)
}

// The stored hours that a run needs to carry on.
pub fn needed_by(run: Time, accepted: [Hour], stored: Survey, damaged_ends: [Hour]) -> List<Hour> {
  end = furthest_hour(accepted + damaged_ends, run) else return []
  if not damaged_ends.has(end) { return [end] }

  // Restoring it may take the totals before it, which may have been cleared.
  first = furthest_hour(stored.whole, run)?.valid else run
  (stored.whole + stored.damaged + stored.without_manifest).filter(
    hour => hour.run == run and first <= hour.valid <= end.valid
  )
}
