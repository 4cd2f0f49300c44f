// Works out which hours a pass may publish. It touches no file.
import error
import ./ends { Ends }
import ./hours { Hour }
import ./join { View, Window }
import ./runs { Survey }

pub type Plan {
  pub readonly shown: View,  // the store's latest view
  pub readonly stored: Survey,
  pub readonly past: join.Past,
  pub readonly ends: Ends,
  pub accepted: List<Hour>,  // the hours that are known to have passed their checks, with no gap
}

// Accepts all that the store gives, before anything is taken from the inbox.
pub fn Plan.new(take shown: View, take stored: Survey, past: join.Past) -> Plan {
  unbroken_in = gapless_window(shown, stored, past)
  var accepted = shown.in_order()
  join.accept_unbroken(edit accepted, stored.whole, unbroken_in)
  found = Ends.find(stored, shown.window(past).view_of(accepted))
  join.accept_unbroken(edit accepted, found.overtaken(), unbroken_in)
  Plan { shown, stored, past, ends: found, accepted }
}

// The times at which a missing hour strands the later hours of its run. If every view is lost, so
// is its cutoff, and a pruned past hour can't be told from a lost one. A gap in the past then
// strands nothing, lest an older run fill in.
fn gapless_window(shown: View, stored: Survey, past: join.Past) -> Window {
  is_rebuilding = shown.by_time.is_empty() and not stored.whole.is_empty()
  shown.window(if is_rebuilding { 0 } else { past })
}

pub fn Plan.window(self) -> Window { @shown.window(@past) }

// The published hours that have lost files.
pub fn Plan.damaged(self) -> List<Hour> {
  claim every hour in result { @shown.shows(hour) }
  claim every _, hour in @shown.by_time {
    result.has(hour) or @stored.whole.has(hour) or @stored.unreadable.has(hour)
  }

  @shown.in_order().filter(hour => not @stored.whole.has(hour) and not @stored.unreadable.has(hour))
}

// Chooses the next view, once the deliveries have been accepted.
pub fn Plan.next_view(edit self) -> View {
  // A delivery may have closed a gap.
  join.accept_unbroken(edit @accepted, @stored.whole, gapless_window(@shown, @stored, @past))
  next = @shown.advance(@accepted, @past)
  if not @stored.unreadable.all((hour, _) => next.can_do_without(hour)) {
    fail error.other("nothing is published, since the view may need an hour that can't be read")
  }

  next
}

// The stored hours that a later pass may yet show, once a gap is closed or they can be read.
pub fn Plan.undecided(self) -> List<Hour> {
  @stored.whole.filter(hour => not @accepted.has(hour)) + @stored.unreadable.keys()
}
