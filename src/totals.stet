// Decides which totals to trust while one hour is copied in. A stored total is always preferred,
// since it's the one that readers were given. The inbox's may have changed since, so it stands in
// for a lost one only as far as the stored rain allows.
import io
import ./grids { Grid }
import ./hours { Hour }
import ./inbox { Holdup, Inbox, rain_field, total_field }
import ./join { View }
import ./rain { Total }
import ./runs

// What has become of the hour that's being copied in.
pub type History =
  | never_stored
  | lost_rain
  | kept_rain  // that rain checks the hour's total, and so makes up for a neighbor's that has gone

pub table history_of(was_stored: Bool, has_rain: Bool) -> History {
  false | _     => :never_stored
  true  | false => :lost_rain
  true  | true  => :kept_rain
}

pub data Trust {
  source: read Inbox,
  store: read io.Folder,
  view: read View,
  tolerance: rain.Tolerance,
  history: History,
}

pub type Choice = stored(Total) | stand_in(Total)

// Chooses which copy of this hour's total the next hour follows. Fails if it has to wait.
pub fn Trust.choose_total(self, hour: Hour) -> Choice {
  if runs.read_total(@store, hour) is some(stored) { return :stored(stored) }

  // An hour that still has its rain is restored first, which shows whether the inbox's total gave
  // that rain. But one that has left the view may never be, so a restore doesn't wait for it.
  can_wait = @history is :never_stored or @view.shows(hour)
  if can_wait and runs.read_field(@store, hour, rain_field) is not none {
    fail Holdup.refused(runs.path_of(hour), "has lost the total that the next hour needs")
  }

  :stand_in(@source.read_total(hour))
}

// The total that this hour's rain is counted from, or none in a run's first hour.
pub fn Trust.total_before(self, hour: Hour) -> Total? {
  match take @choose_total(try hour.previous()) {
    :stored(total) => total
    :stand_in(total) => {
      @check_earlier_hours(total)
      total
    }
  }
}

// Checks a total from the inbox against its own hour's stored rain. If the total before it has to
// come from the inbox too, that's checked in turn.
fn Trust.check_earlier_hours(self, stand_in: Total) {
  var total = stand_in
  while runs.read_field(@store, total.hour, rain_field) is some(stored_rain) {
    invariant identical(total, stand_in) or inbox.was_delivered(total.hour, total_field, total.grid)

    previous = total.hour.previous() else return @check_rain(total, none, stored_rain, total.hour)
    if runs.read_total(@store, previous) is some(stored) {
      return @check_rain(total, stored, stored_rain, total.hour)
    }

    if @can_do_without(previous) { return }
    before = @source.read_total(previous)
    @check_rain(total, before, stored_rain, total.hour)
    total = before
  }
}

// Checks a total that's about to be stored. If the next hour is stored already, its rain came from
// the total that this one had then.
pub fn Trust.check_next_hour(self, total: Total) {
  next = total.hour.next() else return
  stored_total = runs.read_total(@store, next)
  stored_rain = runs.read_field(@store, next, rain_field)
  if stored_total is none and (stored_rain is none or @can_do_without(next)) { return }

  next_total = stored_total else @source.read_total(next)
  @check_rain(next_total, total, stored_rain, total.hour)
}

// Whether a check may be left out, and not waited for, since it needs this hour's lost total.
fn Trust.can_do_without(self, hour: Hour) -> Bool {
  @history is :kept_rain and not @view.shows(hour) and not @source.has(hour, total_field)
}

// Refuses the suspect's total unless one total can follow the other, and gives any stored rain.
fn Trust.check_rain(self, total: Total, before: Total?, stored: Grid?, suspect: Hour) {
  proved require before?.hour == total.hour.previous()

  amounts = rain.hourly(total, before, @tolerance) catch _ { fail inbox.changed_total(suspect) }
  if stored is some(kept) and kept != amounts { fail inbox.changed_total(suspect) }
}
