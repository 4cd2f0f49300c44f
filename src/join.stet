// Decides which run each hour of a view comes from.
import ./hours { Hour, Time }

// How many hours a view keeps from before its newest run's start.
pub type Past = Int where 0 <= it <= 744

pub const before_all_time = Int.min_value()

// What readers see: one hour of one run for each time after the cutoff that a run reaches.
pub type View {
  pub readonly by_time: Map<Time, Hour> = Map(),
  pub readonly cutoff: Int = before_all_time,
}
  claim every at, hour in @by_time { hour.valid == at and at > @cutoff }
  // The cutoff is never after its newest run's start.
  claim @cutoff == before_all_time or any _, hour in @by_time { @cutoff <= hour.run }

// Whether readers are no worse off than they would be with this run's hour for that time: they get
// it from the run or a newer one, or it has left the view.
pub spec fn View.is_up_to(self, run: Int, time: Int) -> Bool {
  time <= @cutoff or any at, shown in @by_time { at == time and shown.run >= run }
}

// Whether each hour has every earlier time of its run before it, from that run or a newer one.
pub spec fn View.has_no_gap(self) -> Bool {
  every at, hour in @by_time {
    every time in hour.run + 1..at { @is_up_to(hour.run, time) }
  }
}

// The times that the next view may have: those after `floor`, and after each run's start less
// `past`.
pub data Window { floor: Int, past: Past }

// A time that has left the view never comes back, since an older run might have it by then.
pub fn View.window(self, past: Past) -> Window { Window { floor: @cutoff, past } }

// The cutoff of a view of these hours.
pub fn Window.cutoff(self, offered: [Hour]) -> Int {
  claim result >= @floor and every hour in offered { result >= hour.run - @past }
  claim result == @floor or any hour in offered { result == hour.run - @past }

  newest = offered.max_by(hour => hour.run) else return @floor
  max(@floor, newest.run - @past)
}

// What `View.is_up_to` says, of hours that haven't been joined yet.
pub spec fn Window.is_up_to(self, accepted: [Hour], run: Int, time: Int) -> Bool {
  time <= @floor or any hour in accepted {
    hour.run >= run and (hour.valid == time or time <= hour.run - @past)
  }
}

// What `View.has_no_gap` says, of the same.
pub spec fn is_unbroken(accepted: [Hour], window: Window) -> Bool {
  every hour in accepted {
    every time in hour.run + 1..hour.valid { window.is_up_to(accepted, hour.run, time) }
  }
}

// Whether readers get this hour's time from its run or a newer one.
pub fn View.covers(self, hour: Hour) -> Bool {
  @by_time.get(hour.valid) is some(shown) and shown.run >= hour.run
}

// Whether this hour would add nothing, since its time is covered or has left the view.
pub fn View.can_do_without(self, hour: Hour) -> Bool {
  claim result == @is_up_to(hour.run, hour.valid)

  @covers(hour) or hour.valid <= @cutoff
}

// Whether readers get this hour's time from a newer run.
pub fn View.overtakes(self, hour: Hour) -> Bool {
  @by_time.get(hour.valid) is some(shown) and shown.run > hour.run
}

// A view that leaves readers no worse off shows no hour that had been overtaken.
pub proof fn stays_overtaken(view: View, next: View) {
  require every _, hour in view.by_time { next.is_up_to(hour.run, hour.valid) }

  claim every _, hour in next.by_time { not view.overtakes(hour) }
}

pub fn View.shows(self, hour: Hour) -> Bool { @by_time.get(hour.valid) == hour }

pub fn View.has_run(self, run: Time) -> Bool { @by_time.any((_, hour) => hour.run == run) }

pub fn View.in_order(self) -> List<Hour> {
  claim every hour in result { @by_time.get(hour.valid) == hour }
  claim every _, hour in @by_time { result.has(hour) }
  claim every past: Past {
    if @has_no_gap() { is_unbroken(result, @window(past)) }
  }

  @by_time.values().sorted_by(hour => hour.valid)
}

// The hours that must once have been accepted, since a later hour of their run is shown, but whose
// time is missing or has gone to an older run. Only damage leaves any. They're in order of time.
pub fn View.lost_hours(self) -> List<Hour> {
  claim result.is_empty() == @has_no_gap()

  shown = @by_time.values()
  last = shown.max_by(hour => hour.valid) else return []
  var lost = List<Hour>()
  for valid in @cutoff + 1..last.valid {
    invariant if lost.is_empty() {
      every at, hour in @by_time {
        every time in hour.run + 1..min(at, valid) { @is_up_to(hour.run, time) }
      }
    }

    invariant lost.is_empty() or not @has_no_gap()

    later = shown.filter(hour => hour.reaches(valid)).max_by(hour => hour.run) else continue
    due = Hour { run: later.run, valid }
    prove @by_time.get(later.valid) == later
    prove if @has_no_gap() { @is_up_to(later.run, valid) }
    if not @covers(due) { lost.push(due) }
  }

  lost
}

// Gives each time after the cutoff to the newest run that has it.
fn join_after(cutoff: Int, offered: [Hour]) -> View {
  proved require cutoff == before_all_time or any hour in offered { cutoff <= hour.run }

  claim result.cutoff == cutoff
  claim every _, hour in result.by_time { offered.has(hour) }
  claim every hour in offered { result.is_up_to(hour.run, hour.valid) }

  var by_time = Map<Time, Hour>()
  for hour in offered {
    is_covered = by_time.get(hour.valid) is some(shown) and shown.run >= hour.run
    if hour.valid > cutoff and not is_covered { by_time[hour.valid] = hour }
  }

  View { by_time, cutoff }
}

// The view that has these hours. It begins at the first of them, or at its newest run's first hour
// if that's earlier, and so has been lost.
pub fn join(linked: [Hour]) -> View {
  claim every _, hour in result.by_time { linked.has(hour) }
  claim every hour in linked { result.covers(hour) }
  claim every hour in linked { result.is_up_to(hour.run, hour.valid) }
  claim (any first in linked { result.cutoff == first.valid - 1 })
    or every hour in linked { hour.run <= result.cutoff }

  first = linked.min_by(hour => hour.valid) else return View {}
  newest = linked.max_by(hour => hour.run) else return View {}
  join_after(min(first.valid - 1, newest.run), linked)
}

// The record has a view's hours and not its cutoff, but they're enough: no time that has left can
// come back at a later pass.
pub proof fn hours_are_enough(view: View, linked: [Hour]) {
  require every hour in linked { view.by_time.get(hour.valid) == hour }
  require every _, hour in view.by_time { linked.has(hour) }

  claim join(linked).cutoff >= view.cutoff
  claim every at, hour in view.by_time { join(linked).by_time.get(at) == hour }
}

// Gives each time in the window to the newest run that has it.
pub fn Window.view_of(self, offered: [Hour]) -> View {
  proved require @floor == before_all_time or any hour in offered { @floor <= hour.run }
  claim if is_unbroken(offered, self) { result.has_no_gap() }

  join_after(@cutoff(offered), offered)
}

// The view that follows this one. Its own hours are offered again even if their files have been
// lost, since an older run would otherwise take their place.
pub fn View.advance(self, stored: [Hour], past: Past) -> View {
  // No time goes back to an older run.
  claim every at, hour in @by_time {
    if result.by_time.get(at) is some(next) { next.run >= hour.run }
  }

  // A time only leaves the view when a run that starts at least `past` hours later is shown.
  claim every at, _ in @by_time {
    result.by_time.has(at) or any _, newer in result.by_time { at <= newer.run - past }
  }

  // The cutoff is this one's, or the newest run's start less `past` if that's later.
  claim result.cutoff >= @cutoff
    and every _, hour in result.by_time { result.cutoff >= hour.run - past }
  claim result.cutoff == @cutoff
    or any _, hour in result.by_time { result.cutoff == hour.run - past }

  // So readers are never worse off.
  claim every run: Int {
    every time: Int {
      if @is_up_to(run, time) { result.is_up_to(run, time) }
    }
  }

  // Every stored hour is taken up, unless a newer run has its time, and nothing else is.
  claim every hour in stored { result.is_up_to(hour.run, hour.valid) }
  claim every at, hour in result.by_time { @by_time.get(at) == hour or stored.has(hour) }
  claim if @has_no_gap() and is_unbroken(stored, @window(past)) { result.has_no_gap() }

  @window(past).view_of(@by_time.values() + stored)
}

// A later view that's known only by its links. This one makes up for any that it has lost.
pub fn View.followed_by(self, linked: [Hour]) -> View {
  join_after(max(@cutoff, join(linked).cutoff), @by_time.values() + linked)
}

// Whether a run that's newer than this one reaches that time.
fn is_overtaken(accepted: [Hour], run: Time, time: Int) -> Bool {
  accepted.any(newer => newer.run > run and newer.reaches(time))
}

// Those of a run's hours that could be shown, since they're in the window and aren't overtaken.
pub fn Window.wanted(self, begun: [Hour], accepted: [Hour]) -> List<Hour> {
  cutoff = @cutoff(accepted)
  begun.filter(hour => hour.valid > cutoff and not is_overtaken(accepted, hour.run, hour.valid))
}

// Whether no gap comes before this hour: it follows an accepted hour of its run, or each earlier
// hour of its run is accepted, overtaken or outside the window.
fn follows_on(accepted: [Hour], hour: Hour, window: Window) -> Bool {
  previous = hour.previous() else return true
  accepted.has(previous) or every valid in max(hour.run, window.cutoff(accepted)) + 1..hour.valid {
    is_overtaken(accepted, hour.run, valid) or accepted.has(Hour { run: hour.run, valid })
  }
}

// Accepts the stored hours that follow on. Any others are stranded behind an hour that was lost.
pub fn accept_unbroken(edit accepted: List<Hour>, stored: [Hour], window: Window) {
  claim every hour in accepted {
    (old accepted).has(hour) or (stored.has(hour) and follows_on(accepted, hour, window))
  }

  claim every hour in old accepted { accepted.has(hour) }
  claim every hour in stored { accepted.has(hour) or not follows_on(accepted, hour, window) }

  // It opens no gap, and takes each run as far as it's stored without one.
  claim if is_unbroken(old accepted, window) { is_unbroken(accepted, window) }
  claim every hour in stored {
    if hour.valid == hour.run + 1
        or any before in accepted { before.run == hour.run and before.valid + 1 == hour.valid } {
      accepted.has(hour)
    }
  }

  in_order = stored.sorted_by(each => (-each.run, each.valid))
  for index, hour in in_order {
    invariant every done in in_order[..index] {
      accepted.has(done) or not follows_on(accepted, done, window)
    }

    if not accepted.has(hour) and follows_on(accepted, hour, window) { accepted.push(hour) }
  }
}
