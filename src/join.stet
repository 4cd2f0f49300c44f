// Decides which run each hour of a view comes from.
import ./hours { Hour, Time }

// What readers see: one hour of one run for each time that's forecast.
pub type View { pub readonly by_time: Map<Time, Hour> = Map() }
  claim every at, hour in @by_time { hour.valid == at }
  // It has no time that one of its runs has made the past.
  claim every at, _ in @by_time {
    every _, other in @by_time { other.run < at }
  }

// Whether `hour` does for readers what `run` would at that time: it's that time's hour from the run
// or a newer one, or its run has made that time the past.
spec fn stands_for(hour: Hour, run: Int, time: Int) -> Bool {
  hour.run >= run and (hour.valid == time or hour.run >= time)
}

// Whether readers are no worse off than they would be with this run's hour for that time.
pub spec fn View.is_up_to(self, run: Int, time: Int) -> Bool {
  any _, shown in @by_time { stands_for(shown, run, time) }
}

// Whether each hour has every earlier time before it, from its own run or a newer one.
pub spec fn View.has_no_gap(self) -> Bool {
  every at, hour in @by_time {
    every time in hour.run + 1..at { @is_up_to(hour.run, time) }
  }
}

// The same, of hours that haven't been joined yet.
pub spec fn is_unbroken(accepted: [Hour]) -> Bool {
  every hour in accepted {
    every time in hour.run + 1..hour.valid {
      any other in accepted { stands_for(other, hour.run, time) }
    }
  }
}

// Whether readers get this hour's time from its run or a newer one.
pub fn View.covers(self, hour: Hour) -> Bool {
  @by_time.get(hour.valid) is some(shown) and shown.run >= hour.run
}

// Whether this hour would add nothing, since its time is covered or past.
pub fn View.can_do_without(self, hour: Hour) -> Bool {
  claim result == @is_up_to(hour.run, hour.valid)

  @covers(hour) or @by_time.any((_, shown) => shown.run >= hour.valid)
}

pub fn View.shows(self, hour: Hour) -> Bool { @by_time.get(hour.valid) == hour }

pub fn View.in_order(self) -> List<Hour> {
  claim every hour in result { @by_time.get(hour.valid) == hour }
  claim every _, hour in @by_time { result.has(hour) }
  claim if @has_no_gap() { is_unbroken(result) }

  @by_time.values().sorted_by(hour => hour.valid)
}

// The hours that must once have been accepted, since a later hour of their run is shown, but whose
// time is missing or has gone to an older run. Only damage leaves any. They're in order of time.
pub fn View.lost_hours(self) -> List<Hour> {
  claim result.is_empty() == @has_no_gap()

  newest = @by_time.values().max_by(hour => hour.run) else return []
  last = @by_time.values().max_by(hour => hour.valid) else return []
  var lost = List<Hour>(), run = last.run
  for valid in reverse newest.run + 1..last.valid {
    invariant any at, later in @by_time { at >= valid and later.run == run }
    invariant every at, later in @by_time { at < valid or later.run <= run }
    invariant if lost.is_empty() {
      every at, later in @by_time {
        every time in valid..at { @by_time.get(time) is some(shown) and shown.run >= later.run }
      }
    }

    invariant lost.is_empty() or not @has_no_gap()

    if @by_time.get(valid) is some(shown) and shown.run >= run {
      run = shown.run
    } else {
      lost.push(Hour { run, valid })
    }
  }

  lost.reversed()
}

// Gives each time to the newest run that has it, from the first hour of the newest run of all.
pub fn join(offered: [Hour]) -> View {
  claim every _, hour in result.by_time { offered.has(hour) }
  claim every at, _ in result.by_time {
    every hour in offered { hour.run < at }
  }

  claim every hour in offered {
    result.covers(hour) or any newer in offered { hour.valid <= newer.run }
  }

  claim every hour in offered { result.is_up_to(hour.run, hour.valid) }
  claim if is_unbroken(offered) { result.has_no_gap() }

  newest = offered.max_by(hour => hour.run) else return View {}
  var view = View {}
  for hour in offered {
    if hour.valid > newest.run and not view.covers(hour) { view.by_time[hour.valid] = hour }
  }

  view
}

// The view that follows this one. Its own hours are offered again even if their files have been
// lost, since an older run would otherwise take their place.
pub fn View.advance(self, stored: [Hour]) -> View {
  // No time goes back to an older run.
  claim every at, hour in @by_time {
    if result.by_time.get(at) is some(next) { next.run >= hour.run }
  }

  // A time only leaves the view when a run that starts no earlier is shown.
  claim every at, _ in @by_time {
    result.by_time.has(at) or any _, newer in result.by_time { at <= newer.run }
  }

  // So readers are never worse off.
  claim every run: Int {
    every time: Int {
      if @is_up_to(run, time) { result.is_up_to(run, time) }
    }
  }

  // Every stored hour is taken up, unless a newer run has its time, and nothing else is.
  claim every hour in stored { result.is_up_to(hour.run, hour.valid) }
  claim every at, hour in result.by_time { @by_time.get(at) == hour or stored.has(hour) }
  claim if @has_no_gap() and is_unbroken(stored) { result.has_no_gap() }

  join(@by_time.values() + stored)
}

// Whether no gap comes before this hour: it begins its run, or follows an accepted hour of its run,
// or a newer run has replaced everything before it.
fn follows_on(accepted: [Hour], hour: Hour) -> Bool {
  hour.valid == hour.run + 1 or accepted.any(other => {
    (other.run == hour.run and other.valid == hour.valid - 1)
      or (other.run > hour.run and other.valid >= hour.valid - 1)
  })
}

// Accepts the stored hours that follow on. Any others are stranded behind an hour that was lost.
pub fn accept_unbroken(edit accepted: List<Hour>, stored: [Hour]) {
  claim every hour in accepted {
    (old accepted).has(hour) or (stored.has(hour) and follows_on(accepted, hour))
  }

  claim every hour in old accepted { accepted.has(hour) }
  claim every hour in stored { accepted.has(hour) or not follows_on(accepted, hour) }

  // It opens no gap, and takes each run as far as it's stored without one.
  claim if is_unbroken(old accepted) { is_unbroken(accepted) }
  claim every hour in stored {
    if hour.valid == hour.run + 1
        or any before in accepted { before.run == hour.run and before.valid + 1 == hour.valid } {
      accepted.has(hour)
    }
  }

  in_order = stored.sorted_by(each => (-each.run, each.valid))
  for index, hour in in_order {
    invariant every done in in_order[..index] {
      accepted.has(done) or not follows_on(accepted, done)
    }

    if not accepted.has(hour) and follows_on(accepted, hour) { accepted.push(hour) }
  }
}
