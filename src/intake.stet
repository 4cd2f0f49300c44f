// Brings each run's hours from the inbox into the store, in order and without a gap.
import io
import ./hours { Hour, Time, time_name }
import ./inbox { Checks, Holdup, Inbox }
import ./notices { Notice }
import ./rain
import ./runs

pub data Intake { source: Inbox, store: read io.Folder, checks: Checks }

// `accepted` has the hours that are known to have passed their checks, and gains those that are
// stored now. A run that's held up doesn't hold up the others.
pub fn Intake.extend_runs(self, edit accepted: List<Hour>, edit log: List<Notice>) {
  for run in @source.runs() {
    // A mistyped date would become the newest run, and shut out every real one until then.
    if run > Clock.now().seconds().floor_div(3600) {
      log.push(:problem("run {time_name(run)} is held back, since it starts in the future"))
      continue
    }

    if obstacle_to(() => @extend_run(run, edit accepted)) is some(obstacle) { log.push(obstacle) }
  }
}

// Copies in a published hour again, from the same run, since its stored files are lost or damaged.
pub fn Intake.restore(self, hour: Hour) -> Notice {
  path = runs.path_of(hour)
  obstacle = obstacle_to(() => @copy_in(hour)) else return :news("restored {path}")
  :problem("{path} is damaged, and can't be restored: {obstacle.message()}")
}

// Does the work, and says what stopped it, if anything did.
fn obstacle_to(work: fn() fails Holdup | io.Error) -> Notice? {
  work() catch failure {
    return match failure {
      Holdup(:awaited(file)) => :news("waiting for {file}")
      Holdup(:refused(file, reason)) => :problem("{file} {reason}")
      io.Error(cause) => :problem(cause.unquoted())
    }
  }

  none
}

// An hour is accepted only after the one before it. So a run's furthest accepted hour shows how
// far it's unbroken, even when the earlier ones are gone.
pub fn furthest_hour(accepted: [Hour], run: Time) -> Hour? {
  accepted.filter(hour => hour.run == run).max_by(hour => hour.valid)
}

fn Intake.extend_run(self, run: Time, edit accepted: List<Hour>) {
  last = @source.last_hour(run) else return
  is_overtaken = accepted.any(hour => hour.run >= run and hour.valid >= last.valid)
  if is_overtaken { return }

  var reach = furthest_hour(accepted, run)?.valid else run
  while reach < last.valid {
    hour = Hour { run, valid: reach + 1 }
    @copy_in(hour)
    accepted.push(hour)
    reach = hour.valid
  }
}

fn Intake.copy_in(self, hour: Hour) {
  runs.add(@store, @source.check_hour(hour, @total_before(hour), @checks))
}

// The stored total is preferred, since it's the one that readers were given.
fn Intake.total_before(self, hour: Hour) -> rain.Total? {
  previous = try hour.previous()
  runs.read_total(@store, previous) else @source.read_total(previous)
}
