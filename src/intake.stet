// Brings each run's hours from the inbox into the store, in order and without a gap.
import ./copying { Copier, has_grown, obstacle_to }
import ./ends { Ends }
import ./hours { Hour, Time, time_name }
import ./inbox { Inbox }
import ./join { Window }
import ./notices { Notice }

pub data Intake { copier: read Copier, window: Window, ends: read Ends }

spec fn has_had_turn(run: Time) -> Bool {
  Intake.extend_run(run: run) called or any Clock.now returned now { now.seconds() < run * 3600 }
}

// `accepted` has the hours that are known to have passed their checks, and gains those that are
// stored now. A run that's held up doesn't hold up the others.
pub fn Intake.extend_runs(self, edit accepted: List<Hour>, edit log: List<Notice>) {
  claim has_grown(old accepted, accepted, @window)

  // Every run in the inbox gets its turn, unless it starts in the future.
  claim if succeeds {
    any Inbox.runs returned found {
      every run in found { has_had_turn(run) }
    }
  }

  found = @copier.source.runs()
  for index, run in found {
    invariant every done in found[..index] { has_had_turn(done) }

    // A mistyped date would become the newest run, and shut out every real one until then.
    if run > Clock.now().seconds().floor_div(3600) {
      log.push(:problem("run {time_name(run)} is held back, since it starts in the future"))
      continue
    }

    @ends.restore(run, @copier, @window, edit accepted, edit log)
    if obstacle_to(() => @extend_run(run, edit accepted)) is some(obstacle) { log.push(obstacle) }
  }
}

fn Intake.extend_run(self, run: Time, edit accepted: List<Hour>) {
  // Unless an hour is held up, the run or a newer one reaches each time in the window that it has
  // begun to deliver.
  claim if succeeds {
    any Inbox.begun_hours(_, asked) returned begun {
      asked == run and every due in begun {
        due.run != run
          or due.valid <= @window.cutoff(accepted)
          or any hour in accepted { run <= hour.run < due.valid <= hour.valid }
      }
    }
  }

  claim has_grown(old accepted, accepted, @window)

  wanted = @window.wanted(@copier.source.begun_hours(run), accepted)
  last = wanted.max_by(hour => hour.valid) else return
  var reach = ends.furthest_hour(accepted, run)?.valid else run
  while reach < last.valid {
    invariant reach == run
      or any reached in accepted { reached.run == run and reached.valid == reach }

    hour = Hour { run, valid: reach + 1 }
    @copier.copy_in(hour, was_published: false)
    accepted.push(hour)
    reach = hour.valid
  }
}
