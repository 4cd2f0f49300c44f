// These tests run the real main's rain command.
import io
import server/scenarios { CommandResult, read_file_bytes, write_file }
import ./points { at, publish_two_views, put_hours, run_a, run_b, run_c }
import ./samples { npy }
import ./scenes {
  deny, make_link, names_in, publish, remove_all, target_of, try_publish, with_tool,
}

with scenarios

fn try_sum(from: Int, to: Int, out: Str = "sum.npy") -> CommandResult {
  scenes.try_rain(at(from), at(to), out)
}

fn expect_sum(from: Int, to: Int, values: [F32]) {
  outcome = try_sum(from, to)
  expect outcome.stderr == "" and outcome.exit_code == 0
  expect read_file_bytes("sum.npy") == npy(values)
}

fn expect_refusal(from: Int, to: Int, message: Str) {
  before = read_file_bytes("sum.npy")
  expect try_sum(from, to) == CommandResult { exit_code: 1, stderr: "forecast: {message}\n" }
  expect read_file_bytes("sum.npy") == before
}

test "rain is summed across the joins, and its stretches are printed" {
  with_tool(() => {
    publish_two_views()
    expect try_sum(0, 12) == CommandResult {
      stdout: """
        rain from view 2
          2025010701 to 2025010706 from run 2025010700
          2025010707 to 2025010709 from run 2025010706
          2025010710 to 2025010712 from run 2025010700

        """,
    }

    expect read_file_bytes("sum.npy") == npy([39.0])
    expect_sum(8, 10, [11.0])
    expect try_sum(8, 10).stdout
      == "rain from {points.view_text(2, [(9, 9, run_b), (10, 10, run_a)])}"
  })
}

test "without --past, only the hours from the newest run's start can be summed" {
  with_tool(() => {
    publish_two_views("")
    expect_sum(6, 12, [33.0])
    expect_refusal(0, 12, "the hour for 2025010701 isn't in view 2")
  })
}

test "a period that goes beyond either end of the view leaves the file as it was" {
  with_tool(() => {
    publish_two_views()
    put_hours(run_c, 1, 2)
    publish("--past 6")
    put_hours(run_b, 4, 7)
    publish("--past 6")
    expect_sum(6, 14, [260.0])
    expect_refusal(5, 15, "the hour for 2025010706 isn't in view 4")
    expect_refusal(6, 15, "the hour for 2025010715 isn't in view 4")
  })
}

test "a period may run into the next day" {
  with_tool(() => {
    for run in [run_a, run_b, run_c] { put_hours(run, 1, 12) }
    publish("--past 9")
    expect_sum(3, 24, [1263.0])
  })
}

test "there's no sum over a gap, or before anything is published" {
  with_tool(() => {
    put_hours(run_a, 2, 3)
    publish("--past 6")
    expect_refusal(0, 8, "the hour for 2025010701 hasn't been published yet")

    put_hours(run_a, 1, 1)
    publish("--past 6")
    put_hours(run_b, 1, 2)
    publish("--past 6")
    expect_refusal(0, 8, "the hour for 2025010704 isn't in view 2")

    put_hours(run_a, 4, 6)
    publish("--past 6")
    expect_sum(0, 8, [26.0])
  })
}

test "a damaged hour stops only the sums that need it, until it's restored" {
  with_tool(() => {
    publish_two_views()
    for run in names_in("in") { remove_all("in/{run}") }
    for lost in ["views", "current"] { remove_all("store/{lost}") }
    remove_all("store/runs/2025010700/002")
    expect try_publish("--past 6").exit_code == 1
    expect_refusal(0, each(12, 13), "the hour for 2025010702 is damaged")
    expect_sum(2, 12, [37.0])

    put_hours(run_a, 2, 2)
    publish("--past 6")
    expect_sum(0, 12, [39.0])
  })
}

test "each kind of trouble with an hour is named, and doesn't matter outside its period" {
  with_tool(() => {
    publish_two_views()
    hour = "store/runs/2025010706/002"
    reason = match each(0..7) {
      0 => {
        scenarios.remove_file("{hour}/{each("wind.npy", "rain.npy", "manifest.json")}")
        "is damaged"
      }
      1 => {
        write_file("{hour}/rain.npy", npy([each(F32.nan(), F32.infinity())]))
        "has rain that isn't a finite grid"
      }
      2 => {
        write_file("{hour}/rain.npy", List.filled(npy([1.0]).size, u8(0)))
        "has rain that isn't a finite grid"
      }
      3 => {
        file = "{hour}/{each("rain.npy", "manifest.json")}"
        deny([file])
        "can't be read: access is denied"
      }
      4 => {
        remove_all("store/views/000002/2025010708")
        "isn't in view 2"
      }
      5 => {
        scenes.plant("views/000002/2025010708", each("elsewhere", "../../runs/2025010700/008"))
        "isn't in view 2"
      }
      else => {
        deny(["store/published.json"])
        scenes.plant("views/000002/2025010708", "../../runs/2025010700/008")
        "has been lost from view 2"
      }
    }

    expect_refusal(0, 13, "the hour for 2025010708 {reason}")
    expect_sum(0, 7, [16.0])
    expect_sum(8, 12, [13.0])
  })
}

test "a period can't span a change of grid" {
  with_tool(() => {
    put_hours(run_a, 1, 12)
    publish("--past 6")
    for lead in 1..=3 {
      for field in ["wind", "rain_total"] {
        write_file("in/{run_b}/00{lead}/{field}.npy", npy([F32(10 * lead), F32(10 * lead)]))
      }
    }

    publish("--past 6")
    expect_refusal(0, 12, "the hour for 2025010707 has another shape than the period's first")
    expect_sum(6, 9, [30.0, 30.0])
  })
}

fn publish_hourly_runs(totals: [F32]) {
  for start, total in totals { points.put_hour(at(start), 1, total) }
  publish("--past 6")
}

test "a sum is rounded only once" {
  with_tool(() => {
    publish_hourly_runs([16777216.0, 1.0, 1.0])
    expect_sum(0, 3, [16777218.0])
  })
}

test "a sum that's too large for float32 is refused" {
  with_tool(() => {
    publish_hourly_runs([3e38, 3e38, 3e38])
    expect_refusal(0, 3, "the sum is too large for float32")
  })
}

test "a bad time, or a period that has no hours, is a wrong command line" {
  with_tool(() => {
    publish_two_views()
    (from, to) = each(("2025010724", at(30)), (at(0), "20250108"), (at(8), at(8)), (at(9), at(8)))
    expect scenes.try_rain(from, to).exit_code == 2 and read_file_bytes("sum.npy") is none
  })
}

test "a file inside the store is refused" {
  with_tool(() => {
    publish_two_views()
    make_link("link", "store/sum.npy")
    out = each(
      "store/current/2025010707/rain.npy",
      "store/sum.npy",
      "in/../store/sum.npy",
      "store",
      "link",
    )
    expect try_sum(0, 12, out)
      == CommandResult { exit_code: 1, stderr: "forecast: the output can't be inside the store\n" }
    expect scenes.values_in("store/current/2025010707/rain.npy") == [10.0]
    expect not names_in("store").has("sum.npy")
  })
}

test "a link leads to the file that's replaced, and a missing folder isn't made" {
  with_tool(() => {
    put_hours(run_a, 1, 2)
    publish()
    write_file("real.npy", "")
    make_link("link.npy", "real.npy")
    expect try_sum(0, 2, "link.npy").exit_code == 0
    expect target_of("link.npy") == "real.npy" and read_file_bytes("real.npy") == npy([2.0])

    outcome = try_sum(0, 2, "nowhere/sum.npy")
    expect outcome.exit_code == 1 and outcome.stderr.contains("nowhere/sum.npy")
    expect not names_in(".").has("nowhere")
  })
}

test "whatever fails, the file has the old sum or the new one" {
  set_time_limit(300s)
  with_tool(() => {
    put_hours(run_a, 1, 2)
    publish()
    if each(false, true) { expect_sum(0, 1, [1.0]) }
    before = read_file_bytes("sum.npy")
    outcome = simulate(() => try_sum(0, 2))
    after = read_file_bytes("sum.npy")
    expect after == npy([2.0]) or (after == before and outcome.exit_code != 0)
  })
}

// Each pass replaces one of the period's two hours, and prunes all that it may.
fn publish_twice() {
  for lead in 1..=2 {
    put_hours(run_b, lead, lead)
    publish("--keep 1")
  }
}

fn lock_current_exclusively() -> io.Lock {
  scenarios.main_host().run_function(() => io.lock("store/current/") catch e { panic("{e}") })
}

// View 1 has 1 mm at 07 and at 08. Views 2 and 3 come before one of the sum's file operations.
fn sum_during(flips: concurrent fn()) {
  (outcome, _) = scenes.during(() => try_sum(6, 8), flips, operations: 150)
  (view, amount) = if outcome.stdout.starts_with("rain from view 1") {
    (points.view_text(1, [(7, 8, "2025010705")]), F32(2))
  } else {
    (points.view_text(3, [(7, 8, run_b)]), F32(20))
  }

  expect outcome == CommandResult { stdout: "rain from {view}" }
  expect read_file_bytes("sum.npy") == npy([amount])
}

test "flips and pruning at any point in a sum neither fail it, mix its views nor wait for it" {
  set_time_limit(300s)
  with_tool(() => {
    points.put_totals(at(5), [1.0, 2.0, 3.0])
    publish()
    sum_during(() => publish_twice())
  })
}

test "a sum needs no lock, and starts again if its view is pruned for want of one" {
  set_time_limit(300s)
  with_tool(() => {
    points.put_totals(at(5), [1.0, 2.0, 3.0])
    publish()
    _lock = lock_current_exclusively()
    sum_during(() => {
      publish_twice()
      remove_all("store/views/000001")  // as the publisher would, once the lock was free
      publish("--keep 1")
    })
  })
}
