// These tests run the real main on the largest amounts and numbers.
import server/scenarios { CommandResult }
import ./points { is_current, put_hours, put_totals, run_a, run_b, series, view_text }
import ./scenes { make_folder, publish, remove_all, try_publish, with_tool }

with scenarios

const tolerant = "--rain-tolerance 3.3e38"

test "an hour whose rain isn't finite is refused" {
  with_tool(() => {
    put_totals(run_a, [-3e38, 3e38])
    expect try_publish(tolerant) == CommandResult {
      exit_code: 1,
      stdout: "published {view_text(1, [(1, 1, run_a)])}",
      stderr: "forecast: 2025010700/002/rain_total.npy gives rain that's too large for float32\n",
    }

    expect series("rain") == [0.0]
  })
}

const no_higher = "forecast: no view can follow store/views/9223372036854775807, "
  + "which has the highest number\n"

test "a view that has the highest number is a problem until it's removed" {
  with_tool(() => {
    put_totals(run_a, [-3e38, 3e38])
    _ = try_publish(tolerant)
    make_folder("store/views/9223372036854775807")
    put_hours(run_b, 1, 1)
    expect try_publish(tolerant) == CommandResult { exit_code: 1, stderr: no_higher }
    expect is_current(1)

    remove_all("store/views/9223372036854775807")
    stdout = "published {view_text(2, [(7, 7, run_b)])}"
    expect try_publish(tolerant) == CommandResult { stdout }
  })
}

test "the highest number is used, and is reported whichever of its traces is left" {
  with_tool(() => {
    put_hours(run_a, 1, 1)
    publish()
    make_folder("store/views/9223372036854775806")
    publish()
    expect is_current(Int.max_value())

    traces = ["views", "current", "published.json"]
    kept = each(traces)
    for name in traces {
      if name != kept { remove_all("store/{name}") }
    }

    put_hours(run_a, 2, 2)
    expect try_publish() == CommandResult { exit_code: 1, stderr: no_higher }

    remove_all("store/{kept}")
    publish()
    expect is_current(1) and series("rain") == [1.0, 1.0]
  })
}
