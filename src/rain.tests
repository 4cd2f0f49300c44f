import server/scenarios { CommandResult, write_file }
import ./points { put_totals, rain_between, run_a, series, tolerant, view_text }
import ./samples { npy, row }
import ./scenes { deliver, publish, read_view, try_publish, with_tool }

fn total_at(lead: Int, values: [F32]) -> Total {
  Total { hour: Hour { run: 0, valid: lead }, grid: row(values) }
}

test "the first hour's rain is its total" {
  expect hourly(total_at(1, [0.0, 1.5]), none, 0.0) == row([0.0, 1.5])
  expect hourly(total_at(1, [-1.0]), none, 0.25) fails :falls
}

test "a later hour's rain is what its total has gained" {
  expect hourly(total_at(2, [2.0, 1.5]), total_at(1, [0.5, 1.5]), 0.0) == row([1.5, 0.0])
}

test "a dip within the tolerance is no rain, and a larger one is refused" {
  expect hourly(total_at(2, [0.75]), total_at(1, [1.0]), 0.25) == row([0.0])
  expect hourly(total_at(2, [0.74]), total_at(1, [1.0]), 0.25) fails :falls
}

test "a run can't change its grid" {
  expect hourly(total_at(2, [1.0, 1.0]), total_at(1, [1.0]), 0.0) fails :other_shape
}

test "a total may dip by the tolerance that was asked for, and no more" with scenarios {
  with_tool(() => {
    deliver(0, [1, 2])
    write_file("in/2027010700/002/rain_total.npy", npy([13.0, 10.5, 12.0]))
    for option in ["", "--rain-tolerance 0.49"] {
      expect try_publish(option).exit_code == 1 and read_view() == [(1, 0)]
    }

    publish("--rain-tolerance 0.5")
    expect scenes.values_in("store/current/2027010702/rain.npy") == [3.0, 0.0, 0.0]
  })
}

test "a total's recovery from a dip counts as rain" with scenarios {
  with_tool(() => {
    put_totals(run_a, [1.0, 0.9375, 1.0])
    publish()
    expect series("rain") == [1.0, 0.0, 0.0625] and rain_between(0, 3) == [1.0625]
  })
}

test "an hour whose rain isn't finite is refused" with scenarios {
  with_tool(() => {
    put_totals(run_a, [-3e38, 3e38])
    expect try_publish(tolerant) == CommandResult {
      exit_code: 1,
      stdout: "published {view_text(1, [(1, 1, run_a)])}",
      stderr: "forecast: 2025010700/002/rain_total.npy gives rain that's too large for float32\n",
    }

    expect series("rain") == [0.0]
  })
}
