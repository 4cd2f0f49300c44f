// These tests run the real main beside a model that's rerun for the same start.
import server/scenarios { CommandResult, write_file }
import ./main
import ./points { is_current, put_hour, put_totals, run_a, run_b, series, status }
import ./samples { npy }
import ./scenes { publish, remove_all, try_publish }

with scenarios

fn with_two_hours(scene: fn()) {
  scenarios.run(main.main, autostart: false, () => {
    put_totals(run_a, [1.0, 2.0])
    publish()
    scene()
  })
}

const is_rerun = "differs from its stored copy, so it may be from a rerun\n"

fn expect_third_hour_refused() {
  expect try_publish()
    == CommandResult { exit_code: 1, stderr: "forecast: 2025010700/002/rain_total.npy {is_rerun}" }
  expect is_current(1) and series("rain") == [1.0, 1.0]
  expect scenes.names_in("store/runs/2025010700") == ["001", "002"]
}

test "a run stops at a rerun, and resumes once the totals agree" {
  with_two_hours(() => {
    put_totals(run_a, [5.0, 10.0, 15.0])
    for _ in 0..2 { expect_third_hour_refused() }

    put_totals(run_a, [1.0, 2.0, 3.5])
    publish()
    expect is_current(2) and series("rain") == [1.0, 1.0, 1.5]
  })
}

test "a newer run replaces one that has stopped at a rerun" {
  with_two_hours(() => {
    put_totals(run_a, [5.0, 10.0, 15.0])
    expect_third_hour_refused()

    put_totals(run_b, [4.0])
    publish()
    expect status().stdout == "view 2\n  2025010707 to 2025010707 from run 2025010706\n"
    expect series("rain") == [4.0]
  })
}

test "a total that's the same, or has gone from the inbox, is no obstacle" {
  with_two_hours(() => {
    if each(true, false) { put_hour(run_a, 2, 2.0, wind: 9.0) } else { remove_all("in/2025010700") }
    put_hour(run_a, 3, 3.5)
    publish()
    expect series("rain") == [1.0, 1.0, 1.5] and series("wind") == [1.0, 1.0, 1.0]
  })
}

test "a stored total that has been overwritten stops its run until it's deleted" {
  with_two_hours(() => {
    write_file("store/runs/2025010700/002/rain_total.npy", npy([0.0]))
    put_hour(run_a, 3, 3.0)
    expect_third_hour_refused()

    remove_all("store/runs/2025010700/002/rain_total.npy")
    publish()
    expect series("rain") == [1.0, 1.0, 1.0]
  })
}
