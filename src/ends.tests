// These tests run the real main on a store whose damaged hours have left the view.
import server/scenarios { CommandResult, write_file }
import ./main
import ./points { put_hours, run_a, run_b, series, status, view_text }
import ./scenes { names_in, publish, remove_all, try_publish }

with scenarios

const clearing = "--clear --past 6 --keep 1"

// Every hour has been cleared. The store has run A's first six, which are shown, and its twelfth.
fn with_overtaken_end(scene: fn()) {
  scenarios.run(main.main, autostart: false, () => {
    put_hours(run_a, 1, 12)
    publish(clearing)
    put_hours(run_b, 1, 6)
    publish(clearing)
    scene()
  })
}

fn lose(lead: Int, file: Str) {
  remove_all("store/runs/2025010700/{lead.zero_pad(3)}/{file}")
}

fn files_at(lead: Int) -> List<Text> { names_in("store/runs/2025010700/{lead.zero_pad(3)}") }

fn rain_between(from: Int, to: Int) -> List<F32> {
  period = "--from {points.at(from)} --to {points.at(to)}"
  expect scenarios.run_command("rain --store store {period} --out sum.npy").exit_code == 0
  scenes.values_in("sum.npy")
}

fn expect_tail() {
  stdout = view_text(3, [(1, 6, run_a), (7, 12, run_b), (13, 13, run_a)])
  expect status() == CommandResult { stdout } and rain_between(0, 13) == [67.0]
}

test "a run's furthest hour is restored, and the run carries on from it" {
  with_overtaken_end(() => {
    lose(12, "wind.npy")
    put_hours(run_a, 11, 13)
    publish(clearing)
    expect_tail()
  })
}

const not_restored = "forecast: runs/2025010700/012 is damaged, and can't be restored: "

test "a furthest hour that holds up a later one is a problem, until it's delivered again" {
  with_overtaken_end(() => {
    lose(12, "rain_total.npy")
    put_hours(run_a, 13, 13)
    expect try_publish(clearing) == CommandResult {
      exit_code: 1,
      stderr: "{not_restored}waiting for 2025010700/011/rain_total.npy\n"
        + "forecast: runs/2025010700/012 has lost the total that the next hour needs\n",
    }

    expect files_at(12) == ["manifest.json", "rain.npy", "wind.npy"]

    put_hours(run_a, 11, 12)
    publish(clearing)
    expect_tail()
  })
}
