// These tests run the real main on a store whose links have been lost or changed.
import server/scenarios { CommandResult }
import ./main
import ./points { is_current, put_totals, run_a, run_b, series, status }
import ./scenes { names_in, publish, remove_all, targets_in, try_publish }

with scenarios

// View 1 has twelve hours of run A, and view 2 has three of run B before A's last three.
fn with_two_views(scene: fn()) {
  scenarios.run(main.main, autostart: false, () => {
    put_totals(run_a, List.filled_by(12, index => F32(index + 1)))
    publish()
    put_totals(run_b, [2.0, 4.0, 6.0])
    publish()
    scene()
  })
}

const both_runs = "  2025010707 to 2025010709 from run 2025010706\n"
  + "  2025010710 to 2025010712 from run 2025010700\n"

test "a lost view is published again, with a link even for the hour that can't be restored" {
  with_two_views(() => {
    shown = targets_in()
    remove_all("in/2025010706")
    remove_all("store/views/000002")
    remove_all("store/runs/2025010706/001")
    if each(false, true) {
      for lost in ["views", "current"] { remove_all("store/{lost}") }
    }

    expect try_publish() == CommandResult {
      exit_code: 1,
      stdout: "published view 3\n{both_runs}",
      stderr: "forecast: runs/2025010706/001 is damaged, and can't be restored: "
        + "waiting for 2025010706/001/rain_total.npy\n",
    }

    expect targets_in() == shown and status().exit_code == 1

    put_totals(run_b, [2.0])
    expect try_publish() == CommandResult { stdout: "restored runs/2025010706/001\n" }
    expect series("rain") == [2.0, 2.0, 2.0, 1.0, 1.0, 1.0]
  })
}

test "status reports a link that has gone from the end of the view" {
  with_two_views(() => {
    remove_all("store/views/000002/2025010712")
    expect status().exit_code == 1
    expect status().stderr == "forecast: view 2 has lost its hour for 2025010712\n"

    publish()
    expect status() == CommandResult { stdout: "view 3\n{both_runs}" }
  })
}
