// These tests run the real main on the largest amounts and numbers.
import server/scenarios { CommandResult }
import ./main
import ./points { put_totals, run_a, series, view_text }
import ./scenes { try_publish }

with scenarios

fn with_tool(scene: fn()) { scenarios.run(main.main, autostart: false, scene) }

const tolerant = "--rain-tolerance 3.3e38"

test "an hour whose rain isn't finite is refused" {
  with_tool(() => {
    put_totals(run_a, [-3e38, 3e38])
    expect try_publish(tolerant) == CommandResult {
      exit_code: 1,
      stdout: "published {view_text(1, [(1, 1, run_a)])}",
      stderr: "forecast: 2025010700/002/rain_total.npy gives rain that's too large for float32\n",
    }

    expect series("rain") == [0.0]
  })
}
