// These tests run the real main's status command.
import server/scenarios { CommandResult, check_concurrent }
import ./scenes { deliver, publish, remove_all, status, with_tool }

with scenarios

test "status describes the current view, and any damage to it" {
  with_tool(() => {
    deliver(0, [2])
    publish()
    expect status()
      == CommandResult { exit_code: 1, stderr: "forecast: nothing has been published yet\n" }

    deliver(0, [1])
    publish()
    stdout = "view 1\n  2027010701 to 2027010702 from run 2027010700\n"
    expect status() == CommandResult { stdout }

    remove_all("store/runs/2027010700/002/wind.npy")
    expect status() == CommandResult {
      exit_code: 1,
      stdout,
      stderr: "forecast: runs/2027010700/002 is damaged\n",
    }
  })
}

test "status reports the links that a view has lost" {
  with_tool(() => {
    deliver(0, [1, 2, 3])
    publish()
    has_record = each(true, false)
    if not has_record { remove_all("store/published.json") }
    remove_all("store/views/000001/2027010702")
    expect status() == CommandResult {
      exit_code: 1,
      stdout: """
        view 1
          2027010701 to 2027010701 from run 2027010700
          2027010703 to 2027010703 from run 2027010700

        """,
      stderr: "forecast: view 1 has lost its hour for 2027010702\n",
    }

    remove_all("store/views/000001/2027010701")
    expect status().stderr == """
      forecast: view 1 has lost its hour for 2027010701
      forecast: view 1 has lost its hour for 2027010702

      """

    remove_all("store/views/000001/2027010703")
    if each(false, true) { remove_all("store/views") }
    var stderr = "forecast: view 1 has no hours\n"
    if has_record {
      for time in 1..=3 {
        stderr += "forecast: view 1 has lost its hour for 202701070{time}\n"
      }
    }

    expect status() == CommandResult { exit_code: 1, stdout: "view 1\n", stderr }
  })
}

test "status doesn't mistake a publisher's pruning for damage" {
  with_tool(() => {
    deliver(0, [1, 2, 3])
    publish()
    deliver(1, [1])
    check_concurrent("status --store store", "publish {scenes.options} --keep 1")
  })
}
