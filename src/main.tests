// These tests run the real main on a simulated machine.
import server/scenarios { CommandResult, check_concurrent, run_command, write_file }
import ./samples { npy }
import ./scenes { deliver, names_in, publish, read_view, remove_all, try_publish, with_tool }

with scenarios

test "readers move onto a new run as far as it's unbroken" {
  with_tool(() => {
    deliver(0, [1, 2, 3, 4, 5, 6])
    deliver(2, [3])
    publish()
    expect read_view() == [(1, 0), (2, 0), (3, 0), (4, 0), (5, 0), (6, 0)]

    deliver(2, [1])
    expect try_publish() == CommandResult {
      stdout: """
        waiting for 2027010702/002/rain_total.npy
        published view 2
          2027010703 to 2027010703 from run 2027010702
          2027010704 to 2027010706 from run 2027010700

        """,
    }

    expect read_view() == [(3, 2), (4, 0), (5, 0), (6, 0)]

    deliver(2, [2])
    publish()
    expect read_view() == [(3, 2), (4, 2), (5, 2), (6, 0)]
    expect try_publish() == CommandResult {}
  })
}

test "a bad hour stops only its own run, and only until it's delivered again" {
  with_tool(() => {
    deliver(0, [1, 2, 3, 4])
    deliver(1, [1, 2, 3])
    var fallen = scenes.total_of(1, 2)
    fallen[each(0..3)] = 1.0
    write_file("in/2027010701/002/rain_total.npy", npy(fallen))
    outcome = try_publish()
    expect outcome.exit_code == 1
    expect outcome.stderr
      == "forecast: 2027010701/002/rain_total.npy falls by more than the rain tolerance\n"
    expect read_view() == [(2, 1), (3, 0), (4, 0)]

    deliver(1, [2])
    publish()
    expect read_view() == [(2, 1), (3, 1), (4, 1)]
  })
}

test "an hour waits for every listed field, and each keeps its own values" {
  with_tool(() => {
    deliver(0, [1])
    expect try_publish("-f cloud")
      == CommandResult { stdout: "waiting for 2027010700/001/cloud.npy\n" }

    write_file("in/2027010700/001/cloud.npy", npy([0.5, 0.25, 1.0]))
    publish("-f cloud")
    expect read_view() == [(1, 0)]
    expect scenes.values_in("store/current/2027010701/cloud.npy") == [0.5, 0.25, 1.0]
  })
}

test "an older run's late hours lengthen the tail, and replace nothing" {
  with_tool(() => {
    deliver(1, [1])
    deliver(0, [1, 2])
    publish()
    expect names_in("store/runs") == ["2027010701"]

    deliver(0, [3])
    publish()
    expect read_view() == [(2, 1), (3, 0)]
  })
}

test "a published hour no longer depends on the inbox" {
  with_tool(() => {
    deliver(0, [1, 2])
    publish()
    remove_all("in/2027010700/001")
    write_file("in/2027010700/002/rain_total.npy", npy([0.5, 0.5, 0.5]))
    publish()
    expect read_view() == [(1, 0), (2, 0)]

    remove_all("in/2027010700/002")
    deliver(0, [3])
    publish()
    expect read_view() == [(1, 0), (2, 0), (3, 0)]
  })
}

test "a run that's dated in the future doesn't shut out the real ones" {
  with_tool(() => {
    deliver(0, [1])
    for field in ["wind", "rain_total"] { write_file("in/2072010700/001/{field}.npy", npy([1.0])) }
    expect try_publish().stderr
      == "forecast: run 2072010700 is held back, since it starts in the future\n"
    expect read_view() == [(1, 0)]
  })
}

// The simulated clock starts just after 09:00 on 1 March 2027.
test "a run is held back until the very hour that it starts" {
  with_tool(() => {
    for field in ["wind", "rain_total"] { write_file("in/2027030110/001/{field}.npy", npy([1.0])) }
    scenarios.move_clock(55m)
    expect try_publish().exit_code == 1 and names_in("store/current").is_empty()

    scenarios.move_clock(5m)
    publish()
    expect names_in("store/current") == ["2027030111"]
  })
}

test "two publishers at once act as if one ran after the other" {
  with_tool(() => {
    deliver(0, [1])
    command = "publish {scenes.options}"
    check_concurrent(command, command, busy: ["another publisher"])
  })
}

test "a wrong command line is explained" {
  with_tool(() => {
    expect try_publish()
      == CommandResult { exit_code: 1, stderr: "forecast: in: no such file or folder\n" }
    expect run_command("publish --inbox a/runs --store a -f wind") == CommandResult {
      exit_code: 1,
      stderr: "forecast: the inbox and the store can't be inside one another\n",
    }

    expect run_command("publish --inbox in --store store").exit_code == 2
    for wrong in ["-f rain", "--rain-tolerance -1"] { expect try_publish(wrong).exit_code == 2 }
  })
}

const not_a_store = "forecast: \"store\" isn't a store, and has runs that would be pruned\n"

test "a folder that has somebody else's runs isn't taken for a store" {
  with_tool(() => {
    deliver(0, [1])
    write_file("store/runs/2026010100/001/wind.grib", "the only copy")
    outcome = try_publish()
    expect scenarios.read_file("store/runs/2026010100/001/wind.grib") == "the only copy"
    expect outcome == CommandResult { exit_code: 1, stderr: not_a_store }
  })
}

test "no hour that was there before the publisher is changed, however often it's run" {
  with_tool(() => {
    deliver(1, [1])
    hour = scenes.folder_of(each(0..3), each(1, 2))
    file = "store/runs/{hour}/{each("wind.npy", "manifest.json", "logs/today")}"
    write_file(file, "theirs")
    if each(false, true) { write_file("store/current/notes", "theirs") }
    before = names_in("store")
    for _ in 0..2 { expect try_publish().exit_code == 1 }
    expect scenarios.read_file(file) == "theirs" and names_in("store") == before
  })
}
