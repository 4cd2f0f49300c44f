// These tests run the real main on what's left after a crash or a loss of files.
import server/scenarios { CommandResult, main_host, write_file }
import ./main
import ./scenes { deliver, names_in, publish, read_view, remove_all, try_publish }

with scenarios

// Run 1 has replaced two hours of run 0, which are still stored.
fn with_joined_runs(scene: fn()) {
  scenarios.run(main.main, autostart: false, () => {
    deliver(0, [1, 2, 3, 4])
    publish()
    deliver(1, [1, 2])
    publish()
    scene()
  })
}

const joined: [(Int, Int); 3] = [(2, 1), (3, 1), (4, 0)]

test "the join is rebuilt from the stored hours alone" {
  with_joined_runs(() => {
    for run in names_in("in") { remove_all("in/{run}") }
    lost: Path =
      each("store/current", "store/views", "store/views/000002", "store/views/000002/2027010703")
    remove_all(lost)
    publish()
    expect read_view() == joined
  })
}

test "the join is rebuilt from the inbox alone" {
  with_joined_runs(() => {
    remove_all(each("store", "store/runs"))
    publish()
    expect read_view() == joined
  })
}

test "a damaged hour waits for its own run, and doesn't go back to an older one" {
  with_joined_runs(() => {
    remove_all("in/2027010701")
    write_file("store/runs/2027010701/002/rain.npy", "")
    expect try_publish() == CommandResult {
      exit_code: 1,
      stderr: "forecast: runs/2027010701/002 is damaged, and can't be restored: "
        + "waiting for 2027010701/002/rain_total.npy\n",
    }

    expect scenes.values_in("store/current/2027010703/wind.npy") == scenes.wind_of(1, 2)

    deliver(1, [2])
    expect try_publish() == CommandResult { stdout: "restored runs/2027010701/002\n" }
    expect read_view() == joined
  })
}

test "an hour behind a lost one is kept, but not shown until the gap is filled" {
  with_joined_runs(() => {
    // This is the store as it was just before run 1 was published.
    remove_all("store/current")
    remove_all("store/views/000002")

    remove_all("in/2027010701")
    remove_all("store/runs/2027010701/001")
    publish()
    expect read_view() == [(1, 0), (2, 0), (3, 0), (4, 0)]

    deliver(1, [1])
    publish()
    expect read_view() == joined
  })
}

fn check_every_view() {
  for name in names_in("store/views") {
    // Each of these views ends at the same time, so a part of one would show.
    if not name.starts_with(".") {
      view = read_view("store/views/{name}")
      expect view.size == 5 - view[0].0
    }
  }
}

test "whatever fails, readers have a whole view, and a restart finishes the work" {
  set_time_limit(300s)
  with_joined_runs(() => {
    advanced = [(3, 2), (4, 0)]
    deliver(2, [1])
    outcome = simulate(() => try_publish("--keep 1"))
    seen = read_view()
    expect seen == advanced or (seen == joined and outcome.exit_code != 0)
    check_every_view()

    // Once readers have seen the new run, the store alone has to keep them on it.
    if seen == advanced { remove_all("in/2027010702") }
    publish("--keep 1")
    main_host().power_loss()
    expect read_view() == advanced and names_in("store/views") == ["000003"]

    // The power cut may undo a removal that a kill left unsynced, which the next pass repeats.
    publish("--keep 1")
    expect names_in("store/runs/2027010700") == ["004"]
  })
}
