// These tests run the real main on what's left after a crash or a loss of files.
import server/scenarios { CommandResult, main_host, write_file }
import ./samples { npy }
import ./scenes {
  deliver, deny, names_in, publish, read_view, remove_all, status, try_publish, with_tool,
}

with scenarios

// Run 1 has replaced two hours of run 0, which are still stored.
fn with_joined_runs(scene: fn()) {
  with_tool(() => {
    deliver(0, [1, 2, 3, 4])
    publish()
    deliver(1, [1, 2])
    publish()
    scene()
  })
}

const joined: [(Int, Int); 3] = [(2, 1), (3, 1), (4, 0)]

fn maybe_lose_record() {
  if each(false, true) { remove_all("store/published.json") }
}

test "the join is rebuilt from the stored hours alone" {
  with_joined_runs(() => {
    maybe_lose_record()
    for run in names_in("in") { remove_all("in/{run}") }
    lost: Path =
      each("store/current", "store/views", "store/views/000002", "store/views/000002/2027010703")
    remove_all(lost)
    publish()
    expect read_view() == joined
  })
}

test "the join is rebuilt from the inbox alone" {
  with_joined_runs(() => {
    remove_all(each("store", "store/runs"))
    publish()
    expect read_view() == joined
  })
}

test "a damaged hour waits for its own run, and doesn't go back to an older one" {
  with_joined_runs(() => {
    remove_all("in/2027010701")
    write_file("store/runs/2027010701/002/rain.npy", "")
    expect try_publish() == CommandResult {
      exit_code: 1,
      stderr: "forecast: runs/2027010701/002 is damaged, and can't be restored: "
        + "waiting for 2027010701/002/rain_total.npy\n",
    }

    expect scenes.values_in("store/current/2027010703/wind.npy") == scenes.wind_of(1, 2)

    deliver(1, [2])
    expect try_publish() == CommandResult { stdout: "restored runs/2027010701/002\n" }
    expect read_view() == joined
  })
}

test "a view gets back whichever links it has lost" {
  with_joined_runs(() => {
    maybe_lose_record()
    for run in names_in("in") { remove_all("in/{run}") }
    for name in names_in("store/current") {
      if each(false, true) { remove_all("store/views/000002/{name}") }
    }

    publish()
    expect read_view() == joined
  })
}

test "an hour that has gone from both the view and the store comes back from its own run" {
  with_joined_runs(() => {
    maybe_lose_record()
    deliver(1, [3])
    publish()
    lead = each(1..=3)
    remove_all("store/views/000003/{scenes.name_of(1 + lead)}")
    remove_all("store/runs/2027010701/{lead.zero_pad(3)}")
    publish()
    expect read_view() == [(2, 1), (3, 1), (4, 1)]
  })
}

test "if the inbox has lost it too, that's reported until it's delivered again" {
  with_joined_runs(() => {
    maybe_lose_record()
    remove_all("store/views/000002/2027010702")
    remove_all("store/runs/2027010701/001")
    remove_all("in/2027010701/001")
    for _ in 0..2 {
      expect try_publish().stderr
        == "forecast: runs/2027010701/001 is damaged, and can't be restored: "
          + "waiting for 2027010701/001/rain_total.npy\n"
    }

    deliver(1, [1])
    publish()
    expect read_view() == joined
  })
}

test "an hour behind a lost one is kept, but not shown until the gap is filled" {
  with_joined_runs(() => {
    // This is the store as it was just before run 1 was published.
    remove_all("store/published.json")
    remove_all("store/current")
    remove_all("store/views/000002")

    remove_all("in/2027010701")
    remove_all("store/runs/2027010701/001")
    publish()
    expect read_view() == [(1, 0), (2, 0), (3, 0), (4, 0)]

    deliver(1, [1])
    publish()
    expect read_view() == joined
  })
}

test "a lost field is restored whatever has become of the totals in the inbox" {
  with_joined_runs(() => {
    publish("--keep 1")
    remove_all("store/runs/2027010700/004/wind.npy")
    remove_all("in/2027010700/004/rain_total.npy")
    write_file("in/2027010700/003/rain_total.npy", npy([F32.nan()]))
    publish()
    expect read_view() == joined
  })
}

test "a stored hour that can't be read doesn't stop a newer run" {
  with_joined_runs(() => {
    deny(["store/runs/2027010700/001/manifest.json"])
    deliver(2, [1])
    expect try_publish().exit_code == 1
    expect read_view() == [(3, 2), (4, 0)]
  })
}

test "whichever hour can't be read, it's reported and kept, and a newer run replaces it" {
  with_joined_runs(() => {
    (run, lead) = each((0, 1), (0, 2), (0, 3), (0, 4), (1, 1), (1, 2))
    hour = "runs/{scenes.folder_of(run, lead)}"
    deny(["store/{hour}/manifest.json"])
    deliver(2, [1, 2])
    expect try_publish("--keep 1").stderr == "forecast: {hour} can't be read: access is denied\n"
    expect read_view() == [(3, 2), (4, 2)] and names_in("store/views") == ["000003"]

    deny([])
    expect scenarios.read_file_bytes("store/{hour}/wind.npy") == npy(scenes.wind_of(run, lead))
  })
}

test "a file in the place of a stored run or hour doesn't stop a newer run" {
  with_joined_runs(() => {
    place: Path = each("store/runs/2027010701", "store/runs/2027010701/001")
    remove_all(place)
    write_file("{place}", "")
    deliver(2, [1, 2])
    expect try_publish("--keep 1").exit_code == 1
    expect read_view() == [(3, 2), (4, 2)] and names_in("store/runs/2027010700") == ["004"]
  })
}

test "an older run doesn't fill in for an hour that can't be read" {
  with_joined_runs(() => {
    remove_all(each("store/views", "store/views/000002"))
    deny(["store/runs/{scenes.folder_of(1, each(1, 2))}/manifest.json"])
    if each(true, false) {
      expect try_publish().exit_code == 1 and read_view() == joined
    } else {
      remove_all("store/published.json")
      expect try_publish().exit_code == 1 and read_view().is_empty()
    }

    deny([])
    publish()
    expect read_view() == joined
  })
}

const unreadable_record = "forecast: \"store/published.json\": access is denied\n"

test "a record that can't be read stops the pass if links have been lost" {
  with_joined_runs(() => {
    remove_all(each("store/views", "store/views/000002", "store/views/000002/2027010702"))
    deny(["store/published.json"])
    expect try_publish() == CommandResult { exit_code: 1, stderr: unreadable_record }

    deny([])
    publish()
    expect read_view() == joined
  })
}

test "a record that can't be read is reported and replaced if no link has been lost" {
  with_joined_runs(() => {
    scenes.set_mode("store/published.json", 0)
    expect status().stderr == unreadable_record
    deliver(2, [1])
    expect try_publish().stderr == unreadable_record
    expect read_view() == [(3, 2), (4, 0)] and status().exit_code == 0
  })
}

test "whatever fails in a store's first pass, a restart finishes the work" {
  set_time_limit(300s)
  with_tool(() => {
    deliver(0, [1])
    _ = simulate(() => try_publish())
    publish()
    expect read_view() == [(1, 0)]
  })
}

fn check_every_view() {
  for name in names_in("store/views") {
    // Each of these views ends at the same time, so a part of one would show.
    if not name.starts_with(".") {
      view = read_view("store/views/{name}")
      expect view.size == 5 - view[0].0
    }
  }
}

test "whatever fails, readers have a whole view, and a restart finishes the work" {
  set_time_limit(300s)
  with_joined_runs(() => {
    advanced = [(3, 2), (4, 0)]
    deliver(2, [1])
    outcome = simulate(() => try_publish("--keep 1"))
    seen = read_view()
    expect seen == advanced or (seen == joined and outcome.exit_code != 0)
    check_every_view()

    // Once readers have seen the new run, the store alone has to keep them on it.
    if seen == advanced { remove_all("in/2027010702") }
    publish("--keep 1")
    main_host().power_loss()
    expect read_view() == advanced and names_in("store/views") == ["000003"]

    // The power cut may undo a removal that a kill left unsynced, which the next pass repeats.
    publish("--keep 1")
    expect names_in("store/runs/2027010700") == ["004"]
  })
}

// A power cut would end the reader too, so the next test covers that for the views that are kept.
test "a reader's view stays whole through a crash and a restart" {
  set_time_limit(300s)
  with_joined_runs(() => {
    hold = scenes.hold_current()
    deliver(2, [1, 2])
    _ = simulate(except: [:power_loss], () => try_publish("--keep 1"))
    expect read_view("store/views/000002") == joined

    publish("--keep 1")
    expect read_view("store/views/000002") == joined and read_view() == [(3, 2), (4, 2)]

    // A full disk may have had the two hours published one at a time, so the number can differ.
    _ = take hold
    publish("--keep 1")
    expect names_in("store/views").map(name => read_view("store/views/{name}")) == [read_view()]
  })
}

test "whatever fails, the latest views are retained whole" {
  set_time_limit(300s)
  with_joined_runs(() => {
    deliver(2, [1])
    _ = simulate(() => try_publish("--keep 2"))
    expect read_view("store/views/000002") == joined

    publish("--keep 2")
    expect names_in("store/views") == ["000002", "000003"]
    expect read_view("store/views/000002") == joined
  })
}
