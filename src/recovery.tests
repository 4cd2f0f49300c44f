// These tests run the real main on what's left after a crash or a loss of files.
import server/scenarios { CommandResult, main_host, write_file }
import ./points { series }
import ./samples { npy }
import ./scenes {
  deliver, deny, names_in, publish, read_view, remove_all, status, try_publish, with_tool,
}

with scenarios

// Run 1 has replaced two hours of run 0, which are still stored.
fn with_joined_runs(scene: fn()) {
  with_tool(() => {
    deliver(0, [1, 2, 3, 4])
    publish()
    deliver(1, [1, 2])
    publish()
    scene()
  })
}

const joined: [(Int, Int); 3] = [(2, 1), (3, 1), (4, 0)]

fn maybe_lose_record() {
  if each(false, true) { remove_all("store/published.json") }
}

test "the join is rebuilt from the stored hours alone" {
  with_joined_runs(() => {
    maybe_lose_record()
    for run in names_in("in") { remove_all("in/{run}") }
    lost: Path =
      each("store/current", "store/views", "store/views/000002", "store/views/000002/2027010703")
    remove_all(lost)
    publish()
    expect read_view() == joined
  })
}

test "the join is rebuilt from the inbox alone" {
  with_joined_runs(() => {
    remove_all(each("store", "store/runs"))
    publish()
    expect read_view() == joined
  })
}

test "a damaged hour waits for its own run, and doesn't go back to an older one" {
  with_joined_runs(() => {
    remove_all("in/2027010701")
    write_file("store/runs/2027010701/002/rain.npy", "")
    expect try_publish() == CommandResult {
      exit_code: 1,
      stderr: "forecast: runs/2027010701/002 is damaged, and can't be restored: "
        + "waiting for 2027010701/002/rain_total.npy\n",
    }

    expect scenes.values_in("store/current/2027010703/wind.npy") == scenes.wind_of(1, 2)

    deliver(1, [2])
    expect try_publish() == CommandResult { stdout: "restored runs/2027010701/002\n" }
    expect read_view() == joined
  })
}

test "a view gets back whichever links it has lost" {
  with_joined_runs(() => {
    maybe_lose_record()
    for run in names_in("in") { remove_all("in/{run}") }
    for name in names_in("store/current") {
      if each(false, true) { remove_all("store/views/000002/{name}") }
    }

    publish()
    expect read_view() == joined
  })
}

test "an hour that has gone from both the view and the store comes back from its own run" {
  with_joined_runs(() => {
    maybe_lose_record()
    deliver(1, [3])
    publish()
    lead = each(1..=3)
    remove_all("store/views/000003/{scenes.name_of(1 + lead)}")
    remove_all("store/runs/2027010701/{lead.zero_pad(3)}")
    publish()
    expect read_view() == [(2, 1), (3, 1), (4, 1)]
  })
}

test "if the inbox has lost it too, that's reported until it's delivered again" {
  with_joined_runs(() => {
    maybe_lose_record()
    remove_all("store/views/000002/2027010702")
    remove_all("store/runs/2027010701/001")
    remove_all("in/2027010701/001")
    for _ in 0..2 {
      expect try_publish().stderr
        == "forecast: runs/2027010701/001 is damaged, and can't be restored: "
          + "waiting for 2027010701/001/rain_total.npy\n"
    }

    deliver(1, [1])
    publish()
    expect read_view() == joined
  })
}

test "an hour behind a lost one is kept, but not shown until the gap is filled" {
  with_joined_runs(() => {
    // This is the store as it was just before run 1 was published.
    remove_all("store/published.json")
    remove_all("store/current")
    remove_all("store/views/000002")

    remove_all("in/2027010701")
    remove_all("store/runs/2027010701/001")
    publish()
    expect read_view() == [(1, 0), (2, 0), (3, 0), (4, 0)]

    deliver(1, [1])
    publish()
    expect read_view() == joined
  })
}

// Totals of 1, 2 and 3 have been published, and the model has since changed the second to 2.9.
fn with_changed_total(scene: fn()) {
  with_tool(() => {
    for lead in 1..=3 { deliver_point(lead, F32(lead)) }
    publish()
    deliver_point(2, 2.9)
    scene()
  })
}

fn deliver_point(lead: Int, total: F32) {
  write_file("in/{scenes.folder_of(0, lead)}/wind.npy", npy([7.0]))
  write_file("in/{scenes.folder_of(0, lead)}/rain_total.npy", npy([total]))
}

fn expect_steady_rain() {
  expect series("rain_total") == [1.0, 2.0, 3.0] and series("rain") == [1.0, 1.0, 1.0]
  expect series("wind") == [7.0, 7.0, 7.0]
}

const second_hour = "store/runs/2027010700/002"
const has_changed = "rain_total.npy doesn't agree with the totals and rain that are stored\n"

// The store's second total is then the only copy.
fn withdraw_changed_total() { remove_all("in/2027010700/002/rain_total.npy") }

test "restoring an hour leaves its surviving files as they were" {
  with_changed_total(() => {
    withdraw_changed_total()
    match each(0..3) {
      0 => scenarios.remove_file("{second_hour}/wind.npy")
      1 => write_file("{second_hour}/wind.npy", npy([7.0, 7.0]))
      else => scenarios.remove_file("{second_hour}/manifest.json")
    }

    expect try_publish() == CommandResult { stdout: "restored runs/2027010700/002\n" }
    expect_steady_rain()
  })
}

test "a lost field is restored whatever has become of the totals in the inbox" {
  with_joined_runs(() => {
    publish("--keep 1")
    remove_all("store/runs/2027010700/004/wind.npy")
    remove_all("in/2027010700/004/rain_total.npy")
    write_file("in/2027010700/003/rain_total.npy", npy([F32.nan()]))
    publish()
    expect read_view() == joined
  })
}

test "a total that has changed can't restore the total or the rain" {
  with_changed_total(() => {
    lost = each("rain_total", "rain", "rain_total rain", "rain_total rain wind")
    for field in lost.words() { scenarios.remove_file("{second_hour}/{field}.npy") }
    if each(true, false) { scenarios.remove_file("{second_hour}/manifest.json") }
    refusal: Text = if lost == "rain" { "rain_total.npy {points.is_rerun}" } else { has_changed }
    expect try_publish() == CommandResult {
      exit_code: 1,
      stderr: "forecast: runs/2027010700/002 is damaged, and can't be restored: "
        + "2027010700/002/{refusal}",
    }

    deliver_point(2, 2.0)
    publish()
    expect_steady_rain()
  })
}

test "a field of another shape doesn't join those that survive" {
  with_changed_total(() => {
    remove_all("store/runs/2027010700/001/wind.npy")
    for field in ["wind", "rain_total"] {
      write_file("in/2027010700/001/{field}.npy", npy([1.0, 1.0]))
    }

    expect try_publish().stderr.ends_with("001/rain_total.npy {points.is_rerun}")
    write_file("in/2027010700/001/rain_total.npy", npy([1.0]))
    expect try_publish().stderr.ends_with("001/wind.npy has another shape than rain_total\n")
    expect series("rain_total") == [1.0, 2.0, 3.0]
  })
}

test "a changed total is noticed while the next hour is damaged too" {
  with_changed_total(() => {
    remove_all("store/runs/2027010700/002")
    remove_all("store/runs/2027010700/003/rain_total.npy")
    expect try_publish().stderr.contains("2027010700/002/{has_changed}")

    deliver_point(2, 2.0)
    publish()
    expect_steady_rain()
  })
}

test "a total isn't restored if the next hour's would fall from it" {
  with_changed_total(() => {
    remove_all("store/runs/2027010700/002")
    remove_all("store/runs/2027010700/003/rain.npy")
    deliver_point(2, 3.5)
    expect try_publish().stderr.contains("2027010700/002/{has_changed}")

    deliver_point(2, 2.0)
    publish()
    expect_steady_rain()
  })
}

test "a file that's cut doesn't count as surviving, even when the manifest has gone" {
  with_changed_total(() => {
    withdraw_changed_total()
    scenarios.remove_file("{second_hour}/manifest.json")
    write_file("{second_hour}/wind.npy", npy([7.0])[..130])
    publish()
    expect_steady_rain()
  })
}

test "once a gap is closed, the run carries on past its stranded hours in the same pass" {
  with_changed_total(() => {
    for lost in ["current", "views", "published.json"] { remove_all("store/{lost}") }
    remove_all("store/runs/2027010700/001")
    remove_all("in/2027010700/003")
    deliver_point(4, 4.0)
    publish()
    expect series("rain") == [1.0, 1.0, 1.0, 1.0]
  })
}

test "a damaged hour keeps its surviving files even if the views have gone" {
  with_changed_total(() => {
    withdraw_changed_total()
    for lost in ["current", "views", "published.json"] { remove_all("store/{lost}") }
    scenarios.remove_file("{second_hour}/wind.npy")
    publish()
    expect_steady_rain()
  })
}

test "what a crash left of an unpublished hour isn't mixed with a later delivery" {
  with_changed_total(() => {
    write_file("store/runs/2027010700/004/rain_total.npy", npy([3.5]))
    write_file("store/runs/2027010700/004/rain.npy", npy([0.5]))
    deliver_point(4, 4.0)
    publish()
    expect series("rain_total") == [1.0, 2.0, 3.0, 4.0] and series("rain") == [1.0, 1.0, 1.0, 1.0]
  })
}

test "a new hour's rain isn't derived from a total that has changed" {
  with_changed_total(() => {
    remove_all("store/runs/2027010700/003/rain_total.npy")
    deliver_point(2, 2.0)
    deliver_point(3, 3.9)
    deliver_point(4, 4.0)
    expect try_publish().exit_code == 1
    expect series("rain") == [1.0, 1.0, 1.0]

    deliver_point(3, 3.0)
    publish()
    expect series("rain") == [1.0, 1.0, 1.0, 1.0]
  })
}

test "a total that has changed doesn't close the gap before a stranded hour" {
  with_changed_total(() => {
    for lost in ["current", "views", "published.json"] { remove_all("store/{lost}") }
    remove_all("store/runs/2027010700/002")
    remove_all("in/2027010700/003")
    expect try_publish().stderr == "forecast: 2027010700/002/{has_changed}"
    expect series("rain") == [1.0]

    deliver_point(2, 2.0)
    publish()
    expect_steady_rain()
  })
}

test "whatever fails while an hour is restored, its surviving files stay" {
  set_time_limit(300s)
  with_changed_total(() => {
    withdraw_changed_total()
    remove_all("store/runs/2027010700/002/wind.npy")
    _ = simulate(() => try_publish())
    expect series("rain_total") == [1.0, 2.0, 3.0] and series("rain") == [1.0, 1.0, 1.0]
    publish()
    main_host().power_loss()
    expect_steady_rain()
  })
}

const first_hour = "store/runs/2027010700/001"

// One hour has been published with cloud as well as wind.
fn with_cloud(scene: fn()) {
  with_tool(() => {
    deliver(0, [1])
    write_file("in/2027010700/001/cloud.npy", npy([0.5, 0.25, 1.0]))
    publish("-f cloud")
    scene()
  })
}

fn expect_every_field() {
  expect read_view() == [(1, 0)]
  expect scenarios.read_file_bytes("{first_hour}/cloud.npy") == npy([0.5, 0.25, 1.0])
}

test "a field that's no longer listed is restored to the hours that had it" {
  with_cloud(() => {
    write_file("{first_hour}/cloud.npy", "")
    publish()
    expect_every_field()
  })
}

test "a newly listed field isn't needed to restore an earlier hour" {
  with_cloud(() => {
    scenarios.remove_file("{first_hour}/wind.npy")
    publish("-f cloud -f snow")
    expect_every_field()
  })
}

test "whichever field is lost, and whichever are listed now, the hour comes back as it was" {
  with_cloud(() => {
    names = names_in("store/runs/2027010700/001")
    if each(true, false) {
      write_file("in/2027010700/001/snow.npy", npy([0.0, 0.0, 0.0]))
    }

    write_file("{first_hour}/{each("wind", "cloud", "rain", "rain_total")}.npy", npy([9.0]))
    publish(each("", "-f cloud", "-f snow", "-f cloud -f snow"))
    expect_every_field()
    expect scenarios.holds(scenarios.read_file("{first_hour}/manifest.json"), "cloud.npy")
    expect names_in("store/runs/2027010700/001") == names
  })
}

test "whatever fails while an hour is restored, it isn't forgotten which fields it had" {
  set_time_limit(300s)
  with_cloud(() => {
    write_file("{first_hour}/cloud.npy", npy([9.0]))
    _ = simulate(() => try_publish())
    publish()
    expect_every_field()
  })
}

test "a stored hour that can't be read doesn't stop a newer run" {
  with_joined_runs(() => {
    deny(["{first_hour}/manifest.json"])
    deliver(2, [1])
    expect try_publish().exit_code == 1
    expect read_view() == [(3, 2), (4, 0)]
  })
}

test "whichever hour can't be read, it's reported and kept, and a newer run replaces it" {
  with_joined_runs(() => {
    (run, lead) = each((0, 1), (0, 2), (0, 3), (0, 4), (1, 1), (1, 2))
    hour = "runs/{scenes.folder_of(run, lead)}"
    deny(["store/{hour}/manifest.json"])
    deliver(2, [1, 2])
    expect try_publish("--keep 1").stderr == "forecast: {hour} can't be read: access is denied\n"
    expect read_view() == [(3, 2), (4, 2)] and names_in("store/views") == ["000003"]

    deny([])
    expect scenarios.read_file_bytes("store/{hour}/wind.npy") == npy(scenes.wind_of(run, lead))
  })
}

test "a file in the place of a stored run or hour doesn't stop a newer run" {
  with_joined_runs(() => {
    place: Path = each("store/runs/2027010701", "store/runs/2027010701/001")
    remove_all(place)
    write_file("{place}", "")
    deliver(2, [1, 2])
    expect try_publish("--keep 1").exit_code == 1
    expect read_view() == [(3, 2), (4, 2)] and names_in("store/runs/2027010700") == ["004"]
  })
}

test "an older run doesn't fill in for an hour that can't be read" {
  with_joined_runs(() => {
    remove_all(each("store/views", "store/views/000002"))
    deny(["store/runs/{scenes.folder_of(1, each(1, 2))}/manifest.json"])
    if each(true, false) {
      expect try_publish().exit_code == 1 and read_view() == joined
    } else {
      remove_all("store/published.json")
      expect try_publish().exit_code == 1 and read_view().is_empty()
    }

    deny([])
    publish()
    expect read_view() == joined
  })
}

const unreadable_record = "forecast: \"store/published.json\": access is denied\n"

test "a record that can't be read stops the pass if links have been lost" {
  with_joined_runs(() => {
    remove_all(each("store/views", "store/views/000002", "store/views/000002/2027010702"))
    deny(["store/published.json"])
    expect try_publish() == CommandResult { exit_code: 1, stderr: unreadable_record }

    deny([])
    publish()
    expect read_view() == joined
  })
}

test "a record that can't be read is reported and replaced if no link has been lost" {
  with_joined_runs(() => {
    scenes.set_mode("store/published.json", 0)
    expect status().stderr == unreadable_record
    deliver(2, [1])
    expect try_publish().stderr == unreadable_record
    expect read_view() == [(3, 2), (4, 0)] and status().exit_code == 0
  })
}

test "whatever fails in a store's first pass, a restart finishes the work" {
  set_time_limit(300s)
  with_tool(() => {
    deliver(0, [1])
    _ = simulate(() => try_publish())
    publish()
    expect read_view() == [(1, 0)]
  })
}

fn check_every_view() {
  for name in names_in("store/views") {
    // Each of these views ends at the same time, so a part of one would show.
    if not name.starts_with(".") {
      view = read_view("store/views/{name}")
      expect view.size == 5 - view[0].0
    }
  }
}

test "whatever fails, readers have a whole view, and a restart finishes the work" {
  set_time_limit(300s)
  with_joined_runs(() => {
    advanced = [(3, 2), (4, 0)]
    deliver(2, [1])
    outcome = simulate(() => try_publish("--keep 1"))
    seen = read_view()
    expect seen == advanced or (seen == joined and outcome.exit_code != 0)
    check_every_view()

    // Once readers have seen the new run, the store alone has to keep them on it.
    if seen == advanced { remove_all("in/2027010702") }
    publish("--keep 1")
    main_host().power_loss()
    expect read_view() == advanced and names_in("store/views") == ["000003"]

    // The power cut may undo a removal that a kill left unsynced, which the next pass repeats.
    publish("--keep 1")
    expect names_in("store/runs/2027010700") == ["004"]
  })
}

// A power cut would end the reader too, so the next test covers that for the views that are kept.
test "a reader's view stays whole through a crash and a restart" {
  set_time_limit(300s)
  with_joined_runs(() => {
    hold = scenes.hold_current()
    deliver(2, [1, 2])
    _ = simulate(except: [:power_loss], () => try_publish("--keep 1"))
    expect read_view("store/views/000002") == joined

    publish("--keep 1")
    expect read_view("store/views/000002") == joined and read_view() == [(3, 2), (4, 2)]

    // A full disk may have had the two hours published one at a time, so the number can differ.
    _ = take hold
    publish("--keep 1")
    expect names_in("store/views").map(name => read_view("store/views/{name}")) == [read_view()]
  })
}

test "whatever fails, the latest views are retained whole" {
  set_time_limit(300s)
  with_joined_runs(() => {
    deliver(2, [1])
    _ = simulate(() => try_publish("--keep 2"))
    expect read_view("store/views/000002") == joined

    publish("--keep 2")
    expect names_in("store/views") == ["000002", "000003"]
    expect read_view("store/views/000002") == joined
  })
}
