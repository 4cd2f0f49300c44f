// These tests run the real main on damaged hours, to see what it takes from the inbox for them.
import server/scenarios { CommandResult, main_host, write_file }
import ./points {
  every_file, lose_stored, publish_overtaken_run, put_field, put_hours, put_totals, rain_between,
  run_a, run_b, series, stored_files_at, view_text,
}
import ./samples { npy }
import ./scenes {
  cleared, deliver, names_in, publish, read_view, remove_all, status, try_clear, try_publish,
  with_tool,
}

with scenarios

// Totals of 1, 2 and 3 have been published, and the model has since changed the second to 2.9.
fn with_changed_total(scene: fn()) {
  with_tool(() => {
    for lead in 1..=3 { deliver_point(lead, F32(lead)) }
    publish()
    deliver_point(2, 2.9)
    scene()
  })
}

fn deliver_point(lead: Int, total: F32) {
  write_file("in/{scenes.folder_of(0, lead)}/wind.npy", npy([7.0]))
  write_file("in/{scenes.folder_of(0, lead)}/rain_total.npy", npy([total]))
}

fn expect_steady_rain() {
  expect series("rain_total") == [1.0, 2.0, 3.0] and series("rain") == [1.0, 1.0, 1.0]
  expect series("wind") == [7.0, 7.0, 7.0]
}

const second_hour = "store/runs/2027010700/002"
const has_changed = "rain_total.npy doesn't agree with the totals and rain that are stored\n"

// The store's second total is then the only copy.
fn withdraw_changed_total() { remove_all("in/2027010700/002/rain_total.npy") }

test "restoring an hour leaves its surviving files as they were" {
  with_changed_total(() => {
    withdraw_changed_total()
    match each(0..3) {
      0 => scenarios.remove_file("{second_hour}/wind.npy")
      1 => write_file("{second_hour}/wind.npy", npy([7.0, 7.0]))
      else => scenarios.remove_file("{second_hour}/manifest.json")
    }

    expect try_publish() == CommandResult { stdout: "restored runs/2027010700/002\n" }
    expect_steady_rain()
  })
}

test "a total that has changed can't restore the total or the rain" {
  with_changed_total(() => {
    lost = each("rain_total", "rain", "rain_total rain", "rain_total rain wind")
    for field in lost.words() { scenarios.remove_file("{second_hour}/{field}.npy") }
    if each(true, false) { scenarios.remove_file("{second_hour}/manifest.json") }
    refusal: Text = if lost == "rain" { "rain_total.npy {points.is_rerun}" } else { has_changed }
    expect try_publish() == CommandResult {
      exit_code: 1,
      stderr: "forecast: runs/2027010700/002 is damaged, and can't be restored: "
        + "2027010700/002/{refusal}",
    }

    deliver_point(2, 2.0)
    publish()
    expect_steady_rain()
  })
}

test "a field of another shape doesn't join those that survive" {
  with_changed_total(() => {
    remove_all("store/runs/2027010700/001/wind.npy")
    for field in ["wind", "rain_total"] {
      write_file("in/2027010700/001/{field}.npy", npy([1.0, 1.0]))
    }

    expect try_publish().stderr.ends_with("001/rain_total.npy {points.is_rerun}")
    write_file("in/2027010700/001/rain_total.npy", npy([1.0]))
    expect try_publish().stderr.ends_with("001/wind.npy has another shape than rain_total\n")
    expect series("rain_total") == [1.0, 2.0, 3.0]
  })
}

test "a changed total is noticed while the next hour is damaged too" {
  with_changed_total(() => {
    remove_all("store/runs/2027010700/002")
    remove_all("store/runs/2027010700/003/rain_total.npy")
    expect try_publish().stderr.contains("2027010700/002/{has_changed}")

    deliver_point(2, 2.0)
    publish()
    expect_steady_rain()
  })
}

test "a total isn't restored if the next hour's would fall from it" {
  with_changed_total(() => {
    remove_all("store/runs/2027010700/002")
    remove_all("store/runs/2027010700/003/rain.npy")
    deliver_point(2, 3.5)
    expect try_publish().stderr.contains("2027010700/002/{has_changed}")

    deliver_point(2, 2.0)
    publish()
    expect_steady_rain()
  })
}

test "a file that's cut doesn't count as surviving, even when the manifest has gone" {
  with_changed_total(() => {
    withdraw_changed_total()
    scenarios.remove_file("{second_hour}/manifest.json")
    write_file("{second_hour}/wind.npy", npy([7.0])[..130])
    publish()
    expect_steady_rain()
  })
}

test "once a gap is closed, the run carries on past its stranded hours in the same pass" {
  with_changed_total(() => {
    for lost in ["current", "views", "published.json"] { remove_all("store/{lost}") }
    remove_all("store/runs/2027010700/001")
    remove_all("in/2027010700/003")
    deliver_point(4, 4.0)
    publish()
    expect series("rain") == [1.0, 1.0, 1.0, 1.0]
  })
}

test "a damaged hour keeps its surviving files even if the views have gone" {
  with_changed_total(() => {
    withdraw_changed_total()
    for lost in ["current", "views", "published.json"] { remove_all("store/{lost}") }
    scenarios.remove_file("{second_hour}/wind.npy")
    publish()
    expect_steady_rain()
  })
}

test "what a crash left of an unpublished hour isn't mixed with a later delivery" {
  with_changed_total(() => {
    write_file("store/runs/2027010700/004/rain_total.npy", npy([3.5]))
    write_file("store/runs/2027010700/004/rain.npy", npy([0.5]))
    deliver_point(4, 4.0)
    publish()
    expect series("rain_total") == [1.0, 2.0, 3.0, 4.0] and series("rain") == [1.0, 1.0, 1.0, 1.0]
  })
}

test "a new hour's rain isn't derived from a total that has changed" {
  with_changed_total(() => {
    remove_all("store/runs/2027010700/003/rain_total.npy")
    deliver_point(2, 2.0)
    deliver_point(3, 3.9)
    deliver_point(4, 4.0)
    expect try_publish().exit_code == 1
    expect series("rain") == [1.0, 1.0, 1.0]

    deliver_point(3, 3.0)
    publish()
    expect series("rain") == [1.0, 1.0, 1.0, 1.0]
  })
}

test "a total that has changed doesn't close the gap before a stranded hour" {
  with_changed_total(() => {
    for lost in ["current", "views", "published.json"] { remove_all("store/{lost}") }
    remove_all("store/runs/2027010700/002")
    remove_all("in/2027010700/003")
    expect try_publish().stderr == "forecast: 2027010700/002/{has_changed}"
    expect series("rain") == [1.0]

    deliver_point(2, 2.0)
    publish()
    expect_steady_rain()
  })
}

test "whatever fails while an hour is restored, its surviving files stay" {
  set_time_limit(300s)
  with_changed_total(() => {
    withdraw_changed_total()
    remove_all("store/runs/2027010700/002/wind.npy")
    _ = simulate(() => try_publish())
    expect series("rain_total") == [1.0, 2.0, 3.0] and series("rain") == [1.0, 1.0, 1.0]
    publish()
    main_host().power_loss()
    expect_steady_rain()
  })
}

test "restoring a total beside a fall that was let through needs the raised tolerance again" {
  with_tool(() => {
    put_totals(run_a, [1.0, 0.5, 3.0])
    publish("--rain-tolerance 1")
    lose_stored(1, "rain_total.npy")
    outcome = try_publish()
    expect outcome.exit_code == 1 and outcome.stderr.ends_with("2025010700/001/{has_changed}")
    expect try_publish("--rain-tolerance 1")
      == CommandResult { stdout: "restored runs/2025010700/001\n" }
    expect rain_between(0, 3) == [3.5]
  })
}

const first_hour = "store/runs/2027010700/001"

// One hour has been published with cloud as well as wind.
fn with_cloud(scene: fn()) {
  with_tool(() => {
    deliver(0, [1])
    write_file("in/2027010700/001/cloud.npy", npy([0.5, 0.25, 1.0]))
    publish("-f cloud")
    scene()
  })
}

fn expect_every_field() {
  expect read_view() == [(1, 0)]
  expect scenarios.read_file_bytes("{first_hour}/cloud.npy") == npy([0.5, 0.25, 1.0])
}

test "a field that's no longer listed is restored to the hours that had it" {
  with_cloud(() => {
    write_file("{first_hour}/cloud.npy", "")
    publish()
    expect_every_field()
  })
}

test "a newly listed field isn't needed to restore an earlier hour" {
  with_cloud(() => {
    scenarios.remove_file("{first_hour}/wind.npy")
    publish("-f cloud -f snow")
    expect_every_field()
  })
}

test "whichever field is lost, and whichever are listed now, the hour comes back as it was" {
  with_cloud(() => {
    names = names_in("store/runs/2027010700/001")
    if each(true, false) {
      write_file("in/2027010700/001/snow.npy", npy([0.0, 0.0, 0.0]))
    }

    write_file("{first_hour}/{each("wind", "cloud", "rain", "rain_total")}.npy", npy([9.0]))
    publish(each("", "-f cloud", "-f snow", "-f cloud -f snow"))
    expect_every_field()
    expect scenarios.holds(scenarios.read_file("{first_hour}/manifest.json"), "cloud.npy")
    expect names_in("store/runs/2027010700/001") == names
  })
}

test "whatever fails while an hour is restored, it isn't forgotten which fields it had" {
  set_time_limit(300s)
  with_cloud(() => {
    write_file("{first_hour}/cloud.npy", npy([9.0]))
    _ = simulate(() => try_publish())
    publish()
    expect_every_field()
  })
}

test "lost rain needs the total before it too, if that has left the inbox and the store" {
  with_tool(() => {
    publish_overtaken_run()
    put_hours(run_a, 9, 10)
    publish("--clear --keep 1")
    remove_all("in/2025010700/009")
    remove_all("store/runs/2025010700/010/rain.npy")
    put_hours(run_a, 10, 10)
    expect try_clear().stderr.ends_with("waiting for 2025010700/009/rain_total.npy\n")

    put_field(run_a, 9, "rain_total", 9.0)
    expect try_clear() == cleared(2, after: "restored runs/2025010700/010\n")
  })
}

// Run A's seventh to ninth hours have left the view, and are still stored.
fn with_overtaken_hours(options: Str, scene: fn()) {
  with_tool(() => {
    put_hours(run_a, 1, 10)
    publish(options)
    put_hours(run_b, 1, 3)
    publish(options)
    scene()
  })
}

test "an hour is restored though the overtaken one before it has lost its total too" {
  with_overtaken_hours("", () => {
    for lead in [9, 10] { lose_stored(lead, "rain_total.npy") }
    put_hours(run_a, 11, 12)
    publish()
    expect status() == CommandResult { stdout: view_text(3, [(7, 9, run_b), (10, 12, run_a)]) }
    expect rain_between(6, 12) == [33.0]
  })
}

// Any of the four files may be lost, in each hour from the fifth to the tenth.
test "whatever is lost in and out of the view, an unchanged inbox restores the view" (
  losses: [Bool; 24],
) {
  set_time_limit(300s)
  with_overtaken_hours("--past 2", () => {
    for index, is_lost in losses {
      if is_lost { lose_stored(5 + index / 4, every_file[index % 4]) }
    }

    put_hours(run_a, 11, 11)
    publish("--past 2")
    expect status().exit_code == 0 and series("rain") == [1.0, 1.0, 10.0, 10.0, 10.0, 1.0, 1.0]
    expect series("rain_total") == [5.0, 6.0, 10.0, 20.0, 30.0, 10.0, 11.0]
  })
}

test "an hour that still has its rain needs no more than if the overtaken ones had been pruned" {
  with_overtaken_hours("--clear --past 2", () => {
    for lead in 6..=10 { lose_stored(lead, "rain_total.npy") }
    lose_stored(9, "wind.npy")
    for lead in [6, 9, 10] { points.put_field(run_a, lead, "rain_total", F32(lead)) }
    publish("--past 2")
    expect series("rain_total") == [5.0, 6.0, 10.0, 20.0, 30.0, 10.0]
  })
}

test "lost rain isn't derived from an overtaken hour's total that has changed" {
  with_overtaken_hours("--clear", () => {
    first_lost = each(7..=9)
    first_delivered = each(first_lost..=9)
    for lead in first_lost..=9 { lose_stored(lead, "rain_total.npy") }
    for lead in first_delivered..=9 { points.put_field(run_a, lead, "rain_total", F32(lead) + 0.5) }
    lose_stored(10, "rain.npy")
    put_hours(run_a, 10, 10)
    expect try_publish().exit_code == 1 and not stored_files_at(10).has("rain.npy")

    put_hours(run_a, first_lost, 9)
    publish()
    expect rain_between(9, 10) == [1.0]
  })
}

test "totals that have changed together are shown by an overtaken hour's rain" {
  with_overtaken_hours("", () => {
    for lead in [9, 10] {
      lose_stored(lead, "rain_total.npy")
      points.put_field(run_a, lead, "rain_total", F32(lead) + 0.5)
    }

    expect try_publish().exit_code == 1 and not stored_files_at(10).has("rain_total.npy")
  })
}
