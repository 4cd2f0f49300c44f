// These tests run the real main beside a model that's rerun for the same start.
import io
import server/scenarios { CommandResult, main_host, write_file }
import ./points {
  is_current, is_rerun, published, put_field, put_hour, put_totals, run_a, run_b, series,
}
import ./samples { npy }
import ./scenes {
  deny, during_a_pass, open_to_write, publish, remove_all, status, try_publish, with_tool,
}

with scenarios

fn with_two_hours(scene: fn()) {
  with_tool(() => {
    put_totals(run_a, [1.0, 2.0])
    publish()
    scene()
  })
}

fn expect_third_hour_refused() {
  expect try_publish()
    == CommandResult { exit_code: 1, stderr: "forecast: 2025010700/002/rain_total.npy {is_rerun}" }
  expect is_current(1) and series("rain") == [1.0, 1.0]
  expect scenes.names_in("store/runs/2025010700") == ["001", "002"]
}

test "a run stops at a rerun, and resumes once the totals agree" {
  with_two_hours(() => {
    put_totals(run_a, [5.0, 10.0, 15.0])
    for _ in 0..2 { expect_third_hour_refused() }

    put_totals(run_a, [1.0, 2.0, 3.5])
    publish()
    expect is_current(2) and series("rain") == [1.0, 1.0, 1.5]
  })
}

test "a newer run replaces one that has stopped at a rerun" {
  with_two_hours(() => {
    put_totals(run_a, [5.0, 10.0, 15.0])
    expect_third_hour_refused()

    put_totals(run_b, [4.0])
    publish()
    expect status().stdout == "view 2\n  2025010707 to 2025010707 from run 2025010706\n"
    expect series("rain") == [4.0]
  })
}

test "a total that's the same, or has gone from the inbox, is no obstacle" {
  with_two_hours(() => {
    if each(true, false) { put_hour(run_a, 2, 2.0, wind: 9.0) } else { remove_all("in/2025010700") }
    put_hour(run_a, 3, 3.5)
    publish()
    expect series("rain") == [1.0, 1.0, 1.5] and series("wind") == [1.0, 1.0, 1.0]
  })
}

test "a stored total that has been overwritten stops its run until it's deleted" {
  with_two_hours(() => {
    write_file("store/runs/2025010700/002/rain_total.npy", npy([0.0]))
    put_hour(run_a, 3, 3.0)
    expect_third_hour_refused()

    remove_all("store/runs/2025010700/002/rain_total.npy")
    publish()
    expect series("rain") == [1.0, 1.0, 1.0]
  })
}

test "a corrected total is taken for a rerun, until its stored hour is deleted" {
  with_tool(() => {
    put_totals(run_a, [1.0, 500.0, 3.0])
    expect try_publish() == CommandResult {
      exit_code: 1,
      stdout: published(1, [(1, 2, run_a)]),
      stderr: "forecast: 2025010700/003/rain_total.npy falls by more than the rain tolerance\n",
    }

    put_field(run_a, 2, "rain_total", 2.0)
    expect try_publish() == reported_at(2)
    expect scenes.names_in("store/reruns") == ["2025010700.002.rain_total"]
    expect scenarios.read_file("store/reruns/2025010700.002.rain_total") == ""

    remove_all("store/runs/2025010700/002")
    stdout = "restored runs/2025010700/002\n" + published(2, [(1, 3, run_a)])
    expect try_publish() == CommandResult { stdout }
    expect series("rain") == [1.0, 1.0, 1.0] and scenes.names_in("store/reruns").is_empty()
  })
}

test "any difference is reported as a rerun, whatever else is wrong with the new hour" {
  with_two_hours(() => {
    changed = each(npy([2.0001]), npy([1.95]), npy([2.0, 2.0]))
    write_file("in/2025010700/002/rain_total.npy", changed)
    put_hour(run_a, 3, each(3.0, 0.5, F32.nan()))
    if each(false, true) { remove_all("in/2025010700/003/wind.npy") }
    expect_third_hour_refused()
  })
}

test "an hour is held up while the total before it is unfinished or bad" {
  with_two_hours(() => {
    put_hour(run_a, 3, 3.0)
    writer = open_to_write("in/2025010700/002/rain_total.npy")
    expect try_publish() == CommandResult { stdout: "waiting for 2025010700/002/rain_total.npy\n" }

    _ = take writer
    write_file("in/2025010700/002/rain_total.npy", "")
    expect try_publish().stderr == "forecast: 2025010700/002/rain_total.npy is cut short\n"
    expect series("rain") == [1.0, 1.0]
  })
}

test "a rerun doesn't get in behind hours that the store has lost" {
  with_two_hours(() => {
    put_hour(run_a, 3, 3.0)
    publish()
    for lead in each("003", "002 003").words() { remove_all("store/runs/2025010700/{lead}") }
    kept = scenes.names_in("store/runs/2025010700")
    put_totals(run_a, [5.0, 10.0, 15.0, 20.0])
    expect try_publish().stderr.ends_with(is_rerun)
    expect scenes.names_in("store/runs/2025010700") == kept

    put_totals(run_a, [1.0, 2.0, 3.0, 4.0])
    publish()
    expect series("rain") == [1.0, 1.0, 1.0, 1.0]
  })
}

test "a rerun that arrives at any point in a pass gives no rain" {
  set_time_limit(300s)
  with_two_hours(() => {
    put_field(run_a, 3, "wind", 1.0)
    _ = during_a_pass(() => put_totals(run_a, [5.0, 10.0, 15.0]))
    expect series("rain") == [1.0, 1.0]
  })
}

const first_hour = "store/runs/2025010700/001"
const not_restored = "forecast: runs/2025010700/001 is damaged, and can't be restored: "

fn put_first_hour(wind: F32, t2m: F32) {
  put_hour(run_a, 1, 1.0, wind)
  put_field(run_a, 1, "t2m", t2m)
}

fn with_t2m(scene: fn()) {
  with_tool(() => {
    put_first_hour(wind: 1.0, t2m: 3.0)
    publish("-f t2m")
    scene()
  })
}

test "a lost field isn't restored from a rerun" {
  with_t2m(() => {
    put_first_hour(wind: 7.0, t2m: 4.0)
    scenarios.remove_file("{first_hour}/wind.npy")
    expect try_publish("-f t2m")
      == CommandResult { exit_code: 1, stderr: "{not_restored}2025010700/001/t2m.npy {is_rerun}" }
    expect scenarios.read_file_bytes("{first_hour}/wind.npy") is none and status().exit_code == 1

    put_first_hour(wind: 1.0, t2m: 3.0)
    publish("-f t2m")
    expect series("wind") == [1.0] and status().exit_code == 0
  })
}

test "whichever file is lost, a change to any field that survives keeps it from being restored" {
  with_t2m(() => {
    changed = each("wind", "t2m", "rain_total")
    lost = each("wind.npy", "t2m.npy", "rain_total.npy", "rain.npy", "manifest.json")
    if lost == "{changed}.npy" { return }

    put_field(run_a, 1, changed, 9.0)
    scenarios.remove_file("{first_hour}/{lost}")
    if each(false, true) { remove_all("store/runs/2025010700/001/manifest.json") }
    kept = scenes.names_in("store/runs/2025010700/001")
    fields = each("-f t2m", "")
    expect try_publish(fields).stderr == "{not_restored}2025010700/001/{changed}.npy {is_rerun}"
    expect scenes.names_in("store/runs/2025010700/001") == kept

    scenarios.remove_file("in/2025010700/001/{changed}.npy")
    expect try_publish(fields).stderr == "{not_restored}2025010700/001/{changed}.npy {is_rerun}"

    put_first_hour(wind: 1.0, t2m: 3.0)
    publish("-f t2m")
    expect ["wind", "t2m", "rain_total", "rain"].flat_map(series) == [1.0, 3.0, 1.0, 1.0]
  })
}

test "a restore is held up while a surviving field's file is unfinished or bad" {
  with_t2m(() => {
    scenarios.remove_file("{first_hour}/wind.npy")
    writer = open_to_write("in/2025010700/001/t2m.npy")
    expect try_publish().stderr == "{not_restored}waiting for 2025010700/001/t2m.npy\n"

    _ = take writer
    write_file("in/2025010700/001/t2m.npy", "")
    expect try_publish().stderr == "{not_restored}2025010700/001/t2m.npy is cut short\n"
    expect scenarios.read_file_bytes("{first_hour}/wind.npy") is none
  })
}

test "a run doesn't carry on from a total that was refused with the rest of a rerun" {
  with_t2m(() => {
    for field in ["rain_total", "rain"] { scenarios.remove_file("{first_hour}/{field}.npy") }
    for lead in 1..=2 { put_hour(run_a, lead, 5.0 * F32(lead), wind: 7.0) }
    expect try_publish().stderr.ends_with("forecast: 2025010700/001/wind.npy {is_rerun}")
    expect series("wind") == [1.0]
  })
}

test "a rerun that arrives at any point in a pass restores nothing" {
  set_time_limit(300s)
  with_t2m(() => {
    scenarios.remove_file("{first_hour}/wind.npy")
    _ = during_a_pass(() => put_first_hour(wind: 7.0, t2m: 4.0))
    if scenarios.read_file_bytes("{first_hour}/wind.npy") is some(wind) {
      expect wind == npy([1.0])
    }
  })
}

fn put_rerun(last: Int) {
  for lead in 1..=last { put_hour(run_a, lead, 5.0 * F32(lead), wind: 7.0) }
}

fn reported_at(lead: Int) -> CommandResult {
  stderr = "forecast: 2025010700/{lead.zero_pad(3)}/rain_total.npy {is_rerun}"
  CommandResult { exit_code: 1, stderr }
}

test "a reported total holds up the next hour until the original is delivered, and no longer" {
  with_tool(() => {
    option = each("--clear", "")
    put_totals(run_a, [1.0, 2.0, 3.0])
    publish(option)
    put_rerun(5)
    expect try_publish(option) == reported_at(3)

    for lead in ["001", "002", "003"] { remove_all("in/2025010700/{lead}") }
    for _ in 0..2 {
      expect try_publish(option) == reported_at(3) and is_current(1)
    }

    remove_all("in/2025010700")
    expect try_publish(option) == CommandResult {}
    put_hour(run_a, 4, 20.0)
    expect try_publish(option) == reported_at(3)

    remove_all("in/2025010700")
    put_hour(run_a, 3, 3.0)
    stdout: Text = if option == "" { "" } else { "files cleared: 2\n" }
    expect try_publish(option) == CommandResult { stdout }

    remove_all("in/2025010700/003")
    put_hour(run_a, 4, 4.0)
    publish(option)
    expect is_current(2) and series("rain") == [1.0, 1.0, 1.0, 1.0]
  })
}

test "a reported field holds up a restore after it has left the inbox" {
  with_t2m(() => {
    put_first_hour(wind: 7.0, t2m: 4.0)
    scenarios.remove_file("{first_hour}/wind.npy")
    stderr = "{not_restored}2025010700/001/t2m.npy {is_rerun}"
    expect try_publish("-f t2m") == CommandResult { exit_code: 1, stderr }

    remove_all("in/2025010700/001/t2m.npy")
    expect try_publish("-f t2m") == CommandResult { exit_code: 1, stderr }
    expect scenarios.read_file_bytes("{first_hour}/wind.npy") is none

    put_first_hour(wind: 1.0, t2m: 3.0)
    publish("-f t2m")
    expect series("wind") == [1.0]
  })
}

type Lead = Int where 1 <= it <= 3
type Loss = wind | rain_total | rain | total_and_rain | whole_hour

fn lose(lead: Lead, loss: Loss) {
  hour: Path = "store/runs/2025010700/{lead.zero_pad(3)}"
  match loss {
    :whole_hour => remove_all(hour)
    :total_and_rain => for field in ["rain_total", "rain"] { remove_all("{hour}/{field}.npy") }
    else => remove_all("{hour}/{loss.name}.npy")
  }
}

fn stored_files() -> List<List<Text>> {
  ["001", "002", "003", "004"].map(lead => scenes.names_in("store/runs/2025010700/{lead}"))
}

fn check_removals(losses: [(Lead, Loss)], removed: [Lead]) {
  with_tool(() => {
    put_totals(run_a, [1.0, 2.0, 3.0])
    publish()
    for (lead, loss) in losses { lose(lead, loss) }
    put_rerun(4)
    reported = points.reported_reruns(try_publish())
    stored = stored_files()

    for file in reported {
      remove_all(Path.inside("in", file) else panic("it's in the inbox"))
    }

    for lead in removed { remove_all("in/2025010700/{lead.zero_pad(3)}") }
    _ = try_publish()
    expect stored_files() == stored
  })
}

test "whatever the store has lost, removing a reported rerun's files lets nothing in" (
  losses: [(Lead, Loss)?; 3],
  removed: [Lead?; 2],
) {
  set_time_limit(300s)
  check_removals(losses.filter_map(loss => loss), removed.filter_map(lead => lead))
}

test "nor does removing the hours between the reported file and a new hour" {
  check_removals([(2, :whole_hour), (3, :whole_hour)], [2])
}

test "whatever fails, a rerun that was reported is remembered" {
  set_time_limit(300s)
  with_two_hours(() => {
    put_rerun(3)
    outcome = simulate(() => try_publish())
    if not outcome.stderr.contains(is_rerun) { expect try_publish() == reported_at(2) }

    main_host().power_loss()
    remove_all("in/2025010700/002")
    expect_third_hour_refused()
  })
}

test "a reported file isn't forgotten for one that's bad, unfinished or different again" {
  with_two_hours(() => {
    put_rerun(3)
    expect_third_hour_refused()

    contents = each(List<u8>(), npy([11.0]), npy([2.0]))
    write_file("in/2025010700/002/rain_total.npy", contents)
    writer: io.File? = if contents == npy([2.0]) {
      open_to_write("in/2025010700/002/rain_total.npy")
    } else {
      none
    }

    _ = try_publish("--clear")
    _ = take writer
    remove_all("in/2025010700/002")
    expect_third_hour_refused()
  })
}

test "a reported file is forgotten once its stored copy has gone" {
  with_t2m(() => {
    put_first_hour(wind: 1.0, t2m: 4.0)
    scenarios.remove_file("{first_hour}/wind.npy")
    expect try_publish().stderr.ends_with(is_rerun)

    scenarios.remove_file("{first_hour}/t2m.npy")
    publish()
    remove_all("in/2025010700/001/t2m.npy")
    scenarios.remove_file("{first_hour}/wind.npy")
    publish()
  })
}

test "an original that arrives at any point in a pass isn't cleared before it has freed its run" {
  set_time_limit(300s)
  with_tool(() => {
    put_totals(run_a, [1.0])
    publish("--clear")
    put_rerun(2)
    expect try_publish() == reported_at(1)

    for other in ["001/wind.npy", "002"] {
      remove_all(Path.inside("in/2025010700", other) else panic("it's inside the run"))
    }

    write_file("draft", npy([1.0]))
    _ = during_a_pass(() => scenes.move("draft", "in/2025010700/001/rain_total.npy"), "--clear")
    if scenarios.read_file_bytes("draft") is not none { return }

    put_hour(run_a, 2, 2.0)
    publish("--clear")
    expect series("rain") == [1.0, 1.0] and scenes.inbox_files().is_empty()
  })
}

test "notes that can't be read or saved are reported, and don't stop another run" {
  with_two_hours(() => {
    scenes.make_folder("store/reruns")
    deny(["store/reruns"])
    put_rerun(3)
    unlisted = "forecast: store/reruns: access is denied\n"
    expect try_publish().stderr
      == "{unlisted}{reported_at(2).stderr.trim()}, and can't be noted: access is denied\n"

    put_totals(run_b, [4.0, 8.0])
    expect try_publish().stderr == unlisted and series("rain") == [4.0, 4.0]
  })
}
