// These tests run the real main on a run's furthest hour, which it keeps and restores.
import server/scenarios { CommandResult, write_file }
import ./points {
  every_file, files_of, lose_stored, publish_overtaken_run, publish_two_views, published, put_hours,
  rain_between, run_a, run_b, series, stored_files_at, view_text,
}
import ./samples { npy }
import ./scenes {
  cleared, deliver, deny, inbox_files, make_folder, make_link, move, names_in, publish, read_view,
  remove_all, set_mode, status, try_clear, try_publish, with_tool,
}

with scenarios

test "an overtaken run can carry on, until it leaves the inbox" {
  with_tool(() => {
    deliver(0, [1, 2])
    publish("--keep 1")
    deliver(1, [1])
    for lead in ["001", "002"] { remove_all("in/2027010700/{lead}") }
    publish("--keep 1")
    deliver(0, [3])
    publish("--keep 1")
    expect read_view() == [(2, 1), (3, 0)]

    deliver(1, [2])
    remove_all("in/2027010700")
    publish("--keep 1")
    expect names_in("store/runs") == ["2027010701"]
  })
}

test "without --clear, no hour is pruned while the inbox can't be searched for its run" {
  with_tool(() => {
    publish_two_views("")
    set_mode("in", 0)
    outcome = try_publish("--keep 1")
    expect outcome.exit_code == 1 and outcome.stderr.contains("\"in/2025010706\": access is denied")
    expect names_in("store/runs/2025010700").size == 12
  })
}

test "a run waits for overtaken hours that were removed before it had taken them" {
  with_tool(() => {
    put_hours(run_a, 1, 6)
    publish("--clear")
    put_hours(run_b, 1, 3)
    publish("--clear")
    put_hours(run_a, 7, 9)
    expect try_clear() == CommandResult {}

    for file in files_of(run_a, [7, 8, 9]) { scenarios.remove_file("in/{file}") }
    put_hours(run_a, 10, 10)
    expect try_clear() == CommandResult { stdout: "waiting for 2025010700/007/rain_total.npy\n" }

    put_hours(run_a, 7, 9)
    expect try_clear() == cleared(2, after: published(3, [(7, 9, run_b), (10, 10, run_a)]))
    expect series("rain") == [10.0, 10.0, 10.0, 1.0]
  })
}

fn with_overtaken_run(scene: fn()) {
  with_tool(() => {
    publish_overtaken_run()
    scene()
  })
}

test "an overtaken run carries on from its cleared hours" {
  with_overtaken_run(() => {
    put_hours(run_a, 9, 10)
    view = published(3, [(7, 9, run_b), (10, 10, run_a)])
    expect try_clear("--keep 1") == cleared(2, after: view)
    expect series("rain") == [10.0, 10.0, 10.0, 1.0] and inbox_files() == files_of(run_a, [9])
  })
}

test "it carries on even after the whole inbox has been missing for a while" {
  with_overtaken_run(() => {
    move("in", "away")
    expect try_clear("--keep 1")
      == CommandResult { exit_code: 1, stderr: "forecast: in: no such file or folder\n" }

    move("away", "in")
    put_hours(run_a, 9, 10)
    publish("--clear --keep 1")
    expect series("rain") == [10.0, 10.0, 10.0, 1.0]
  })
}

fn expect_run_to_carry_on() {
  put_hours(run_a, 9, 10)
  view = published(3, [(7, 9, run_b), (10, 10, run_a)])
  expect try_clear("--keep 1") == cleared(2, after: view)
  expect series("rain") == [10.0, 10.0, 10.0, 1.0]
}

test "it carries on after a linked inbox's folder has been away, or empty" {
  with_overtaken_run(() => {
    move("in", "away")
    make_link("in", "real")
    is_empty = each(false, true)
    if is_empty { make_folder("real") }
    expect try_clear("--keep 1").exit_code == if is_empty { 0 } else { 1 }

    remove_all("in")
    move("away", "in")
    expect_run_to_carry_on()
  })
}

test "it carries on whatever has stood in the inbox's place" {
  with_overtaken_run(() => {
    move("in", "away")
    match each(0..7) {
      0 => make_link("in", "real")
      1 => make_folder("in")
      2 => make_folder("in/lost+found")
      3 => write_file("in/NOT_MOUNTED", "")
      4 => write_file("in/2025010706", "")
      5 => write_file("in", "")
      else => {
        make_folder("in/2025010706")
        deny(["in"])
      }
    }

    _ = try_clear("--keep 1")
    deny([])
    remove_all("in")
    move("away", "in")
    expect_run_to_carry_on()
  })
}

test "a furthest hour stays at whichever point in a pass the inbox goes away or comes back" {
  set_time_limit(300s)
  with_tool(() => {
    for run in [run_a, run_b] {
      put_hours(run, 1, 1)
      publish("--clear --keep 1")
    }

    if each(true, false) {
      _ = scenes.during_a_pass(() => move("in", "away"), "--clear")
    } else {
      move("in", "away")
      _ = scenes.during_a_pass(() => move("away", "in"), "--clear")
    }

    expect names_in("store/runs/2025010700") == ["001"]
  })
}

test "a furthest hour goes with its run's folder, once the inbox has another run's" {
  with_overtaken_run(() => {
    remove_all("in/2025010700")
    publish("--clear --keep 1")
    expect names_in("store/runs") == [run_b]
  })
}

test "an overtaken run that loses its furthest hour waits for all its hours again" {
  with_overtaken_run(() => {
    remove_all("store/runs/2025010700/008")
    put_hours(run_a, 9, 10)
    expect try_clear() == CommandResult { stdout: "waiting for 2025010700/001/rain_total.npy\n" }

    put_hours(run_a, 1, 8)
    publish("--clear")
    expect series("rain") == [10.0, 10.0, 10.0, 1.0]
  })
}

const clearing = "--clear --past 6 --keep 1"

// Every hour has been cleared. The store has run A's first six, which are shown, and its twelfth.
fn with_overtaken_end(scene: fn()) {
  with_tool(() => {
    put_hours(run_a, 1, 12)
    publish(clearing)
    put_hours(run_b, 1, 6)
    publish(clearing)
    scene()
  })
}

fn expect_tail() {
  stdout = view_text(3, [(1, 6, run_a), (7, 12, run_b), (13, 13, run_a)])
  expect status() == CommandResult { stdout } and rain_between(0, 13) == [67.0]
}

test "a run's furthest hour is restored, and the run carries on from it" {
  with_overtaken_end(() => {
    lose_stored(12, "wind.npy")
    put_hours(run_a, 11, 13)
    publish(clearing)
    expect_tail()
  })
}

const not_restored = "forecast: runs/2025010700/012 is damaged, and can't be restored: "

test "a furthest hour that holds up a later one is a problem, until it's delivered again" {
  with_overtaken_end(() => {
    lose_stored(12, "rain_total.npy")
    put_hours(run_a, 13, 13)
    expect try_publish(clearing) == CommandResult {
      exit_code: 1,
      stderr: "{not_restored}waiting for 2025010700/011/rain_total.npy\n"
        + "forecast: runs/2025010700/012 has lost the total that the next hour needs\n",
    }

    expect stored_files_at(12) == ["manifest.json", "rain.npy", "wind.npy"]

    put_hours(run_a, 11, 12)
    publish(clearing)
    expect_tail()
  })
}

// Damages each set of the twelfth hour's files in turn, and returns it.
fn damage_some_files() -> List<Text> {
  is_cut = each(false, true)
  var damaged = List<Text>()
  for file in every_file {
    if each(true, false) { continue }
    if is_cut { write_file("store/runs/2025010700/012/{file}", "") } else { lose_stored(12, file) }
    damaged.push(file)
  }

  damaged
}

fn contents_of_end() -> List<List<u8>?> {
  every_file.map(file => scenarios.read_file_bytes("store/runs/2025010700/012/{file}"))
}

test "whatever a furthest hour has lost, it keeps the rest, and comes back as it was" {
  set_time_limit(300s)
  with_overtaken_end(() => {
    whole = contents_of_end()
    damaged = damage_some_files()
    if each(false, true) { remove_all("in/2025010700") }
    publish(clearing)
    for index, contents in contents_of_end() {
      expect damaged.has(every_file[index]) or contents == whole[index]
    }

    put_hours(run_a, 11, 12)
    publish(clearing)
    restored = contents_of_end()
    expect restored[1..] == whole[1..]
    expect restored[0]?.size == whole[0]?.size  // The manifest may list its files in another order.
  })
}

test "whatever it has lost, the next hour is published, or a problem names it" {
  set_time_limit(300s)
  with_overtaken_end(() => {
    damaged = damage_some_files()
    put_hours(run_a, 13, 13)
    if damaged.has("rain_total.npy") {
      for _ in 0..2 {
        expect try_publish(clearing).stderr.starts_with(not_restored)
      }

      put_hours(run_a, 11, 12)
    }

    publish(clearing)
    expect_tail()
    expect stored_files_at(12).is_empty()
  })
}

test "whichever file it has lost, it isn't restored from a rerun" {
  with_overtaken_end(() => {
    lose_stored(12, each(every_file))
    kept = contents_of_end()
    for lead in 11..=13 { points.put_hour(run_a, lead, 5.0 * F32(lead), wind: 7.0) }
    first_problem = try_publish(clearing).stderr.lines()[0] + "\n"
    expect first_problem.starts_with(not_restored) and first_problem.ends_with(points.is_rerun)
    expect contents_of_end() == kept and points.is_current(2)
  })
}

test "it isn't blamed for a later hour that's unfinished, or that couldn't be shown" {
  with_overtaken_end(() => {
    lose_stored(12, "wind.npy")
    points.put_field(run_a, 13, "rain_total", 13.0)
    expect try_publish(clearing)
      == CommandResult { stdout: "waiting for 2025010700/013/wind.npy\n" }

    lose_stored(12, "rain_total.npy")
    put_hours(run_b, 7, 7)
    publish(clearing)
  })
}

test "what a crash left of the next hour doesn't cost a run the one that it carries on from" {
  with_overtaken_end(() => {
    is_overtaken = each(false, true)
    if is_overtaken { put_hours(run_b, 7, 7) }
    if each(false, true) { lose_stored(12, "wind.npy") }
    publish(clearing)
    write_file("store/runs/2025010700/013/rain_total.npy", npy([13.0]))
    publish(clearing)

    put_hours(run_a, 13, 14)
    publish(clearing)
    expect rain_between(12, 14) == [if is_overtaken { 11.0 } else { 2.0 }]
  })
}

test "a furthest hour that was damaged as the views were lost is shown only once it's restored" {
  with_tool(() => {
    put_hours(run_a, 1, 12)
    publish(clearing)
    for lost in ["views", "published.json"] { remove_all("store/{lost}") }
    lose_stored(12, "wind.npy")
    put_hours(run_a, 13, 13)
    expect try_publish(clearing).stderr == "{not_restored}waiting for 2025010700/012/wind.npy\n"
    expect series("wind").size == 11

    points.put_field(run_a, 12, "wind", 1.0)
    publish(clearing)
    expect rain_between(0, 13) == [13.0]
  })
}
