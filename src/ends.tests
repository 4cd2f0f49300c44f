// These tests run the real main on a store whose damaged hours have left the view.
import server/scenarios { CommandResult, write_file }
import ./points { put_hours, rain_between, run_a, run_b, series, view_text }
import ./samples
import ./scenes { names_in, publish, remove_all, status, try_publish, with_tool }

with scenarios

const clearing = "--clear --past 6 --keep 1"

// Every hour has been cleared. The store has run A's first six, which are shown, and its twelfth.
fn with_overtaken_end(scene: fn()) {
  with_tool(() => {
    put_hours(run_a, 1, 12)
    publish(clearing)
    put_hours(run_b, 1, 6)
    publish(clearing)
    scene()
  })
}

fn lose(lead: Int, file: Str) {
  remove_all("store/runs/2025010700/{lead.zero_pad(3)}/{file}")
}

fn files_at(lead: Int) -> List<Text> { names_in("store/runs/2025010700/{lead.zero_pad(3)}") }

fn expect_tail() {
  stdout = view_text(3, [(1, 6, run_a), (7, 12, run_b), (13, 13, run_a)])
  expect status() == CommandResult { stdout } and rain_between(0, 13) == [67.0]
}

test "a run's furthest hour is restored, and the run carries on from it" {
  with_overtaken_end(() => {
    lose(12, "wind.npy")
    put_hours(run_a, 11, 13)
    publish(clearing)
    expect_tail()
  })
}

const not_restored = "forecast: runs/2025010700/012 is damaged, and can't be restored: "

test "a furthest hour that holds up a later one is a problem, until it's delivered again" {
  with_overtaken_end(() => {
    lose(12, "rain_total.npy")
    put_hours(run_a, 13, 13)
    expect try_publish(clearing) == CommandResult {
      exit_code: 1,
      stderr: "{not_restored}waiting for 2025010700/011/rain_total.npy\n"
        + "forecast: runs/2025010700/012 has lost the total that the next hour needs\n",
    }

    expect files_at(12) == ["manifest.json", "rain.npy", "wind.npy"]

    put_hours(run_a, 11, 12)
    publish(clearing)
    expect_tail()
  })
}

const every_file = ["manifest.json", "rain.npy", "rain_total.npy", "wind.npy"]

// Damages each set of the twelfth hour's files in turn, and returns it.
fn damage_some_files() -> List<Text> {
  is_cut = each(false, true)
  var damaged = List<Text>()
  for file in every_file {
    if each(true, false) { continue }
    if is_cut { write_file("store/runs/2025010700/012/{file}", "") } else { lose(12, file) }
    damaged.push(file)
  }

  damaged
}

fn contents_of_end() -> List<List<u8>?> {
  every_file.map(file => scenarios.read_file_bytes("store/runs/2025010700/012/{file}"))
}

test "whatever a furthest hour has lost, it keeps the rest, and comes back as it was" {
  set_time_limit(300s)
  with_overtaken_end(() => {
    whole = contents_of_end()
    damaged = damage_some_files()
    if each(false, true) { remove_all("in/2025010700") }
    publish(clearing)
    for index, contents in contents_of_end() {
      expect damaged.has(every_file[index]) or contents == whole[index]
    }

    put_hours(run_a, 11, 12)
    publish(clearing)
    restored = contents_of_end()
    expect restored[1..] == whole[1..]
    expect restored[0]?.size == whole[0]?.size  // The manifest may list its files in another order.
  })
}

test "whatever it has lost, the next hour is published, or a problem names it" {
  set_time_limit(300s)
  with_overtaken_end(() => {
    damaged = damage_some_files()
    put_hours(run_a, 13, 13)
    if damaged.has("rain_total.npy") {
      for _ in 0..2 {
        expect try_publish(clearing).stderr.starts_with(not_restored)
      }

      put_hours(run_a, 11, 12)
    }

    publish(clearing)
    expect_tail()
    expect files_at(12).is_empty()
  })
}

test "whichever file it has lost, it isn't restored from a rerun" {
  with_overtaken_end(() => {
    lose(12, each(every_file))
    kept = contents_of_end()
    for lead in 11..=13 { points.put_hour(run_a, lead, 5.0 * F32(lead), wind: 7.0) }
    first_problem = try_publish(clearing).stderr.lines()[0] + "\n"
    expect first_problem.starts_with(not_restored) and first_problem.ends_with(points.is_rerun)
    expect contents_of_end() == kept and points.is_current(2)
  })
}

test "it isn't blamed for a later hour that's unfinished, or that couldn't be shown" {
  with_overtaken_end(() => {
    lose(12, "wind.npy")
    points.put_field(run_a, 13, "rain_total", 13.0)
    expect try_publish(clearing)
      == CommandResult { stdout: "waiting for 2025010700/013/wind.npy\n" }

    lose(12, "rain_total.npy")
    put_hours(run_b, 7, 7)
    publish(clearing)
  })
}

test "what a crash left of the next hour doesn't cost a run the one that it carries on from" {
  with_overtaken_end(() => {
    is_overtaken = each(false, true)
    if is_overtaken { put_hours(run_b, 7, 7) }
    if each(false, true) { lose(12, "wind.npy") }
    publish(clearing)
    write_file("store/runs/2025010700/013/rain_total.npy", samples.npy([13.0]))
    publish(clearing)

    put_hours(run_a, 13, 14)
    publish(clearing)
    expect rain_between(12, 14) == [if is_overtaken { 11.0 } else { 2.0 }]
  })
}

test "a furthest hour that was damaged as the views were lost is shown only once it's restored" {
  with_tool(() => {
    put_hours(run_a, 1, 12)
    publish(clearing)
    for lost in ["views", "published.json"] { remove_all("store/{lost}") }
    lose(12, "wind.npy")
    put_hours(run_a, 13, 13)
    expect try_publish(clearing).stderr == "{not_restored}waiting for 2025010700/012/wind.npy\n"
    expect series("wind").size == 11

    points.put_field(run_a, 12, "wind", 1.0)
    publish(clearing)
    expect rain_between(0, 13) == [13.0]
  })
}

// Run A's seventh to ninth hours have left the view, and are still stored.
fn with_overtaken_hours(options: Str, scene: fn()) {
  with_tool(() => {
    put_hours(run_a, 1, 10)
    publish(options)
    put_hours(run_b, 1, 3)
    publish(options)
    scene()
  })
}

test "an hour is restored though the overtaken one before it has lost its total too" {
  with_overtaken_hours("", () => {
    for lead in [9, 10] { lose(lead, "rain_total.npy") }
    put_hours(run_a, 11, 12)
    publish()
    expect status() == CommandResult { stdout: view_text(3, [(7, 9, run_b), (10, 12, run_a)]) }
    expect rain_between(6, 12) == [33.0]
  })
}

// Any of the four files may be lost, in each hour from the fifth to the tenth.
test "whatever is lost in and out of the view, an unchanged inbox restores the view" (
  losses: [Bool; 24],
) {
  set_time_limit(300s)
  with_overtaken_hours("--past 2", () => {
    for index, is_lost in losses {
      if is_lost { lose(5 + index / 4, every_file[index % 4]) }
    }

    put_hours(run_a, 11, 11)
    publish("--past 2")
    expect status().exit_code == 0 and series("rain") == [1.0, 1.0, 10.0, 10.0, 10.0, 1.0, 1.0]
    expect series("rain_total") == [5.0, 6.0, 10.0, 20.0, 30.0, 10.0, 11.0]
  })
}

test "an hour that still has its rain needs no more than if the overtaken ones had been pruned" {
  with_overtaken_hours("--clear --past 2", () => {
    for lead in 6..=10 { lose(lead, "rain_total.npy") }
    lose(9, "wind.npy")
    for lead in [6, 9, 10] { points.put_field(run_a, lead, "rain_total", F32(lead)) }
    publish("--past 2")
    expect series("rain_total") == [5.0, 6.0, 10.0, 20.0, 30.0, 10.0]
  })
}

test "lost rain isn't derived from an overtaken hour's total that has changed" {
  with_overtaken_hours("--clear", () => {
    first_lost = each(7..=9)
    first_delivered = each(first_lost..=9)
    for lead in first_lost..=9 { lose(lead, "rain_total.npy") }
    for lead in first_delivered..=9 { points.put_field(run_a, lead, "rain_total", F32(lead) + 0.5) }
    lose(10, "rain.npy")
    put_hours(run_a, 10, 10)
    expect try_publish().exit_code == 1 and not files_at(10).has("rain.npy")

    put_hours(run_a, first_lost, 9)
    publish()
    expect rain_between(9, 10) == [1.0]
  })
}

test "totals that have changed together are shown by an overtaken hour's rain" {
  with_overtaken_hours("", () => {
    for lead in [9, 10] {
      lose(lead, "rain_total.npy")
      points.put_field(run_a, lead, "rain_total", F32(lead) + 0.5)
    }

    expect try_publish().exit_code == 1 and not files_at(10).has("rain_total.npy")
  })
}
