// Plays the model and the readers with grids of one point, for the tests that give exact amounts.
import server/scenarios { CommandResult, write_file }
import ./samples { npy }
import ./scenes

pub const run_a = "2025010700"
pub const run_b = "2025010706"
pub const run_c = "2025010712"
pub const run_d = "2025010718"
pub const tolerant = "--rain-tolerance 3.3e38"
pub const is_rerun = "differs from its stored copy, so it may be from a rerun\n"

pub fn put_field(run: Str, lead: Int, field: Str, value: F32) {
  write_file("in/{run}/{lead.zero_pad(3)}/{field}.npy", npy([value]))
}

pub fn put_hour(run: Str, lead: Int, total: F32, wind: F32 = 1.0) {
  put_field(run, lead, "rain_total", total)
  put_field(run, lead, "wind", wind)
}

// Delivers a run's first hours.
pub fn put_totals(run: Str, totals: [F32]) {
  for index, total in totals { put_hour(run, index + 1, total) }
}

// Delivers a stretch of a run's hours. A's totals rise by 1 an hour, B's by 10 and others' by 100.
pub fn put_hours(run: Str, first: Int, last: Int) {
  rate = if run == run_a { 1 } else if run == run_b { 10 } else { 100 }
  for lead in first..=last { put_hour(run, lead, F32(rate * lead)) }
}

// The name of the time that's this many hours after run A's start.
pub fn at(time: Int) -> Text {
  "202501{(7 + time / 24).zero_pad(2)}{(time % 24).zero_pad(2)}"
}

// How a view is described. Each stretch is its first time, its last and its run.
pub fn view_text(number: Int, stretches: [(Int, Int, Str)]) -> Text {
  var text = "view {number}\n"
  for (first, last, run) in stretches { text += "  {at(first)} to {at(last)} from run {run}\n" }
  text
}

pub fn published(number: Int, stretches: [(Int, Int, Str)]) -> Text {
  "published {view_text(number, stretches)}"
}

// View 1 has twelve hours of run A, and view 2 has three of run B in their midst.
pub fn publish_two_views(options: Str = "--past 6") {
  put_hours(run_a, 1, 12)
  scenes.publish(options)
  put_hours(run_b, 1, 3)
  scenes.publish(options)
}

// Every hour is cleared, and none of run A's is left in a view.
pub fn publish_overtaken_run() {
  put_hours(run_a, 1, 8)
  scenes.publish("--clear --keep 1")
  put_hours(run_b, 1, 3)
  scenes.publish("--clear --keep 1")
}

// The files that these hours are delivered as.
pub fn files_of(run: Str, leads: [Int]) -> List<Text> {
  leads.flat_map(lead => {
    ["rain_total", "wind"].map(field => "{run}/{lead.zero_pad(3)}/{field}.npy")
  })
}

pub const every_file = ["manifest.json", "rain.npy", "rain_total.npy", "wind.npy"]

// Removes a file from one of run A's stored hours.
pub fn lose_stored(lead: Int, file: Str) {
  scenes.remove_all("store/runs/2025010700/{lead.zero_pad(3)}/{file}")
}

pub fn stored_files_at(lead: Int) -> List<Text> {
  scenes.names_in("store/runs/2025010700/{lead.zero_pad(3)}")
}

// A field's value in each hour of the current view.
pub fn series(field: Str) -> List<F32> {
  scenes.names_in("store/current")
    .flat_map(name => scenes.values_in("store/current/{name}/{field}.npy"))
}

pub fn rain_between(from: Int, to: Int) -> List<F32> {
  expect scenes.try_rain(at(from), at(to)).exit_code == 0
  scenes.values_in("sum.npy")
}

pub fn is_current(view: Int) -> Bool { scenes.status().stdout.starts_with("view {view}\n") }

// The files that a pass has reported as a rerun's, such as 2025010700/001/wind.npy.
pub fn reported_reruns(outcome: CommandResult) -> List<Text> {
  outcome.stderr.lines().filter_map(line => {
    before = try line.strip_suffix(is_rerun.trim())
    copy (try before.words().last())
  })
}
