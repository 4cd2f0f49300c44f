// Plays the model and the readers with grids of one point, for the tests that give exact amounts.
import server/scenarios { CommandResult, run_command, write_file }
import ./samples { npy }
import ./scenes

pub const run_a = "2025010700"
pub const run_b = "2025010706"
pub const is_rerun = "differs from its stored copy, so it may be from a rerun\n"

pub fn put_field(run: Str, lead: Int, field: Str, value: F32) {
  write_file("in/{run}/{lead.zero_pad(3)}/{field}.npy", npy([value]))
}

pub fn put_hour(run: Str, lead: Int, total: F32, wind: F32 = 1.0) {
  put_field(run, lead, "rain_total", total)
  put_field(run, lead, "wind", wind)
}

// Delivers a run's first hours.
pub fn put_totals(run: Str, totals: [F32]) {
  for index, total in totals { put_hour(run, index + 1, total) }
}

// A field's value in each hour of the current view.
pub fn series(field: Str) -> List<F32> {
  scenes.names_in("store/current")
    .flat_map(name => scenes.values_in("store/current/{name}/{field}.npy"))
}

pub fn status() -> CommandResult { run_command("status --store store") }

pub fn is_current(view: Int) -> Bool { status().stdout.starts_with("view {view}\n") }
