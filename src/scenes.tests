// Plays the model and the readers, for the tests that run main on a simulated machine.
//
// Times here are hours of 7 January 2027. Every value tells where it came from: the wind is
// 100 * run + lead, and it rains run + 1 in each hour.
import io
import server/scenarios { CommandResult, main_host, run_command, write_file }
import ./grids
import ./samples { npy }

pub const options = "--inbox in --store store -f wind"

pub fn name_of(time: Int) -> Text { "20270107{time.zero_pad(2)}" }
pub fn folder_of(run: Int, lead: Int) -> Text { "{name_of(run)}/{lead.zero_pad(3)}" }

pub fn deliver_wind(run: Int, lead: Int) {
  write_file("in/{folder_of(run, lead)}/wind.npy", npy([F32(100 * run + lead)]))
}

pub fn deliver_total(run: Int, lead: Int) {
  write_file("in/{folder_of(run, lead)}/rain_total.npy", npy([F32((run + 1) * lead)]))
}

pub fn deliver(run: Int, leads: [Int]) {
  for lead in leads {
    deliver_wind(run, lead)
    deliver_total(run, lead)
  }
}

pub fn try_publish(more: Str = "") -> CommandResult { run_command("publish {options} {more}") }

pub fn publish(more: Str = "") {
  outcome = try_publish(more)
  expect outcome.stderr == "" and outcome.exit_code == 0
}

pub fn names_in(folder: Path) -> List<Text> {
  main_host().run_function(() => io.list_names(folder) catch e {
    if e.reason is :missing { [] } else { panic("{e}") }
  })
}

pub fn remove_all(path: Path) {
  main_host().run_function(() => io.remove_tree(path) catch e { panic("{e}") })
}

pub fn value_in(file: Path) -> F32 {
  main_host()
    .run_function(() => grids.decode(io.read(file.any_links())) catch e { panic("{e}") }).values[0]
}

// Reads a view as a forecaster would, and gives each of its hours as (time, run). It fails the test
// unless all of an hour's fields, and its rain, are that run's for that time.
pub fn read_view(view: Path = "store/current") -> List<(Int, Int)> {
  names_in(view).map(name => {
    time = name.trim_prefix("20270107").to_int() else panic("{name} isn't a time")
    wind = value_in("{view}/{name}/wind.npy").to_int() else panic("the wind isn't a number")
    (run, lead) = (wind / 100, wind % 100)
    expect run + lead == time
    expect value_in("{view}/{name}/rain_total.npy") == F32((run + 1) * lead)
    expect value_in("{view}/{name}/rain.npy") == F32(run + 1)
    (time, run)
  })
}
