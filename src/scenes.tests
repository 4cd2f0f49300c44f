// Plays the model and the readers, for the tests that run main on a simulated machine.
//
// Times here are hours of 7 January 2027. Every value tells which run, hour and point it came from.
import file_details
import io
import sim
import server/scenarios { CommandResult, main_host, run_command, write_file }
import ./grids
import ./main
import ./samples { npy }

pub const options = "--inbox in --store store -f wind"

// Gives the scene a new machine, on which its commands run the real main.
pub fn with_tool(scene: fn()) { scenarios.run(main.main, autostart: false, scene) }

pub fn name_of(time: Int) -> Text { "20270107{time.zero_pad(2)}" }
pub fn folder_of(run: Int, lead: Int) -> Text { "{name_of(run)}/{lead.zero_pad(3)}" }

fn at_each_point(value: fn(Int) -> Int) -> List<F32> {
  List.filled_by(3, point => F32(value(point)))
}

pub fn wind_of(run: Int, lead: Int) -> List<F32> {
  at_each_point(point => 10_000 * point + 100 * run + lead)
}

fn rain_at(run: Int, lead: Int, point: Int) -> Int { 100 * run + 10 * lead + point }

pub fn rain_of(run: Int, lead: Int) -> List<F32> {
  at_each_point(point => rain_at(run, lead, point))
}

// This adds up the rain, where the publisher subtracts totals.
pub fn total_of(run: Int, lead: Int) -> List<F32> {
  at_each_point(point => List.filled_by(lead, before => rain_at(run, before + 1, point)).sum())
}

pub fn deliver_wind(run: Int, lead: Int) {
  write_file("in/{folder_of(run, lead)}/wind.npy", npy(wind_of(run, lead)))
}

pub fn deliver_total(run: Int, lead: Int) {
  write_file("in/{folder_of(run, lead)}/rain_total.npy", npy(total_of(run, lead)))
}

pub fn deliver(run: Int, leads: [Int]) {
  for lead in leads {
    deliver_wind(run, lead)
    deliver_total(run, lead)
  }
}

pub fn try_publish(more: Str = "") -> CommandResult { run_command("publish {options} {more}") }

pub fn publish(more: Str = "") {
  outcome = try_publish(more)
  expect outcome.stderr == "" and outcome.exit_code == 0
}

pub fn try_clear(more: Str = "") -> CommandResult { try_publish("--clear {more}") }

pub fn cleared(count: Int, after: Str = "") -> CommandResult {
  CommandResult { stdout: "{after}files cleared: {count}\n" }
}

pub fn status() -> CommandResult { run_command("status --store store") }

pub fn try_rain(from: Str, to: Str, out: Str = "sum.npy") -> CommandResult {
  run_command("rain --store store --from {from} --to {to} --out {out}")
}

// Does something in the middle of a command, at each of its file operations in turn. There have to
// be fewer than `operations`. Returns both results, or none for the act's if the command had ended.
pub fn during<T>(
  command: concurrent fn() -> CommandResult,
  act: concurrent fn() -> T,
  operations: Int,
) -> (CommandResult, T?) {
  operation = each(1..=operations)
  outcomes = sim.pause_at_file_operation(operation, 1m, command, _ => act())
  if operation == operations { expect outcomes.1 is none }  // So no operation was left out.
  outcomes
}

pub fn during_a_pass<T>(
  act: concurrent fn() -> T,
  more: Str = "",
  operations: Int = 400,
) -> (CommandResult, T?) {
  during(() => try_publish(more), act, operations)
}

pub fn names_in(folder: Path) -> List<Text> {
  main_host().run_function(() => io.list_names(folder) catch e {
    if e.reason is :missing { [] } else { panic("{e}") }
  })
}

// Every file in the inbox, such as 2027010700/001/wind.npy, in order.
pub fn inbox_files() -> List<Text> {
  entries = main_host().run_function(() => io.walk("in", _ => true) catch e { panic("{e}") })
  entries.filter(entry => entry.stat.kind is not :folder).map(entry => entry.name).sorted()
}

pub fn remove_all(path: Path) {
  main_host().run_function(() => io.remove_tree(path) catch e { panic("{e}") })
}

pub fn move(from: Path, to: Path) {
  main_host().run_function(() => io.rename(from, to) catch e { panic("{e}") })
}

pub fn make_folder(path: Path) {
  main_host().run_function(() => io.make_folders(path) catch e { panic("{e}") })
}

pub fn make_link(link: Path, target: Path) {
  main_host().run_function(() => file_details.make_symlink(target, link) catch e { panic("{e}") })
}

pub fn open_to_write(file: Path) -> io.File {
  main_host().run_function(() => io.open_to_write(file) catch e { panic("{e}") })
}

pub fn set_mode(path: Path, mode: Int) {
  main_host().run_function(() => file_details.chmod(path, mode) catch e { panic("{e}") })
}

// Denies access to just these paths, until it's called again.
pub fn deny(paths: List<Text>) {
  main_host().edit_disk(disk => { disk.denied = paths })
}

// Puts a link in the store, in place of whatever is there.
pub fn plant(link: Str, target: Str) {
  scenarios.main_host().run_function(() => {
    {
      store = io.Folder.open_to_edit("store")
      store.remove_tree(link)
      file_details.make_symlink_below(store, link, target)
    } catch e {
      panic("{e}")
    }
  })
}

pub fn target_of(link: Path) -> Text {
  target = main_host().run_function(() => file_details.link_target(link) catch e { panic("{e}") })
  target.utf8_lossy()
}

// Where each of a view's links leads, whether or not the hour is there, such as 2027010700/001.
pub fn targets_in(view: Path = "store/current") -> List<Text> {
  names_in(view).map(name => copy target_of("{view}/{name}").trim_prefix("../../runs/"))
}

// Takes a reader's lock on the current view, until the result is dropped.
pub fn hold_current() -> io.Lock {
  main_host().run_function(() => io.lock("store/current/", shared: true) catch e { panic("{e}") })
}

pub fn values_in(file: Path) -> List<F32> {
  main_host()
    .run_function(() => grids.decode(io.read(file.any_links())) catch e { panic("{e}") }).values
}

// Reads a view as a forecaster would, and gives each of its hours as (time, run). It fails the test
// unless all of an hour's fields, and its rain, are that run's for that time.
pub fn read_view(view: Path = "store/current") -> List<(Int, Int)> {
  names_in(view).map(name => {
    time = name.trim_prefix("20270107").to_int() else panic("{name} isn't a time")
    wind = values_in("{view}/{name}/wind.npy")
    run = (wind[0].to_int() else panic("the wind isn't a number")) / 100
    expect wind == wind_of(run, time - run)
    expect values_in("{view}/{name}/rain_total.npy") == total_of(run, time - run)
    expect values_in("{view}/{name}/rain.npy") == rain_of(run, time - run)
    (time, run)
  })
}
