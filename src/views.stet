// The store's views. Each is a numbered folder with one link for each hour, so an hour's fields
// can't come from two runs. Readers follow the link `current` to the latest.
import error
import file_details
import io
import ./hours { Hour }
import ./join { View }
import ./runs

pub const folder = "views"
const current_link = "current"
const next_link = ".next"
const draft = "views/.draft"
const trash = "views/.trash"

pub fn path_of(number: Int) -> Text { "{folder}/{number.zero_pad(6)}" }

fn parse_path(path: Str) -> Int? {
  number = try (try path.strip_prefix("{folder}/")).parse_digits(10)
  if path_of(number) == path { number } else { none }
}

// Oldest first.
pub fn numbers(store: io.Folder) -> List<Int> {
  store.list_names(folder).filter_map(name => parse_path("{folder}/{name}")).sorted()
}

// The view that readers are sent to.
pub fn current(store: io.Folder) -> Int? {
  if store.stat(current_link) is none { return none }
  number = parse_path(link_target(store, current_link)) else fail foreign(store, current_link)
  number
}

// The hours that a view links to, in order of time.
pub fn linked_hours(store: io.Folder, number: Int) -> List<Hour> {
  names = store.list_names(path_of(number)).filter(name => hours.parse_time(name) is not none)
  names.map(name => {
    link = "{path_of(number)}/{name}"
    parse_link(name, link_target(store, link)) else fail foreign(store, link)
  })
}

fn target_for(hour: Hour) -> Text { "../../{runs.path_of(hour)}" }

// Accepts only the link that `add` makes for an hour, so a time can't lead to another time's files.
fn parse_link(name: Str, target: Str) -> Hour? {
  hour = try hours.parse_hour(target.trim_prefix("../../{runs.folder}/"))
  if name == hours.time_name(hour.valid) and target == target_for(hour) { hour } else { none }
}

fn link_target(store: io.Folder, link: Str) -> Text {
  target = file_details.link_target_in(store, link) catch io.Error { reason: :invalid, .. } {
    fail foreign(store, link)
  }

  target.utf8_lossy()
}

fn foreign(store: io.Folder, link: Str) -> error.Error {
  error.other("{store.name_of(link)} isn't a link that the publisher made")
}

// The view appears whole or not at all.
pub fn add(store: io.Folder, number: Int, view: View) {
  store.remove_tree(draft)
  store.make_folders(draft)
  for hour in view.in_order() {
    link = "{draft}/{hours.time_name(hour.valid)}"
    file_details.make_symlink_below(store, link, target_for(hour))
  }

  store.sync(draft)
  store.rename(draft, path_of(number))
}

// Sends readers to a view. The rename leaves no moment at which `current` is missing.
pub fn flip(store: io.Folder, number: Int) {
  store.sync(folder)  // The process that added the view may have been killed before its sync.
  store.remove(next_link)
  file_details.make_symlink_below(store, next_link, path_of(number))
  store.rename(next_link, current_link)
}

// A reader holds a view with a shared flock on its folder. The view is renamed first, so that a
// crash can't leave part of it under its number.
pub fn remove_unless_held(store: io.Folder, number: Int) {
  _lock = store.subfolder(path_of(number)).lock(0s) catch io.Error { reason: :busy, .. } { return }
  empty_trash(store)
  store.rename(path_of(number), trash)
}

pub fn empty_trash(store: io.Folder) { store.remove_tree(trash) }
