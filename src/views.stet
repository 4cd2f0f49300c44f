// The store's views. Each is a numbered folder with one link for each hour, so an hour's fields
// can't come from two runs. Readers follow the link `current` to the latest.
import error
import file_details
import io
import ./hours { Hour, Time }
import ./join { View }
import ./record { Record }
import ./runs

pub const folder = "views"
const current_link = "current"
const next_link = ".next"
const draft = "views/.draft"
const trash = "views/.trash"

pub fn path_of(number: Int) -> Text { "{folder}/{number.zero_pad(6)}" }

fn parse_path(path: Str) -> Int? {
  number = try (try path.strip_prefix("{folder}/")).parse_digits(10)
  if path_of(number) == path { number } else { none }
}

fn number_of(name: Str) -> Int? { parse_path("{folder}/{name}") }

// Oldest first.
pub fn numbers(store: io.Folder) -> List<Int> {
  claim if succeeds {
    every later in 0..result.size {
      every earlier in 0..later { result[earlier] < result[later] }
    }
  }

  // No view in the store is overlooked.
  claim if succeeds {
    any io.Folder.list_names(_, path) returned names {
      path == folder and every name in names {
        if number_of(name) is some(number) { result.has(number) }
      }
    }
  }

  Set.of(store.list_names(folder).filter_map(name => number_of(name))).keys().sorted()
}

pub fn number_after(store: io.Folder, highest: Int) -> Int {
  if highest.checked_add(1) is some(next) { return next }
  view = store.name_of(path_of(highest))
  fail error.other("no view can follow {view}, which has the highest number")
}

// The last view that was made, which is empty and has no number if there's none.
pub data Latest {
  number: Int?,
  view: View,
  is_intact: Bool,  // its folder still has just these links
  is_recorded: Bool,
  foreign: List<Text> = [],
}

// A view is recorded after it's made, so a crash may leave one that's later than the record.
pub fn latest(store: io.Folder, recorded: Record?) -> Latest {
  // Whatever has become of the links, it has all that was recorded.
  claim if succeeds and recorded is some(known) {
    result.number is some(number)
      and number >= known.number
      and every _, hour in known.view.by_time { result.view.is_up_to(hour.run, hour.valid) }
  }

  claim if succeeds and result.is_recorded {
    recorded is some(known) and result.number == known.number and result.view == known.view
  }

  // No view in the store is later, and one that isn't recorded is known by its links.
  claim if succeeds {
    last numbers returned all
      and if all.last() is some(highest) {
        result.number is some(number)
          and number >= highest
          and (result.is_recorded or any read_links(_, asked) returned links {
            asked == highest
              and every hour in links.hours { result.view.is_up_to(hour.run, hour.valid) }
          })
      }
  }

  // It has no other hours.
  claim if succeeds {
    every _, hour in result.view.by_time {
      (recorded is some(known) and known.view.shows(hour))
        or any read_links(_, asked) returned links {
          result.number == asked and links.hours.has(hour)
        }
    }
  }

  // It's intact only if it's in the store, with a link for each hour, and no other.
  claim if succeeds and result.is_intact and result.number is some(number) {
    any read_links(_, asked) returned links {
      asked == number
        and links.foreign.is_empty()
        and (every _, hour in result.view.by_time { links.hours.has(hour) })
        and every hour in links.hours { result.view.shows(hour) }
    }
  }

  highest = numbers(store).last()
  if recorded is some(known) and not (highest is some(last) and last >= known.number) {
    return Latest { number: known.number, view: known.view, is_intact: false, is_recorded: true }
  }

  links = if highest is some(number) { check_links(store, number, recorded) } else { Links {} }
  is_recorded = links.recorded is not none
  view = links.recorded else match recorded {
    some(known) => known.view.followed_by(links.hours)
    none => join.join(links.hours)
  }

  is_intact = links.foreign.is_empty() and view.in_order() == links.hours
  Latest { number: highest, view, is_intact, is_recorded, foreign: links.foreign }
}

// Whether readers have the last view in the store, and it has no gap or foreign link.
pub fn shows_no_loss(store: io.Folder) -> Bool {
  Latest { number, view, is_intact, .. } = latest(store, none)
  current(store) == number
    and is_intact
    and not view.by_time.is_empty()
    and view.lost_hours().is_empty()
}

// The view that readers are sent to.
pub fn current(store: io.Folder) -> Int? {
  if store.stat(current_link) is none { return none }
  target = link_target(store, current_link) else fail foreign(store, current_link)
  number = parse_path(target) else fail foreign(store, current_link)
  number
}

// What's in a view's folder, and what should be.
pub data Links {
  hours: List<Hour> = [],    // in order of time
  foreign: List<Text> = [],  // the paths of any links that the publisher didn't make
  recorded: View? = none,    // what the record has, if this is the recorded view
}

// The hours that the view should have links to, and doesn't.
pub fn Links.lost(self) -> List<Hour> {
  expected: List<Hour> = if @recorded is some(view) { view.in_order() } else { [] }
  unlinked = expected.filter(hour => not @hours.has(hour))

  // Without a record, or in a view that was recorded with a gap, only later hours show what's lost.
  unlinked + join.join(@hours + unlinked).lost_hours()
}

// Fails if there's a link that might lead to some other hour.
pub fn linked_hours(store: io.Folder, number: Int) -> List<Hour> {
  // No link is overlooked: each time in the folder gives an hour.
  claim if succeeds {
    any io.Folder.list_names(_, path) returned names {
      path == path_of(number) and every name in names {
        hours.parse_time(name) is none or any read_link(_, view, link) returned some(hour) {
          view == number and link == name and result.has(hour)
        }
      }
    }
  }

  links = read_links(store, number)
  if links.foreign.first() is some(link) { fail foreign(store, link) }
  links.hours
}

// Reads a view's links, and weighs them against the record.
pub fn check_links(store: io.Folder, number: Int, recorded: Record?) -> Links {
  weigh(read_links(store, number), number, recorded)
}

// The same, but a view whose folder has gone has no links, and isn't a failure.
pub fn check_links_if_any(store: io.Folder, number: Int, recorded: Record?) -> Links {
  links = if store.exists(path_of(number)) { read_links(store, number) } else { Links {} }
  weigh(links, number, recorded)
}

// If this view is the recorded one, even a link of the right form may be known to be foreign.
fn weigh(take links: Links, number: Int, recorded: Record?) -> Links {
  known = recorded else return links
  if known.number != number { return links }

  others = links.hours.filter(hour => not known.view.shows(hour))
  Links {
    hours: links.hours.filter(hour => known.view.shows(hour)),
    foreign: links.foreign + others.map(hour => link_path(number, hours.time_name(hour.valid))),
    recorded: known.view,
  }
}

spec fn Links.accounts_for(self, number: Int, name: Str) -> Bool {
  hours.parse_time(name) is none or any read_link(_, view, link) returned found {
    view == number
      and link == name
      and if found is some(hour) { @hours.has(hour) } else { not @foreign.is_empty() }
  }
}

fn read_links(store: io.Folder, number: Int) -> Links {
  claim if succeeds {
    any io.Folder.list_names(_, path) returned names {
      path == path_of(number) and every name in names { result.accounts_for(number, name) }
    }
  }

  var links = Links {}
  names = store.list_names(path_of(number))
  for index, name in names {
    invariant every done in names[..index] { links.accounts_for(number, done) }

    link = link_path(number, name)
    if hours.parse_time(name) is none and store.stat(link)?.kind != :link { continue }
    match read_link(store, number, name) {
      some(hour) => links.hours.push(hour)
      none => links.foreign.push(link)
    }
  }

  links
}

// Accepts only the link that `add` makes for an hour, so a time can't lead to another time's files.
fn read_link(store: io.Folder, number: Int, name: Str) -> Hour? {
  claim if succeeds and result is some(hour) {
    name == hours.time_name(hour.valid) and any link_target(_, link) returned some(target) {
      link == "{path_of(number)}/{name}" and target == target_for(hour)
    }
  }

  target = try link_target(store, link_path(number, name))
  hour = try hours.parse_hour(target.trim_prefix("../../{runs.folder}/"))
  if name == hours.time_name(hour.valid) and target == target_for(hour) { hour } else { none }
}

fn link_path(number: Int, name: Str) -> Text { "{path_of(number)}/{name}" }

fn target_for(hour: Hour) -> Text { "../../{runs.path_of(hour)}" }

// Returns none if it isn't a link.
fn link_target(store: io.Folder, link: Str) -> Text? {
  target = file_details.link_target_in(store, link) catch io.Error { reason: :invalid, .. } {
    return none
  }

  target.utf8_lossy()
}

pub fn foreign(store: io.Folder, link: Str) -> error.Error {
  error.other("{store.name_of(link)} isn't a link that the publisher made")
}

fn draft_link(at: Time) -> Text { "{draft}/{hours.time_name(at)}" }

spec fn was_linked(at: Time, hour: Hour) -> Bool {
  any file_details.make_symlink_below(_, link, target) returned _ {
    link == draft_link(at) and target == target_for(hour)
  }
}

// The view appears whole or not at all.
pub fn add(store: io.Folder, number: Int, view: View) {
  // It gets its number only when each of its times has a link to that time's hour, and no others.
  claim before file_details.make_symlink_below(_, link, target) {
    any at, hour in view.by_time { link == draft_link(at) and target == target_for(hour) }
  }

  claim before io.Folder.rename(_, from, to, _, _) {
    from == draft
      and to == path_of(number)
      and every at, hour in view.by_time { was_linked(at, hour) }
  }

  // Its links are on the disk by then.
  claim before io.Folder.rename(_, _, _, _, _) {
    after file_details.make_symlink_below returned _ { io.Folder.sync(path: draft) returned _ }
  }

  claim if succeeds { io.Folder.rename returned _ }

  store.remove_tree(draft)
  store.make_folders(draft)
  in_order = view.in_order()
  for index, hour in in_order {
    invariant every done in in_order[..index] { was_linked(done.valid, done) }

    file_details.make_symlink_below(store, draft_link(hour.valid), target_for(hour))
  }

  store.sync(draft)
  store.rename(draft, path_of(number))
}

// Sends readers to a view. The rename leaves no moment at which `current` is missing.
pub fn flip(store: io.Folder, number: Int) {
  // `current` is only ever replaced, by a link to this view, and once the view is on the disk.
  claim before io.Folder.remove(_, path, _) { path != current_link }
  claim before io.Folder.rename(_, from, to, _, _) {
    to == current_link
      and io.Folder.sync(path: folder) returned _
      and any file_details.make_symlink_below(_, link, target) returned _ {
        link == from and target == path_of(number)
      }
  }

  claim if succeeds { io.Folder.rename returned _ }

  store.sync(folder)  // The process that added the view may have been killed before its sync.
  store.remove(next_link)
  file_details.make_symlink_below(store, next_link, path_of(number))
  store.rename(next_link, current_link)
}

// Retains a view until the result is dropped. It doesn't wait, and returns none if there's no lock
// to be had, as when the view is being removed or has gone.
pub fn hold(store: io.Folder, number: Int) -> io.Lock? {
  store.subfolder(path_of(number)).lock(0s, shared: true) catch _ { return none }
}

// A reader holds a view with a shared flock on its folder. The view is renamed first, so that a
// crash can't leave part of it under its number.
pub fn remove_unless_held(store: io.Folder, number: Int) {
  // The view that goes is the one whose lock was free.
  claim before io.Folder.rename(_, from, _, _, _) {
    from == path_of(number)
      and any io.Folder.subfolder(_, path) returned _ { path == from }
      and last io.Folder.lock(shared: false) returned _
  }

  // Nothing is deleted but the trash.
  claim before io.Folder.remove_tree(_, path, _) { path == trash }
  claim never uses files except [
    files.read,
    io.Folder.lock,
    io.Folder.rename,
    io.Folder.remove_tree,
  ]

  _lock = store.subfolder(path_of(number)).lock(0s) catch io.Error { reason: :busy, .. } { return }
  empty_trash(store)
  store.rename(path_of(number), trash)
}

pub fn empty_trash(store: io.Folder) { store.remove_tree(trash) }
