// Removes the views and the stored hours that nobody needs any more.
import io
import ./hours { Hour }
import ./runs
import ./views

pub type ViewCount = Int where it >= 1

// Retains the latest `keep` views, the current one, and any that a reader has locked.
pub fn expire_views(store: io.Folder, keep: ViewCount) {
  claim before views.remove_unless_held(_, number) {
    last views.current returned current and current != number
  }

  // A view is removed only when at least `keep` later ones are in the store.
  claim before views.remove_unless_held(_, number) {
    last views.numbers returned numbers
      and numbers.size > keep
      and every later in numbers.last_items(keep) { later > number }
  }

  // If a power cut undid the last flip, readers would be sent to a view that's gone.
  claim before views.remove_unless_held(_, _) { runs.was_synced("") }

  store.sync()
  current = views.current(store)
  numbers = views.numbers(store)
  for number in numbers.first_items(max(numbers.size - keep, 0)) {
    if current != number { views.remove_unless_held(store, number) }
  }

  views.empty_trash(store)
}

// Removes each stored hour that no view links to, apart from those that are `still_needed`.
pub fn prune_hours(store: io.Folder, still_needed: [Hour]) {
  // An hour is removed only when every view in the store has been read, and none links to it.
  claim before runs.remove(_, hour) {
    last views.numbers returned retained and every number in retained {
      any views.linked_hours(_, view) returned linked { view == number and not linked.has(hour) }
    }
  }

  // If a power cut brought back a removed view, it would link to hours that are gone.
  claim before runs.remove(_, _) { runs.was_synced(views.folder) }
  claim before runs.remove(_, hour) { not still_needed.has(hour) }

  store.sync(views.folder)
  var kept = Set.of(still_needed)
  numbers = views.numbers(store)
  for index, number in numbers {
    invariant every done in numbers[..index] {
      any views.linked_hours(_, view) returned linked {
        view == done and every hour in linked { kept.has(hour) }
      }
    }

    kept.extend(views.linked_hours(store, number))
  }

  for hour in runs.list(store) {
    if not kept.has(hour) { runs.remove(store, hour) }
  }

  runs.remove_empty_runs(store)
}
