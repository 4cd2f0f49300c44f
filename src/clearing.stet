// Finds the files in the inbox that readers have been given, and has them removed.
import io
import ./hours { Hour }
import ./inbox { FieldName }
import ./notices { Notice }
import ./record
import ./removing { Remover }
import ./reruns
import ./runs
import ./views

// One file in the inbox.
data Delivery { hour: Hour, field: FieldName }

// It goes by what readers have, and not by the view that the pass chose, which they may not have
// got. A file that can't be cleared doesn't hold up the others.
pub fn clear_inbox(path: Path, store: io.Folder, edit log: List<Notice>) {
  // A file is cleared only if `current` led to a view with a link to its hour, and that was whole.
  claim before Remover.remove_if_same(_, hour, _, _) { was_given(hour) }

  // By then a power cut can't take the hour, or the flip, from readers.
  claim before Remover.remove_if_same(_, hour, _, _) {
    runs.was_synced("") and any runs.sync(_, synced) returned _ { synced.has(hour) }
  }

  // It's a field that the hour was stored with, and it's compared with that field's stored copy.
  claim before Remover.remove_if_same(_, hour, field, stored) {
    was_stored_with(hour, field) and runs.was_found(hour, field, stored)
  }

  // Every file that's found is tried, whatever becomes of the others.
  claim if succeeds {
    after uncleared returned found {
      every file in found { Delivery.clear(file) called }
    }
  }

  claim if fails { Delivery.clear never called }

  given = given_hours(store)
  remover = Remover.open(path) catch e {
    log.push_unique(:problem(e.unquoted()))
    return
  }

  due = uncleared(remover, store, given, edit log)
  if due.is_empty() { return }

  // A process that restored an hour, or flipped the view, may have been killed before its sync.
  runs.sync(store, Set.of(due.map(file => file.hour)).keys())

  var count = 0
  for index, file in due {
    invariant every done in due[..index] { Delivery.clear(done) called }

    if file.clear(remover, store, edit log) { count += 1 }
  }

  if count > 0 { log.push(:tally("files cleared: {count}")) }
}

spec fn was_given(hour: Hour) -> Bool {
  runs.is_whole(hour: hour) returned true
    and last views.current returned current
    and any views.read_links(_, number) returned links {
      current == number and links.hours.has(hour)
    }
}

// The hours that are whole in the current view.
fn given_hours(store: io.Folder) -> List<Hour> {
  claim if succeeds {
    every hour in result { was_given(hour) }
  }

  number = views.current(store) else return []
  links = views.check_links(store, number, record.load(store))
  whole = runs.survey(store).whole
  links.hours.filter(hour => whole.has(hour))
}

spec fn was_stored_with(hour: Hour, field: Str) -> Bool {
  any runs.recorded_fields(_, asked) returned some(fields) {
    asked == hour and any recorded in fields { recorded == field }
  }
}

// The files that these hours were stored from, and that the inbox still has.
fn uncleared(
  remover: Remover,
  store: io.Folder,
  given: [Hour],
  edit log: List<Notice>,
) -> List<Delivery> {
  claim if succeeds {
    every file in result {
      given.has(file.hour) and was_stored_with(file.hour, file.field)
    }
  }

  var found = List<Delivery>()
  for hour in given {
    for field in runs.recorded_fields(store, hour) else [] {
      file = Delivery { hour, field }
      is_there = remover.has_uncleared(hour, field) catch e {
        log.push(file.problem("{e.reason}"))
        continue
      }

      if is_there { found.push(file) }
    }
  }

  found
}

// Returns whether it was removed.
fn Delivery.clear(self, remover: Remover, store: io.Folder, edit log: List<Notice>) -> Bool {
  stored = {
    // An original that has only just arrived stays until the next pass has seen it end the rerun.
    if reruns.is_noted(store, @hour, @field) { return false }
    runs.read_field(store, @hour, @field)
  } catch e {
    log.push(@problem(e.unquoted()))
    return false
  }

  grid = stored else return false
  remover.remove_if_same(@hour, @field, grid) catch e {
    log.push(@problem("{e.reason}"))
    false
  }
}

fn Delivery.problem(self, cause: Str) -> Notice {
  :problem("{inbox.file_name(@hour, @field)} can't be cleared: {cause}")
}
