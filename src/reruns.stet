// Tells a rerun by a file that differs from its stored copy. Such a file may leave the inbox before
// the rest of its rerun, so the store notes it, by an empty file in reruns/.
import io
import ./grids { Grid }
import ./hours { Hour }
import ./inbox { Holdup, Inbox, rain_field, total_field }
import ./notices { Notice }
import ./runs

const folder = "reruns"

data Note { hour: Hour, field: Text }

// Such as reruns/2027010700.006.rain_total.
fn path_of(hour: Hour, field: Str) -> Text { "{folder}/{hour.name().replace("/", ".")}.{field}" }

fn parse_note(name: Str) -> Note? {
  (hour_name, field) = name.cut_last('.')
  Note { hour: try hours.parse_hour(hour_name.replace(".", "/")), field: try field }
}

fn notes(store: io.Folder) -> List<Note> {
  if store.stat(folder)?.kind != :folder { return [] }
  store.list_names(folder).filter_map(name => parse_note(name))
}

pub fn is_noted(store: io.Folder, hour: Hour, field: Str) -> Bool {
  store.exists(path_of(hour, field))
}

// Whether any file is noted, of this hour or an earlier one of its run.
fn is_noted_up_to(store: io.Folder, hour: Hour) -> Bool {
  notes(store).any(note => note.hour.run == hour.run and note.hour.valid <= hour.valid)
}

// Whether the store was asked for this hour's total, and had none that differs from the inbox's.
pub spec fn was_total_compared(hour: Hour) -> Bool {
  any runs.read_field(_, source, field) returned stored {
    source == hour
      and field == total_field
      and if stored is some(grid) { was_unchanged(hour, total_field, grid) }
  }
}

// Fails if the inbox shows a rerun of this hour, given the fields of it that survive in the store.
// A rerun has the same folders as the original, so only its values can give it away.
pub fn check_hour(store: io.Folder, source: Inbox, hour: Hour, surviving: Map<Text, Grid>) {
  claim if succeeds {
    every field, grid in surviving { field == rain_field or was_unchanged(hour, field, grid) }
  }

  claim if succeeds and inbox.needs_rain(surviving) and hour.previous() is some(previous) {
    was_total_compared(previous)
  }

  claim every runs.surviving_fields(_, earlier) returned _ { earlier.valid < hour.valid }

  check_fields(store, source, hour, surviving)
  if inbox.needs_rain(surviving) and hour.previous() is some(previous) {
    check_total(store, source, previous)
  }
}

// Fails if the inbox shows a rerun of this hour's total. If the store has lost that total, the
// inbox's stands in, so what's left is compared instead, back to the nearest stored total.
pub fn check_total(store: io.Folder, source: Inbox, hour: Hour) {
  claim if succeeds { was_total_compared(hour) }
  claim every runs.surviving_fields(_, asked) returned _ { asked.valid <= hour.valid }

  var compared = hour
  loop {
    invariant compared.valid <= hour.valid and (compared == hour or was_total_compared(hour))

    if runs.read_field(store, compared, total_field) is some(stored) {
      return check_field(store, source, compared, total_field, stored)
    }

    // Removing a stand-in doesn't hide a rerun that was noted behind it.
    if not source.has(compared, total_field) and not is_noted_up_to(store, compared) { return }
    check_fields(store, source, compared, runs.surviving_fields(store, compared))
    compared = compared.previous() else return
  }
}

fn check_fields(store: io.Folder, source: Inbox, hour: Hour, stored: Map<Text, Grid>) {
  for field, grid in stored {
    if field != rain_field { check_field(store, source, hour, field, grid) }
  }
}

// Whether this grid has passed `check_field`, as that field of that hour.
pub spec fn was_unchanged(hour: Hour, field: Str, grid: Grid) -> Bool {
  any check_field(_, _, asked, name, stored) returned _ {
    asked == hour and name == field and identical(stored, grid)
  }
}

// Fails unless the field's file is what was stored, or has gone without being noted.
fn check_field(store: io.Folder, source: Inbox, hour: Hour, field: Str, stored: Grid) {
  claim if succeeds {
    inbox.was_same(hour, field, stored)
      or (inbox.was_gone(hour, field) and is_noted(hour: hour, field: field) returned false)
  }

  claim if Inbox.compare returned :same or is_noted returned false { succeeds }
  claim after Inbox.compare returned :different { save_note(hour: hour, field: field) called }

  match source.compare(hour, field, stored) {
    :same => return
    :gone => if not is_noted(store, hour, field) { return }
    :different => {}
  }

  reason = "differs from its stored copy, so it may be from a rerun"
  save_note(store, hour, field) catch e {
    fail Holdup.refused(inbox.file_name(hour, field), "{reason}, and can't be noted: {e.reason}")
  }

  fail Holdup.refused(inbox.file_name(hour, field), reason)
}

fn save_note(store: io.Folder, hour: Hour, field: Str) {
  if store.exists(path_of(hour, field)) {
    store.sync(folder)  // The process that saved it may have been killed before its sync.
  } else {
    store.make_folders(folder)
    store.save(path_of(hour, field), "")
  }
}

// Forgets each file that has been delivered with the stored values, or whose stored copy has gone.
pub fn forget_settled(store: io.Folder, source: Inbox, edit log: List<Notice>) {
  claim before io.Folder.remove(_, path, _) {
    any runs.read_field(_, hour, field) returned stored {
      path == path_of(hour, field) and if stored is some(grid) { inbox.was_same(hour, field, grid) }
    }
  }

  claim never uses files except [files.read, io.Folder.remove]

  for note in notes(store) {
    {
      if note.is_settled(store, source) { store.remove(path_of(note.hour, note.field)) }
    } catch e {
      log.push(:problem(e.unquoted()))
    }
  }
}

fn Note.is_settled(self, store: io.Folder, source: Inbox) -> Bool {
  stored = runs.read_field(store, @hour, @field) else return true
  found = source.compare(@hour, @field, stored) catch Holdup(_) { return false }
  found is :same
}
