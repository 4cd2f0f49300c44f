// Tells a rerun by a file that differs from its stored copy. Such a file may leave the inbox before
// the rest of its rerun, so the store notes it, by an empty file in reruns/.
import io
import ./grids { Grid }
import ./hours { Hour }
import ./inbox { Holdup, Inbox }
import ./notices { Notice }
import ./runs

const folder = "reruns"

data Note { hour: Hour, field: Text }

// Such as reruns/2027010700.006.rain_total.
fn path_of(hour: Hour, field: Str) -> Text { "{folder}/{hour.name().replace("/", ".")}.{field}" }

fn parse_note(name: Str) -> Note? {
  (hour_name, field) = name.cut_last('.')
  Note { hour: try hours.parse_hour(hour_name.replace(".", "/")), field: try field }
}

fn notes(store: io.Folder) -> List<Note> {
  if store.stat(folder)?.kind != :folder { return [] }
  store.list_names(folder).filter_map(name => parse_note(name))
}

pub fn is_noted(store: io.Folder, hour: Hour, field: Str) -> Bool {
  store.exists(path_of(hour, field))
}

// Whether any file is noted, of this hour or an earlier one of its run.
pub fn is_noted_up_to(store: io.Folder, hour: Hour) -> Bool {
  notes(store).any(note => note.hour.run == hour.run and note.hour.valid <= hour.valid)
}

// Whether this grid has passed `check`, as that field of that hour.
pub spec fn was_unchanged(hour: Hour, field: Str, grid: Grid) -> Bool {
  any check(_, _, asked, name, stored) returned _ {
    asked == hour and name == field and identical(stored, grid)
  }
}

// Fails unless the field's file is what was stored, or has gone without being noted.
pub fn check(store: io.Folder, source: Inbox, hour: Hour, field: Str, stored: Grid) {
  claim if succeeds {
    inbox.was_same(hour, field, stored)
      or (inbox.was_gone(hour, field) and is_noted(hour: hour, field: field) returned false)
  }

  claim if Inbox.compare returned :same or is_noted returned false { succeeds }
  claim after Inbox.compare returned :different { save_note(hour: hour, field: field) called }

  match source.compare(hour, field, stored) {
    :same => return
    :gone => if not is_noted(store, hour, field) { return }
    :different => {}
  }

  reason = "differs from its stored copy, so it may be from a rerun"
  save_note(store, hour, field) catch e {
    fail Holdup.refused(inbox.file_name(hour, field), "{reason}, and can't be noted: {e.reason}")
  }

  fail Holdup.refused(inbox.file_name(hour, field), reason)
}

fn save_note(store: io.Folder, hour: Hour, field: Str) {
  if store.exists(path_of(hour, field)) {
    store.sync(folder)  // The process that saved it may have been killed before its sync.
  } else {
    store.make_folders(folder)
    store.save(path_of(hour, field), "")
  }
}

// Forgets each file that has been delivered with the stored values, or whose stored copy has gone.
pub fn forget_settled(store: io.Folder, source: Inbox, edit log: List<Notice>) {
  claim before io.Folder.remove(_, path, _) {
    any runs.read_field(_, hour, field) returned stored {
      path == path_of(hour, field) and if stored is some(grid) { inbox.was_same(hour, field, grid) }
    }
  }

  claim never uses files except [files.read, io.Folder.remove]

  for note in notes(store) {
    {
      if note.is_settled(store, source) { store.remove(path_of(note.hour, note.field)) }
    } catch e {
      log.push(:problem(e.unquoted()))
    }
  }
}

fn Note.is_settled(self, store: io.Folder, source: Inbox) -> Bool {
  stored = runs.read_field(store, @hour, @field) else return true
  found = source.compare(@hour, @field, stored) catch Holdup(_) { return false }
  found is :same
}
