// Deletes deliveries from the inbox. No other code may change it, and clearing.stet chooses which.
import io
import ./grids { Grid }
import ./hours { Hour }
import ./inbox { file_name }

// The inbox, opened so that files can be removed.
pub type Remover { folder: io.Folder }

pub fn Remover.open(path: Path) -> Remover { Remover { folder: io.Folder.open_to_edit(path) } }

// Removes the field's file if it's what was stored, and returns whether it did. Any other has to
// stay, since it may be the only sign of a rerun.
pub fn Remover.remove_if_same(self, hour: Hour, field: Str, stored: Grid) -> Bool {
  // No delivery is lost: what's removed has the stored values, or the model has replaced it.
  claim before io.Folder.remove(_, path, _) {
    path == aside(file_name(hour, field))
      and (was_read_as(path, stored) or any io.Folder.rename_new(_, from, _, _, _) failed e {
        from == path and e.reason is :exists
      })
  }

  // No other file is touched.
  claim before io.Folder.rename(_, from, to, _, _) {
    from == "{hour.name()}/{field}.npy" and to == aside(from)
  }

  claim before io.Folder.rename_new(_, from, to, _, _) {
    to == "{hour.name()}/{field}.npy" and from == aside(to)
  }

  claim never uses files except [
    files.read,
    io.Folder.remove,
    io.Folder.rename,
    io.Folder.rename_new,
  ]

  file = file_name(hour, field)
  @put_back(file)
  if not @holds(file, stored) { return false }

  // The model may replace it at any moment, so it's checked again under a name that's ours alone.
  @folder.rename(file, aside(file), durable: false) catch io.Error { reason: :missing, .. } {
    return false
  }

  {
    if @holds(aside(file), stored) {
      @folder.remove(aside(file))
      return true
    }
  } catch e {
    @put_back(file)
    fail e
  }

  @put_back(file)
  false
}

// A file's name while it's being cleared.
fn aside(file: Str) -> Text { "{file}.clearing" }

// Whether the field has a file, or one that a crash left aside.
pub fn Remover.has_uncleared(self, hour: Hour, field: Str) -> Bool {
  file = file_name(hour, field)
  @folder.stat(file) is not none or @folder.exists(aside(file))
}

// Undoes setting a file aside. If the model has delivered another since, that one replaces it.
fn Remover.put_back(self, file: Str) {
  if not @folder.exists(aside(file)) { return }
  @folder.rename_new(aside(file), file) catch io.Error { reason: :exists, .. } {
    @folder.remove(aside(file))
  }
}

spec fn was_read_as(file: Str, grid: Grid) -> Bool {
  any io.Folder.read(_, path, _) returned contents {
    path == file and grids.decode(contents) succeeds and grids.decode(contents) == grid
  }
}

// Whether the file is finished, and has this grid.
fn Remover.holds(self, file: Str, grid: Grid) -> Bool {
  contents = inbox.read_if_finished(@folder, file) catch io.Error { reason: :too_large, .. } {
    return false
  }

  finished = contents else return false
  found = grids.decode(finished) catch grids.Flaw(_) { return false }
  found == grid
}
