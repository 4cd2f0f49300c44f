// Reads the folder that the model fills, as RUN/LEAD/FIELD.npy, and checks each hour in it.
import io
import ./bounded
import ./grids { Grid }
import ./hours { Hour, Time }
import ./rain

// The model delivers the first of these fields, and the publisher derives the second.
pub const total_field = "rain_total"
pub const rain_field = "rain"

pub type FieldName = Text
  where is_field_name(it), "must be letters, digits, _ or -, and not rain, which is derived"

fn is_field_name(name: Str) -> Bool {
  is_plain = name.bytes.all(byte => byte.is_letter() or byte.is_digit() or byte is '_' | '-')
  is_plain and not name.is_empty() and name != rain_field
}

// What each hour is checked for. It needs a rain total too, whether or not `fields` lists that.
pub data Checks { fields: List<FieldName>, rain_tolerance: rain.Tolerance }

pub fn Checks.needs(self, field: Str) -> Bool {
  field == total_field or field == rain_field or @fields.any(listed => listed == field)
}

// Why an hour can't be published yet.
pub type Holdup = awaited(file: Text) | refused(file: Text, reason: Text)

// Every field of one hour of one run, with its rain. Only this module makes one.
pub type CheckedHour { pub readonly hour: Hour, pub readonly fields: Map<Text, Grid> }
  claim are_finite(@fields)

pub spec fn are_finite(fields: Map<Text, Grid>) -> Bool {
  every _, grid in fields { grid.is_finite() }
}

pub type Inbox { folder: io.Folder }

pub fn Inbox.open(path: Path) -> Inbox { Inbox { folder: io.Folder.open_to_read(path) } }

// Newest first.
pub fn Inbox.runs(self) -> List<Time> {
  @folder.list_names().filter_map(name => hours.parse_time(name)).sorted().reversed()
}

// Those of these runs that have left the inbox. If it `may_be_away`, none has left while it can't
// be reached, or has no run's folder, as an empty mount point hasn't.
pub fn departed(path: Path, known: [Time], may_be_away: Bool) -> List<Time> {
  if not may_be_away {
    return known.filter(run => not io.exists("{path}/{hours.time_name(run)}"))
  }

  // One listing gives both answers, since the inbox may go or come back at any moment.
  entries = Inbox.open(path).folder.list() catch _ { return [] }
  is_there =
    entries.any(entry => entry.stat.kind is :folder and hours.parse_time(entry.name) is not none)
  names = Set.of(entries.map(entry => entry.name))
  known.filter(run => is_there and not names.has(hours.time_name(run)))
}

// The hours that have begun to arrive, whatever is missing before them.
pub fn Inbox.begun_hours(self, run: Time) -> List<Hour> {
  run_name = hours.time_name(run)
  leads = @folder.list_names(run_name) catch io.Error { reason: :missing, .. } { return [] }
  leads.filter_map(lead => hours.parse_hour("{run_name}/{lead}"))
}

pub fn Inbox.read_total(self, hour: Hour) -> rain.Total {
  rain.Total { hour, grid: @read_field(hour, total_field) }
}

// Whether the field has a file, finished or not.
pub fn Inbox.has(self, hour: Hour, field: Str) -> Bool {
  @folder.stat(file_name(hour, field)) is not none
}

pub type Comparison = same | different | gone

// Fails if the field's file is unfinished or bad.
pub fn Inbox.compare(self, hour: Hour, field: Str, stored: Grid) -> Comparison {
  claim if succeeds and result is :same { was_same(hour, field, stored) }
  claim if succeeds and result is :gone { was_gone(hour, field) }
  claim every Inbox.has returned is_there { is_there or (succeeds and result is :gone) }
  claim every Inbox.read_field returned found {
    succeeds and if found == stored { result is :same } else { result is :different }
  }

  if not @has(hour, field) { return :gone }
  if @read_field(hour, field) == stored { :same } else { :different }
}

pub spec fn keeps_all(fields: Map<Text, Grid>, surviving: Map<Text, Grid>) -> Bool {
  every field, grid in surviving {
    fields.get(field) is some(kept) and (identical(kept, grid) or grid == kept)
  }
}

// Whether the hour's rain has to be derived, to replace it or to check a total against it.
pub fn needs_rain(surviving: Map<Text, Grid>) -> Bool {
  not (surviving.has(total_field) and surviving.has(rain_field))
}

// `surviving` is what's left of the hour's stored copy, if that's damaged. Readers may have seen
// those fields, so they stay, and the inbox gives only the rest.
pub fn Inbox.check_hour(
  self,
  hour: Hour,
  before: rain.Total?,
  checks: Checks,
  surviving: Map<Text, Grid> = Map(),
) -> CheckedHour {
  proved require before?.hour == hour.previous(), are_finite(surviving)

  // The hour has every field, and none is read from another hour or another run.
  claim before Inbox.read_field(_, source, _) { source == hour }
  claim if succeeds {
    result.hour == hour
      and result.fields.has(total_field)
      and result.fields.has(rain_field)
      and every field in checks.fields { result.fields.has(field) }
  }

  claim if succeeds {
    every field in checks.fields {
      result.fields[field].shape == result.fields[total_field].shape
    }
  }

  // Its rain is derived from the very total that it holds, and `before`.
  claim if succeeds {
    any rain.hourly(total, earlier, tolerance) returned amounts {
      total.hour == hour
        and identical(earlier, before)
        and identical(tolerance, checks.rain_tolerance)
        and identical(result.fields[total_field], total.grid)
        and identical(result.fields[rain_field], amounts)
    }
  }

  // What survives keeps its values, and each other field is read from the hour's own folder.
  claim if succeeds { keeps_all(result.fields, surviving) }
  claim if succeeds {
    every field, grid in result.fields {
      field == rain_field
        or (checks.needs(field) and was_delivered(hour, field, grid))
        or (surviving.get(field) is some(kept) and identical(kept, grid))
    }
  }

  // A new hour is held up only by a file that's missing or bad, by its rain, or by a field's shape.
  claim if fails and surviving.is_empty() {
    Inbox.read_field failed _
      or rain.hourly failed _
      or any Inbox.read_field(_, _, field) returned total {
        field == total_field and any Inbox.read_field returned grid { grid.shape != total.shape }
      }
  }

  total = @read_total(hour)
  amounts = rain.hourly(total, before, checks.rain_tolerance) catch flaw {
    fail Holdup.refused(file_name(hour, total_field), flaw.message)
  }

  // The total and the rain go together, so one can't be put beside the other of another delivery.
  if surviving.get(total_field) is some(kept) and kept != total.grid { fail changed_total(hour) }
  if surviving.get(rain_field) is some(kept) and kept != amounts { fail changed_total(hour) }

  var fields = surviving
  fields[total_field] = total.grid
  fields[rain_field] = amounts
  @complete_hour(hour, fields, checks)
}

// Reads the other fields of an hour that has its total and its rain.
pub fn Inbox.complete_hour(
  self,
  hour: Hour,
  take known: Map<Text, Grid>,
  checks: Checks,
) -> CheckedHour {
  require known.has(total_field), known.has(rain_field)
  proved require are_finite(known)

  // What's known stays as it is, and each other field is read from the hour's own folder.
  claim if succeeds {
    result.hour == hour
      and (every field, grid in known {
        result.fields.get(field) is some(kept) and identical(kept, grid)
      })
      and every field, grid in result.fields {
        known.has(field) or (checks.needs(field) and was_delivered(hour, field, grid))
      }
  }

  // It has every listed field, in the shape of its total.
  claim if succeeds {
    every field in checks.fields {
      result.fields.get(field) is some(grid) and grid.shape == known[total_field].shape
    }
  }

  // Nothing else holds it up.
  claim if fails {
    Inbox.read_field failed _
      or (any _, grid in known { grid.shape != known[total_field].shape })
      or any Inbox.read_field returned grid { grid.shape != known[total_field].shape }
  }

  var fields = known
  shape = fields[total_field].shape
  for field in checks.fields {
    if not fields.has(field) { fields[field] = @read_field(hour, field) }
    if fields[field].shape != shape {
      fail Holdup.refused(file_name(hour, field), "has another shape than {total_field}")
    }
  }

  CheckedHour { hour, fields }
}

pub fn CheckedHour.total(self) -> rain.Total {
  rain.Total { hour: @hour, grid: @fields[total_field] }
}

pub fn changed_total(hour: Hour) -> Holdup {
  :refused(file_name(hour, total_field), "doesn't agree with the totals and rain that are stored")
}

pub fn file_name(hour: Hour, field: Str) -> Text { "{hour.name()}/{field}.npy" }

// Whether this grid has been read from the inbox, as that field of that hour.
pub spec fn was_delivered(hour: Hour, field: Str, grid: Grid) -> Bool {
  any Inbox.read_field(_, source, name) returned found {
    source == hour and name == field and identical(found, grid)
  }
}

// Whether the inbox has been found to have this same grid as that field of that hour.
pub spec fn was_same(hour: Hour, field: Str, grid: Grid) -> Bool {
  any Inbox.read_field(_, source, name) returned found {
    source == hour and name == field and found == grid
  }
}

pub spec fn was_gone(hour: Hour, field: Str) -> Bool {
  any io.Folder.stat(_, path) returned none { path == "{hour.name()}/{field}.npy" }
}

// Whether the file has been looked at, and no writer was found to have it open.
spec fn was_at_rest(file: Str) -> Bool {
  (any io.Folder.stat(_, path) returned _ { path == file })
    and any io.Folder.is_open_for_writing(_, path) returned is_open {
      path == file and is_open != true
    }
}

fn Inbox.read_field(self, hour: Hour, field: Str) -> Grid {
  // The grid is what's in the file of that name, in that hour's folder.
  claim if succeeds {
    any io.Folder.read(_, path, _) returned contents {
      path == "{hour.name()}/{field}.npy" and identical(grids.decode(contents), result)
    }
  }

  // It was at rest before it was read and afterward, and looked the same each time.
  claim before io.Folder.read(_, path, _) { was_at_rest(path) }
  claim if succeeds {
    after io.Folder.read(_, path, _) returned _ { was_at_rest(path) }
  }

  claim if succeeds {
    every io.Folder.stat returned one {
      every io.Folder.stat returned other { one == other }
    }
  }

  // A file that's finished and well formed is never refused.
  claim every read_if_finished returned contents {
    if contents is some(finished) and grids.decode(finished) succeeds { succeeds }
  }

  file = file_name(hour, field)
  contents = read_if_finished(@folder, file) catch e {
    if e.reason is :too_large { fail Holdup.refused(file, grids.Flaw.too_large.message) }
    fail Holdup.refused(file, "can't be read: {e.reason}")
  }

  finished = contents else fail Holdup.awaited(file)
  grids.decode(finished) catch flaw { fail Holdup.refused(file, flaw.message) }
}

// A writer may give a file its full size before its values, so one that's still open has to wait.
pub fn read_if_finished(folder: io.Folder, file: Str) -> List<u8>? {
  before = try folder.stat(file)
  if folder.is_open_for_writing(file) == true { return none }
  contents = folder.read(file, bounded.max_bytes) catch io.Error {
    reason: :missing | :changed,
    ..,
  } {
    return none
  }

  // A writer that has begun meanwhile either still has the file open, or has changed it.
  if folder.is_open_for_writing(file) == true or folder.stat(file) != before { return none }
  contents
}
