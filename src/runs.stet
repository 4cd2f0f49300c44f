// The store's copies of checked hours, in runs/RUN/LEAD. They're copied and not hard linked, so
// that nothing the model does in its inbox can change what readers see.
import io
import json { Json }
import ./bounded
import ./grids { Grid }
import ./hours { Hour, Time }
import ./inbox { CheckedHour, FieldName }
import ./rain

pub const folder = "runs"
const manifest_name = "manifest.json"
const set_aside_name = ".manifest.json"  // where the manifest waits while its hour is restored

// Says where an hour came from, and the size of each of its files.
data Manifest { run: Text, valid: Text, files: Map<Text, Int> }

Manifest is Json { is_saved = true }

pub fn path_of(hour: Hour) -> Text { "{folder}/{hour.name()}" }

pub fn add(store: io.Folder, checked: CheckedHour) {
  // Each field is saved under its own name in its own hour's folder, and the manifest after them
  // all.
  claim before io.Folder.save(_, file, contents, _, _) {
    if file == "{path_of(checked.hour)}/{manifest_name}" {
      every field, grid in checked.fields {
        any io.Folder.save(_, earlier, saved, _, _) returned _ {
          earlier == "{path_of(checked.hour)}/{field}.npy" and saved == grids.encode(grid)
        }
      }
    } else {
      any field, grid in checked.fields {
        file == "{path_of(checked.hour)}/{field}.npy" and contents == grids.encode(grid)
      }
    }
  }

  claim before io.Folder.save(_, _, _, _, durable) { durable }

  path = path_of(checked.hour)
  store.make_folders(path)

  // An old manifest would make a restored hour look whole before its files were safe on the disk.
  set_aside = "{path}/{set_aside_name}"
  if store.exists("{path}/{manifest_name}") { store.rename("{path}/{manifest_name}", set_aside) }
  var files = Map<Text, Int>()
  for field, grid in checked.fields {
    contents = grids.encode(grid)
    store.save("{path}/{field}.npy", contents)
    files["{field}.npy"] = contents.size
  }

  // This comes last, so that an hour that a crash cut off isn't taken for a whole one.
  Hour { run, valid } = checked.hour
  manifest = Manifest { run: hours.time_name(run), valid: hours.time_name(valid), files }
  store.save("{path}/{manifest_name}", json.encode(manifest) + "\n")
  if store.exists(set_aside) { store.remove(set_aside) }
}

// Every hour that has a folder, whole or not.
pub fn list(store: io.Folder) -> List<Hour> {
  run_names(store).flat_map(run => {
    store.list_names("{folder}/{run}").filter_map(lead => hours.parse_hour("{run}/{lead}"))
  })
}

pub data Survey {
  whole: List<Hour> = [],
  damaged: List<Hour> = [],                 // these have a manifest, so they were whole once
  without_manifest: List<Hour> = [],        // these have lost it, or were cut off by a crash
  unreadable: Map<Hour, io.Error> = Map(),  // these aren't known to be whole, or to be damaged
}

pub fn survey(store: io.Folder) -> Survey {
  claim if succeeds {
    every hour in result.whole { is_whole(hour: hour) returned true }
  }

  var found = Survey {}
  for hour in list(store) {
    {
      if is_whole(store, hour) {
        found.whole.push(hour)
      } else if has_manifest(store, hour) {
        found.damaged.push(hour)
      } else {
        found.without_manifest.push(hour)
      }
    } catch e {
      found.unreadable[hour] = e
    }
  }

  found
}

fn run_names(store: io.Folder) -> List<Text> {
  store.list(folder)
    .filter(entry => entry.stat.kind is :folder and hours.parse_time(entry.name) is not none)
    .map(entry => entry.name)
}

// Whether the hour has its manifest, and every file that it lists at the right size.
pub fn is_whole(store: io.Folder, hour: Hour) -> Bool {
  manifest = read_manifest(store, hour, manifest_name) else return false
  sizes = Map.of(store.list(path_of(hour)), entry => (entry.name, entry.stat.size))
  manifest.files.all((name, size) => sizes.get(name) == size and size <= bounded.max_bytes)
}

// An hour that has a manifest was whole once, so readers may have seen it.
pub fn has_manifest(store: io.Folder, hour: Hour) -> Bool { last_manifest(store, hour) is not none }

// The delivered fields that the hour had when it was last whole, if that's known.
pub fn recorded_fields(store: io.Folder, hour: Hour) -> List<FieldName>? {
  manifest = try last_manifest(store, hour)
  manifest.files.keys().filter_map(file => delivered_field(file))
}

// Without a manifest, only the hour's files say which delivered fields it has.
pub fn delivered_fields(store: io.Folder, hour: Hour) -> List<FieldName> {
  if recorded_fields(store, hour) is some(recorded) { return recorded }
  files = store.list_names(path_of(hour)) catch io.Error { reason: :missing, .. } { return [] }
  files.filter_map(file => delivered_field(file))
}

fn delivered_field(file: Str) -> FieldName? { FieldName.of(copy (try file.strip_suffix(".npy"))) }

fn last_manifest(store: io.Folder, hour: Hour) -> Manifest? {
  read_manifest(store, hour, manifest_name) else read_manifest(store, hour, set_aside_name)
}

fn read_manifest(store: io.Folder, hour: Hour, name: Str) -> Manifest? {
  path = "{path_of(hour)}/{name}"
  saved = try bounded.read_stored(store, path)
  json.decode<Manifest>(saved) catch json.Error(_) { return none }
}

// Returns none if the field has been lost or damaged.
pub fn read_field(store: io.Folder, hour: Hour, field: Str) -> Grid? {
  // The grid is what's in the file of that name, in that hour's folder.
  claim if succeeds and result is some(grid) {
    any io.Folder.read(_, path, _) returned contents {
      path == "{path_of(hour)}/{field}.npy" and identical(grids.decode(contents), grid)
    }
  }

  path = "{path_of(hour)}/{field}.npy"
  contents = try bounded.read_stored(store, path)
  if last_manifest(store, hour) is some(manifest) {
    if manifest.files.get("{field}.npy") != contents.size { return none }
  }

  grids.decode(contents) catch grids.Flaw(_) { return none }
}

// Whether this grid has been read from the store, as that field of that hour.
pub spec fn was_found(hour: Hour, field: Str, grid: Grid) -> Bool {
  any read_field(_, source, name) returned some(found) {
    source == hour and name == field and identical(found, grid)
  }
}

pub fn read_total(store: io.Folder, hour: Hour) -> rain.Total? {
  rain.Total { hour, grid: try read_field(store, hour, inbox.total_field) }
}

// What's left of the hour, leaving out any file that's damaged.
pub fn surviving_fields(store: io.Folder, hour: Hour) -> Map<Text, Grid> {
  claim if succeeds {
    every field, grid in result { was_found(hour, field, grid) }
  }

  claim if succeeds { inbox.are_finite(result) }

  var surviving = Map<Text, Grid>()
  names: List<Text> = [inbox.total_field, inbox.rain_field]
  for field in names + delivered_fields(store, hour) {
    if read_field(store, hour, field) is some(grid) { surviving[field] = grid }
  }

  surviving
}

pub spec fn was_synced(path: Str) -> Bool {
  any io.Folder.sync(_, synced) returned _ { synced == path }
}

fn run_path(run: Time) -> Text { "{folder}/{hours.time_name(run)}" }

// A process that was killed may have left names that are visible, but wouldn't survive a power cut.
pub fn sync(store: io.Folder, stored: [Hour]) {
  claim if succeeds {
    was_synced("")
      and was_synced(folder)
      and every hour in stored { was_synced(path_of(hour)) and was_synced(run_path(hour.run)) }
  }

  var synced_runs = Set<Time>()
  for hour in stored {
    invariant every run in synced_runs { was_synced(run_path(run)) }

    store.sync(path_of(hour))
    if not synced_runs.has(hour.run) { store.sync(run_path(hour.run)) }
    synced_runs.add(hour.run)
  }

  store.sync(folder)
  store.sync()
}

pub fn remove(store: io.Folder, hour: Hour) { store.remove_tree(path_of(hour)) }

pub fn remove_empty_runs(store: io.Folder) {
  for run in run_names(store) { _ = store.remove_folder_if_empty("{folder}/{run}") }
}
