// The store's copies of checked hours, in runs/RUN/LEAD. They're copied and not hard linked, so
// that nothing the model does in its inbox can change what readers see.
import io
import json { Json }
import ./grids
import ./hours { Hour }
import ./inbox { CheckedHour }
import ./rain

pub const folder = "runs"
const manifest_name = "manifest.json"

// Says where an hour came from, and the size of each of its files.
data Manifest { run: Text, valid: Text, files: Map<Text, Int> }

Manifest is Json { is_saved = true }

pub fn path_of(hour: Hour) -> Text { "{folder}/{hour.name()}" }

pub fn add(store: io.Folder, checked: CheckedHour) {
  path = path_of(checked.hour)
  store.make_folders(path)
  var files = Map<Text, Int>()
  for field, grid in checked.fields {
    contents = grids.encode(grid)
    store.save("{path}/{field}.npy", contents)
    files["{field}.npy"] = contents.size
  }

  // This comes last, so that an hour that a crash cut off isn't taken for a whole one.
  Hour { run, valid } = checked.hour
  manifest = Manifest { run: hours.time_name(run), valid: hours.time_name(valid), files }
  store.save("{path}/{manifest_name}", json.encode(manifest) + "\n")
}

// Every hour that has a folder, whole or not.
pub fn list(store: io.Folder) -> List<Hour> {
  run_names(store).flat_map(run => {
    store.list_names("{folder}/{run}").filter_map(lead => hours.parse_hour("{run}/{lead}"))
  })
}

fn run_names(store: io.Folder) -> List<Text> {
  store.list_names(folder).filter(name => hours.parse_time(name) is not none)
}

// Whether the hour has its manifest, and every file that it lists at the right size.
pub fn is_whole(store: io.Folder, hour: Hour) -> Bool {
  path = path_of(hour)
  saved = store.read("{path}/{manifest_name}") catch io.Error { reason: :missing, .. } {
    return false
  }

  manifest = json.decode<Manifest>(saved) catch json.Error(_) { return false }
  sizes = Map.of(store.list(path), entry => (entry.name, entry.stat.size))
  manifest.files.all((name, size) => sizes.get(name) == size)
}

// Returns none if the total has been lost or damaged.
pub fn read_total(store: io.Folder, hour: Hour) -> rain.Total? {
  path = "{path_of(hour)}/{inbox.total_field}.npy"
  contents = store.read(path) catch io.Error { reason: :missing, .. } { return none }
  grid = grids.decode(contents) catch grids.Flaw(_) { return none }
  rain.Total { hour, grid }
}

// A process that was killed may have left names that are visible, but wouldn't survive a power cut.
pub fn sync(store: io.Folder, stored: [Hour]) {
  for hour in stored { store.sync(path_of(hour)) }
  for run in Set.of(stored.map(hour => hour.run)) { store.sync("{folder}/{hours.time_name(run)}") }
  store.sync(folder)
  store.sync()
}

pub fn remove(store: io.Folder, hour: Hour) { store.remove_tree(path_of(hour)) }

pub fn remove_empty_runs(store: io.Folder) {
  for run in run_names(store) { _ = store.remove_folder_if_empty("{folder}/{run}") }
}
