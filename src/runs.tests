import system { FakeDisk }
import ./samples { hour_named, npy, row }

with Fs, Disk, FileInfo, FileControl = FakeDisk.new()

fn first_hour() -> Hour { hour_named("2027010700/001") }

fn store_with_one_hour() -> io.Folder {
  Fs.files["in/2027010700/001/rain_total.npy"] = npy([0.5])
  checks = inbox.Checks { fields: [], rain_tolerance: 0.0 }
  store = io.Folder.open_or_create("store")
  add(store, inbox.Inbox.open("in").check_hour(first_hour(), none, checks))
  store
}

test "a stored hour is found again, with its total and its manifest" {
  store = store_with_one_hour()
  expect list(store) == [first_hour()] and is_whole(store, first_hour())
  expect read_total(store, first_hour())?.grid == row([0.5])
  expect store.read_text("runs/2027010700/001/manifest.json").trim()
    == `{"run":"2027010700","valid":"2027010701","files":{"rain_total.npy":132,"rain.npy":132}}`
}

test "an hour isn't whole if any file is missing or cut" {
  store = store_with_one_hour()
  file = "runs/2027010700/001/{each("rain.npy", "rain_total.npy", "manifest.json")}"
  if each(true, false) { store.remove(file) } else { store.save(file, store.read(file)[..20]) }
  expect not is_whole(store, first_hour())
}
