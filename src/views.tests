import system { FakeDisk }
import ./samples { hour_named }

with Fs, Disk, FileInfo, FileControl = FakeDisk.new()

fn two_hours() -> List<Hour> { [hour_named("2027010706/001"), hour_named("2027010700/008")] }

test "a view reads back, and readers get it only after the flip" {
  Fs.files["store/runs/2027010700/008/wind.npy"] = copy "tail".bytes
  store = io.Folder.open_to_edit("store")
  add(store, 1, join.join(two_hours()))
  expect linked_hours(store, 1) == two_hours() and current(store) is none

  flip(store, 1)
  expect current(store) == 1
  expect io.read_text("store/current/2027010708/wind.npy") == "tail"
}

test "views are ordered by number, even past six digits" {
  store = io.Folder.open_or_create("store")
  for number in [1_000_000, 999_999] { add(store, number, join.join(two_hours())) }
  expect numbers(store) == [999_999, 1_000_000]
}

test "a view's number has only one spelling" {
  Fs.files["store/views/1/notes"] = []
  store = io.Folder.open_to_edit("store")
  file_details.make_symlink_below(store, "current", "views/1")
  expect numbers(store).is_empty()
  expect current(store) fails error.Error(_)
}

test "a draft that a crash left doesn't get into the next view" {
  Fs.files["store/views/.draft/2027010701"] = []
  store = io.Folder.open_to_edit("store")
  add(store, 1, join.join(two_hours()))
  expect linked_hours(store, 1) == two_hours()
}

test "a link that leads to another time's hour, or nowhere, is reported" {
  store = io.Folder.open_or_create("store")
  add(store, 1, join.join(two_hours()))
  target = each("../../runs/2027010700/008", "2027010700/009", "elsewhere")
  file_details.make_symlink_below(store, "views/000001/2027010709", target)
  expect linked_hours(store, 1) fails error.Error(_)
}

test "something else in a link's place is reported, and not guessed at" {
  Fs.files["store/views/000001/2027010701"] = []
  Fs.files["store/current/notes"] = []
  store = io.Folder.open_to_edit("store")
  expect linked_hours(store, 1) fails error.Error(_)
  expect current(store) fails error.Error(_)
}
