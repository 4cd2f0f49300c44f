import system { FakeDisk }
import ./samples { hour_named, npy, row }

fn disk_with_one_hour() -> FakeDisk {
  var disk = FakeDisk.new()
  disk.files["in/2027010700/001/rain_total.npy"] = npy([0.5, 0.0])
  disk.files["in/2027010700/001/wind.npy"] = npy([3.0, 4.0])
  disk
}

with Fs, Disk, FileInfo, FileControl = disk_with_one_hour()

const wind = "2027010700/001/wind.npy"

fn check_first_hour() -> CheckedHour {
  checks = Checks { fields: ["wind"], rain_tolerance: 0.0 }
  Inbox.open("in").check_hour(hour_named("2027010700/001"), none, checks)
}

test "a checked hour has the fields that were asked for, and its own rain" {
  Fs.files["in/2027010700/001/rain.npy"] = npy([9.0, 9.0])
  Fs.files["in/2027010700/001/other.npy"] = []
  fields = check_first_hour().fields
  expect fields.keys().sorted().join(" ") == "rain rain_total wind"
  expect fields["rain"] == row([0.5, 0.0]) and fields["wind"] == row([3.0, 4.0])
}

test "an hour waits for a missing field" {
  io.remove("in/2027010700/001/wind.npy")
  expect check_first_hour() fails Holdup(e) and e == :awaited(wind)
}

test "an hour waits for a field that's still being written" {
  _writer = io.open_to_write("in/2027010700/001/wind.npy")
  expect check_first_hour() fails Holdup(e) and e == :awaited(wind)
}

test "a bad field refuses its hour" {
  (contents, reason) = each(
    (npy([1.0]), "has another shape than rain_total"),
    (npy([1.0, F32.nan()]), "has a value that's NaN or infinite"),
    (List<u8>(), "is cut short"),
  )
  Fs.files["in/{wind}"] = contents
  expect check_first_hour() fails Holdup(e) and e == :refused(wind, reason)
}

test "runs and hours are found among other names" {
  for name in ["2027010706/999/a", "2027010706/1000/a", "2027010706/logs/a", "README"] {
    Fs.files["in/{name}"] = []
  }

  inbox = Inbox.open("in")
  expect inbox.runs().map(hours.time_name).join(" ") == "2027010706 2027010700"
  expect inbox.begun_hours(inbox.runs()[0]).sorted_by(hour => hour.valid)
    == [hour_named("2027010706/999"), hour_named("2027010706/1000")]
}

expect not is_field_name(each("", "rain", "../wind", "wind,cloud"))
