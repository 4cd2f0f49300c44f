// Times, runs and forecast hours, and the names that they have on disk.
import time

// A whole hour of UTC, counted from 1970. It has the range of its name, YYYYMMDDHH.
pub type Time = Int where -17_268_672 <= it <= 70_389_527

// One hour of one run. A run is known by the time that it starts at, so a later one is newer.
// `valid` is the time that's being forecast.
pub data Hour { run: Time, valid: Time } where run < valid

pub fn time_name(at: Time) -> Text {
  date = time.Date.from_day_number(at.floor_div(24))
  day = "{date.year.zero_pad(4)}{date.month.zero_pad(2)}{date.day.zero_pad(2)}"
  "{day}{at.floor_mod(24).zero_pad(2)}"
}

pub fn parse_time(name: Str) -> Time? {
  if name.size != 10 { return none }
  number = try name.parse_digits(10)
  date = try time.Date.of(number / 1_000_000, number / 10_000 % 100, number / 100 % 100)
  hour_of_day = number % 100
  if hour_of_day < 24 { date.day_number() * 24 + hour_of_day } else { none }
}

// How many hours into its run this is. A run's first hour has a lead of 1.
pub fn Hour.lead(self) -> Int { @valid - @run }

// Whether that time is this hour's, or an earlier hour's of the same run.
pub fn Hour.reaches(self, at: Int) -> Bool { @run < at <= @valid }

// The hour before this one in the same run, or none for a run's first hour.
pub fn Hour.previous(self) -> Hour? {
  if @lead() > 1 { Hour { run: @run, valid: @valid - 1 } } else { none }
}

// The hour after this one in the same run, or none at the end of time.
pub fn Hour.next(self) -> Hour? { Hour { run: @run, valid: try Time.of(@valid + 1) } }

// The hour's folder, in the inbox and among the store's runs, such as 2027010700/006.
pub fn Hour.name(self) -> Text { "{time_name(@run)}/{@lead().zero_pad(3)}" }

// Accepts only the spelling that `name` gives, so that no two folders are the same hour.
pub fn parse_hour(name: Str) -> Hour? {
  (run_name, lead_name) = name.cut('/')
  run = try parse_time(run_name)
  lead = try (try lead_name).parse_digits(10)
  valid = try Time.of(try lead.checked_add(run))
  if valid <= run { return none }
  hour = Hour { run, valid }
  if hour.name() == name { hour } else { none }
}
