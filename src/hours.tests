expect parse_time("1970010205") == 29
expect time_name(-1) == "1969123123"

test "a lead carries over a leap day and a new year" {
  expect parse_hour("2028022818/030").map(hour => time_name(hour.valid)) == "2028030100"
  expect parse_hour("2026123118/1000").map(hour => time_name(hour.valid)) == "2027021110"
}

test "an hour's name reads back" (hour: Hour) { expect parse_hour(hour.name()) == hour }

test "other names aren't runs" {
  name = each("", "20270107", "2027010724", "2027022900", "+027010700", "202701070000")
  expect parse_time(name) is none
}

test "other names aren't hours" {
  lead = each("", "000", "1", "0001", "-01", "f001", "001/x", "99999999", "9223372036854775807")
  expect parse_hour("2027010700/{lead}") is none
}
