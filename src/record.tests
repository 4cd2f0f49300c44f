import ./hours { Hour }
import ./samples { hour_named }

test "a record reads back" (number: Int, linked: List<Hour>) {
  record = Record { number, view: join.join(linked) }
  expect decode(encode(record)) == record
}

test "a record that's cut, or has any bit changed, isn't taken for another" {
  view = join.join([hour_named("2027010706/001"), hour_named("2027010700/008")])
  record = Record { number: 2, view }
  var contents = encode(record).into_bytes()
  at = each(0..contents.size - 1)
  if each(true, false) { contents.truncate(at) } else { contents[at] ^= u8(1 << each(0..8)) }
  expect decode(contents) is none
}
