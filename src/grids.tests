fn file_with(header: Str, body: [u8]) -> List<u8> {
  concat([magic, [1, 0], u16(header.size).le_bytes(), header, body])
}

const pair_header = `{'descr': '<f4', 'fortran_order': False, 'shape': (1, 2), }`
const pair_body: [u8; 8] = [0, 0, 0x80, 0x3f, 0, 0, 0x20, 0xc0]

fn pair() -> Grid {
  Grid { shape: Shape { rows: 1, columns: 2 }, values: [1.0, -2.5] }
}

test "a grid is written as the format lays it out, and reads back" {
  file = file_with(pair_header.pad_end(117) + "\n", pair_body)
  expect encode(pair()) == file and file.size == 136
  expect decode(file) == pair()
}

type Side = Int where 1 <= it <= 12

test "any grid reads back" (rows: Side, columns: Side, first: F32) {
  values = List.filled_by(rows * columns, point => if point == 0 { first } else { F32(point) })
  grid = Grid { shape: Shape { rows, columns }, values }
  if first.is_finite() {
    expect decode(encode(grid)) == grid
  } else {
    expect decode(encode(grid)) fails :not_finite
  }
}

test "another writer's header is read, in version 2 of the format" {
  header = `{"shape":(1,2,),"fortran_order":False,"descr":"<f4"}`
  expect decode(concat([magic, [2, 0], u32(header.size).le_bytes(), header, pair_body])) == pair()
}

test "a file that's cut anywhere is refused" {
  expect decode(encode(pair())[..each(0..136)]) fails :cut_short
}

test "other kinds of array are refused" {
  (part, other) = each(
    ("<f4", ">f4"),
    ("<f4", "<i4"),
    ("False", "True"),
    ("1, 2", "2,"),
    ("1, 2", "1, 2, 1"),
    ("1, 2", "0, 2"),
  )
  expect decode(file_with(pair_header.replace(part, other), pair_body)) fails :unsupported
}

test "a huge shape allocates nothing" {
  header = pair_header.replace("1, 2", "9223372036854775807, 9223372036854775807")
  expect decode(file_with(header, pair_body)) fails :cut_short
}

expect decode("GRIB and so on") fails :not_npy
expect decode(concat([encode(pair()), "x"])) fails :too_long
expect decode(encode(Grid { ..pair(), values: [0.0, F32.nan()] })) fails :not_finite
expect decode(encode(Grid { ..pair(), values: [F32.infinity(), 0.0] })) fails :not_finite

test "a damaged header is refused, or changes nothing" (position: u8, byte: u8) {
  var file = encode(pair())
  file[position % 128] = byte
  expect (decode(file) catch _ { return }) == pair()
}
