// A field's values, and the NumPy .npy files that hold them.
import cursor
import scan
import ./bounded

pub data Shape { rows: Int, columns: Int } where rows > 0 and columns > 0

pub data Grid { shape: Shape, values: List<F32> }
  where i128(shape.rows) * shape.columns == values.size

pub spec fn Grid.is_finite(self) -> Bool {
  every value in @values { value.is_finite() }
}

pub table Flaw | message: Str {
  not_npy      | "isn't a .npy file"
  unsupported  | "isn't a 2-D grid of little-endian float32 in C order"
  cut_short    | "is cut short"
  too_long     | "is longer than its header says"
  not_finite   | "has a value that's NaN or infinite"
  too_large    | "is over the limit of 1 GiB"
}

const magic: [u8; 6] = [0x93, 'N', 'U', 'M', 'P', 'Y']
const digits = ascii_set("0123456789")

// Where `encode` puts the values. The format asks for a multiple of 64, and this fits any shape.
const values_offset = 128

pub fn decode(file: [u8]) -> Grid {
  claim if succeeds {
    every value in result.values { value.is_finite() }
  }

  (header, body) = split_header(file) catch cursor.Error(_) { fail Flaw.cut_short }
  shape = parse_header(header) else fail Flaw.unsupported
  points = i128(shape.rows) * shape.columns
  if points > body.size / 4 { fail Flaw.cut_short }
  if points * 4 < body.size { fail Flaw.too_long }

  // A file with a shorter header may be within the limit when its stored copy wouldn't be.
  if values_offset + body.size > bounded.max_bytes { fail Flaw.too_large }

  values = List.filled_by(body.size / 4, index => {
    F32.from_bits(body.le32(index * 4) else panic("the value is inside the body"))
  })

  if not values.all(value => value.is_finite()) { fail Flaw.not_finite }
  Grid { shape, values }
}

fn split_header(file: [u8]) -> ([u8], [u8]) {
  var input = cursor.new(file)
  if input.bytes(magic.size) != magic { fail Flaw.not_npy }
  header_size = match input.be16() {
    0x0100 => Int(input.le16())
    0x0200 | 0x0300 => Int(input.le32())
    else => fail Flaw.not_npy
  }

  header = input.bytes(header_size)
  (header, input.rest)
}

// Reads a Python dictionary, such as {'descr': '<f4', 'fortran_order': False, 'shape': (2, 3), }.
fn parse_header(header: [u8]) -> Shape? {
  compact = (try header.utf8()).replace(" ", "").replace(`"`, "'")
  if not compact.contains("'descr':'<f4'") { return none }
  if not compact.contains("'fortran_order':False") { return none }

  var input = scan.new(try compact.cut_text("'shape':(").1)
  rows = try input.eat_while(digits).to_int()
  if not input.eat(",") { return none }
  columns = try input.eat_while(digits).to_int()
  if not (input.eat(")") or input.eat(",)")) { return none }
  if rows > 0 and columns > 0 { Shape { rows, columns } } else { none }
}

pub fn encode(grid: Grid) -> List<u8> {
  shape = "({grid.shape.rows}, {grid.shape.columns})"
  dictionary = "\{'descr': '<f4', 'fortran_order': False, 'shape': {shape}, }"
  header = dictionary.pad_end(values_offset - 11) + "\n"  // Ten bytes come before it.
  var file = List<u8>()
  file.extend(magic)
  file.put_be16(0x0100)
  file.put_le16(u16(header.size))
  file.extend(header)
  for value in grid.values { file.put_le32(value.bits()) }
  file
}
