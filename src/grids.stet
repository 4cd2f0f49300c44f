// A field's values, and the NumPy .npy files that hold them.
import cursor
import scan

pub data Shape { rows: Int, columns: Int } where rows > 0 and columns > 0

pub data Grid { shape: Shape, values: List<F32> }
  where i128(shape.rows) * shape.columns == values.size

pub table Flaw | message: Str {
  not_npy      | "isn't a .npy file"
  unsupported  | "isn't a 2-D grid of little-endian float32 in C order"
  cut_short    | "is cut short"
  too_long     | "is longer than its header says"
  not_finite   | "has a value that's NaN or infinite"
}

const magic: [u8; 6] = [0x93, 'N', 'U', 'M', 'P', 'Y']
const digits = ascii_set("0123456789")

pub fn decode(file: [u8]) -> Grid {
  claim if succeeds {
    every value in result.values { value.is_finite() }
  }

  (header, body) = split_header(file) catch cursor.Error(_) { fail Flaw.cut_short }
  shape = parse_header(header) else fail Flaw.unsupported
  points = i128(shape.rows) * shape.columns
  if points > body.size / 4 { fail Flaw.cut_short }
  if points * 4 < body.size { fail Flaw.too_long }

  values = List.filled_by(body.size / 4, index => {
    F32.from_bits(body.le32(index * 4) else panic("the value is inside the body"))
  })

  if not values.all(value => value.is_finite()) { fail Flaw.not_finite }
  Grid { shape, values }
}

fn split_header(file: [u8]) -> ([u8], [u8]) {
  var input = cursor.new(file)
  if input.bytes(magic.size) != magic { fail Flaw.not_npy }
  header_size = match input.be16() {
    0x0100 => Int(input.le16())
    0x0200 | 0x0300 => Int(input.le32())
    else => fail Flaw.not_npy
  }

  header = input.bytes(header_size)
  (header, input.rest)
}

// Reads a Python dictionary, such as {'descr': '<f4', 'fortran_order': False, 'shape': (2, 3), }.
fn parse_header(header: [u8]) -> Shape? {
  compact = (try header.utf8()).replace(" ", "").replace(`"`, "'")
  if not compact.contains("'descr':'<f4'") { return none }
  if not compact.contains("'fortran_order':False") { return none }

  var input = scan.new(try compact.cut_text("'shape':(").1)
  rows = try input.eat_while(digits).to_int()
  if not input.eat(",") { return none }
  columns = try input.eat_while(digits).to_int()
  if not (input.eat(")") or input.eat(",)")) { return none }
  if rows > 0 and columns > 0 { Shape { rows, columns } } else { none }
}

pub fn encode(grid: Grid) -> List<u8> {
  shape = "({grid.shape.rows}, {grid.shape.columns})"

  // The format puts the values at a multiple of 64 bytes, and 128 has room for any shape.
  header = "\{'descr': '<f4', 'fortran_order': False, 'shape': {shape}, }".pad_end(117) + "\n"
  var file = List<u8>()
  file.extend(magic)
  file.put_be16(0x0100)
  file.put_le16(u16(header.size))
  file.extend(header)
  for value in grid.values { file.put_le32(value.bits()) }
  file
}
