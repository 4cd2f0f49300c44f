// The store's record of its latest view. It's outside views/, so it outlasts any loss of links.
import crc
import io
import json { Json }
import ./bounded
import ./hours
import ./join { View }

const file = "published.json"
const draft = ".published.json"

pub data Record { number: Int, view: View }

// The record outranks the links, so a changed digit mustn't pass for another run or view.
data Saved { view: Int, hours: List<Text>, checksum: u32 }

Saved is Json { is_saved = true }

fn checksum_of(number: Int, names: [Text]) -> u32 { crc.crc32(0, "{number} {names.join(" ")}") }

fn encode(record: Record) -> Text {
  names = record.view.in_order().map(hour => hour.name())
  checksum = checksum_of(record.number, names)
  json.encode(Saved { view: record.number, hours: names, checksum }) + "\n"
}

fn decode(contents: [u8]) -> Record? {
  saved = json.decode<Saved>(contents) catch json.Error(_) { return none }
  if saved.checksum != checksum_of(saved.view, saved.hours) { return none }

  var linked = List<hours.Hour>()
  for name in saved.hours { linked.push(try hours.parse_hour(name)) }
  Record { number: saved.view, view: join.join(linked) }
}

// Returns none if the record is missing or damaged.
pub fn load(store: io.Folder) -> Record? {
  if store.stat(file)?.kind != :file { return none }
  decode(try bounded.read_stored(store, file))
}

// The rename makes it durable, and replaces even a record that can't be read or written.
pub fn save(store: io.Folder, record: Record) {
  claim if succeeds { io.Folder.rename(to: file, durable: true) returned _ }
  claim before io.Folder.rename(_, from, _, _, _) {
    any io.Folder.save(_, path, contents, _, _) returned _ {
      path == from and contents == encode(record).bytes
    }
  }

  store.save(draft, encode(record), durable: false)
  if store.stat(file)?.kind == :folder { store.remove_tree(file) }
  store.rename(draft, file)
}
