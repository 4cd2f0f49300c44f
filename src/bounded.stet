// The limit on a file's size. Files are read whole, so one that's larger isn't read at all.
import io

pub const max_bytes = 1 << 30

// Reads a file in the store. Returns none if it's missing, or is too large and so is damaged.
pub fn read_stored(store: io.Folder, path: Str) -> List<u8>? {
  store.read(path, max_bytes) catch io.Error { reason: :missing | :too_large, .. } { return none }
}
