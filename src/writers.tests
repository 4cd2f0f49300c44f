// These tests run the real main beside a model that writes its files in place.
import io
import server/scenarios { main_host, write_file }
import ./samples { npy }
import ./scenes { publish, read_view, with_tool }

with scenarios

const wind_file = "in/2027010700/001/wind.npy"
const header_size = 128

fn whole_wind() -> List<u8> { npy(scenes.wind_of(0, 1)) }

// Leaves the file open, with its header and its full size, but with zeros for its values.
fn begin_writing() -> io.File {
  file = io.open_to_write("in/2027010700/001/wind.npy")
  file.resize(0)
  file.add(whole_wind()[..header_size])
  file.resize(whole_wind().size)
  file
}

fn finish_writing(file: io.File) {
  main_host().run_function(() => file.write_at(0, whole_wind()) catch e { panic("{e}") })
}

test "a file that's opened for writing at any point in a pass isn't published unfinished" {
  set_time_limit(120s)
  with_tool(() => {
    scenes.deliver_total(0, 1)
    write_file(wind_file, whole_wind()[..header_size])
    (_, writer) = scenes.during_a_pass(
      () => main_host().run_function(() => begin_writing() catch e { panic("{e}") }),
      operations: 200,
    )

    if writer is some(file) { finish_writing(file) } else { write_file(wind_file, whole_wind()) }
    _ = take writer
    publish()
    expect read_view() == [(1, 0)]
  })
}
