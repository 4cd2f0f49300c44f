// Adds up the current view's hourly rain over a period. It only reads the store.
import error
import file_details
import io
import ./grids { Grid, Shape }
import ./hours { Hour, Time, time_name }
import ./inbox
import ./join { View }
import ./notices { Notice }
import ./record { Record }
import ./runs
import ./status
import ./views

// The times after `from`, up to and including `to`.
pub data Period { from: Time, to: Time } where from < to

// A period's rain, and the view and the hours that it came from.
data Sum { grid: Grid, number: Int, hours: List<Hour> }

pub fn write(store: Path, period: Period, out: Path) -> Notice {
  // A save follows a link even to a file that's missing, which `is_within` alone wouldn't see.
  if io.is_within(file_details.resolve_link(out), store) {
    fail error.other("the output can't be inside the store")
  }

  sum = of_current_view(io.Folder.open_to_read(store), period)
  io.save(out, grids.encode(sum.grid))
  :news("rain from {notices.describe_view(sum.number, sum.hours)}")
}

fn of_current_view(store: io.Folder, period: Period) -> Sum {
  loop {
    number = views.current(store) else fail fault(period.from + 1, "hasn't been published yet")
    hold = views.hold(store, number)
    recorded = record.load(store) catch _ { none }  // As in `status`, the links then stand alone.

    // If the view has been replaced, it may have expired before it was held.
    if views.current(store) != number { continue }
    return of_view(store, number, recorded, period) catch e {
      // The pruning of a view that couldn't be held may have looked like damage.
      if hold is none and views.current(store) != number { continue }
      fail e
    }
  }
}

fn of_view(store: io.Folder, number: Int, recorded: Record?, period: Period) -> Sum {
  (links, lost) = status.check_view(store, number, recorded)
  view = join.join(links.hours)
  var counted = List<Hour>(), shape: Shape? = none, sums = List<F64>()
  for at in period.from + 1..period.to + 1 {
    hour = view.by_time.get(at) else fail fault(at, "isn't in view {number}")
    if lost.any(other => other.valid == at) { fail fault(at, "has been lost from view {number}") }
    amounts = read_rain(store, hour)
    if shape is none {
      shape = amounts.shape
      sums = List.filled(amounts.values.size, 0.0)
    }

    if shape != amounts.shape { fail fault(at, "has another shape than the period's first") }
    add(edit sums, amounts.values)
    counted.push(hour)
  }

  grid = Grid { shape: shape else panic("a period has an hour"), values: rounded(sums) }
  Sum { grid, number, hours: counted }
}

fn read_rain(store: io.Folder, hour: Hour) -> Grid {
  {
    if not runs.is_whole(store, hour) { fail fault(hour.valid, "is damaged") }
    amounts = runs.read_field(store, hour, inbox.rain_field)
      else fail fault(hour.valid, "has rain that isn't a finite grid")
    amounts
  } catch io.Error(cause) {
    fail fault(hour.valid, "can't be read: {cause.reason}")
  }
}

fn fault(at: Time, reason: LogLine) -> error.Error {
  error.other("the hour for {time_name(at)} {reason}")
}

fn add(edit sums: List<F64>, amounts: [F32]) {
  require sums.size == amounts.size

  for point, amount in amounts { sums[point] += F64(amount) }
}

fn rounded(sums: [F64]) -> List<F32> {
  values = sums.map(sum => F32(sum))
  if not values.all(value => value.is_finite()) {
    fail error.other("the sum is too large for float32")
  }

  values
}
