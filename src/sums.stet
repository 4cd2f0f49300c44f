// Adds up the current view's hourly rain over a period. It only reads the store.
import error
import file_details
import io
import ./grids { Grid, Shape }
import ./hours { Hour, Time, time_name }
import ./inbox
import ./join { View }
import ./notices { Notice }
import ./record { Record }
import ./runs
import ./views

// The times after `from`, up to and including `to`.
pub data Period { from: Time, to: Time } where from < to

// A period's rain, and the view and the hours that it came from.
data Sum { grid: Grid, number: Int, hours: List<Hour> }

pub fn write(store: Path, period: Period, out: Path) -> Notice {
  // All that's written is a finished sum of this period, to a file that's outside the store.
  claim before io.save(_, contents, _) {
    io.is_within returned false and any of_view(_, _, _, asked) returned sum {
      asked == period and contents == grids.encode(sum.grid)
    }
  }

  claim if succeeds { io.save returned _ }
  claim never uses files except [files.read, views.hold, io.save]

  // A save follows a link even to a file that's missing, which `is_within` alone wouldn't see.
  if io.is_within(file_details.resolve_link(out), store) {
    fail error.other("the output can't be inside the store")
  }

  sum = of_current_view(io.Folder.open_to_read(store), period)
  io.save(out, grids.encode(sum.grid))
  :news("rain from {notices.describe_view(sum.number, sum.hours)}")
}

fn of_current_view(store: io.Folder, period: Period) -> Sum {
  claim before of_view(_, number, _, _) {
    last views.current returned current and current == number
  }

  loop {
    number = views.current(store) else fail fault(period.from + 1, "hasn't been published yet")
    hold = views.hold(store, number)
    recorded = record.load(store) catch _ { none }  // As in `status`, the links then stand alone.

    // If the view has been replaced, it may have expired before it was held.
    if views.current(store) != number { continue }
    return of_view(store, number, recorded, period) catch e {
      // The pruning of a view that couldn't be held may have looked like damage.
      if hold is none and views.current(store) != number { continue }
      fail e
    }
  }
}

// One point's sum over the grids that have been read, in that order.
spec fn sum_at(point: Int, reads: [CallOf<runs.read_field>]) -> F64 {
  latest = reads.last() else return 0.0
  before = sum_at(point, reads[..reads.size - 1])
  if latest.result is some(some(grid)) and grid.values.get(point) is some(amount) {
    before + F64(amount)
  } else {
    before
  }
}

fn of_view(store: io.Folder, number: Int, recorded: Record?, period: Period) -> Sum {
  // One view's links are read, once.
  claim before views.read_links(_, asked) { asked == number and views.read_links.calls.size == 0 }

  // Each read is of the rain for the period's next time, from the whole hour that its link leads
  // to.
  claim before runs.read_field(_, hour, field) {
    field == inbox.rain_field
      and hour.valid == period.from + 1 + runs.read_field.calls.size
      and runs.is_whole(hour: hour) returned true
  }

  claim before runs.read_field(_, hour, _) {
    any views.read_links returned links { links.hours.has(hour) }
  }

  // So each time counts exactly once, and each point is rounded only at the end.
  claim if succeeds {
    runs.read_field.calls.size == period.to - period.from
      and runs.read_field never failed
      and every runs.read_field returned found {
        found is some(grid) and grid.shape == result.grid.shape
      }
  }

  claim if succeeds {
    every point, value in result.grid.values {
      value.is_finite() and identical(value, F32(sum_at(point, runs.read_field.calls)))
    }
  }

  links = views.check_links_if_any(store, number, recorded)
  lost = links.lost()
  view = join.join(links.hours)
  var counted = List<Hour>(), shape: Shape? = none, sums = List<F64>()
  for at in period.from + 1..period.to + 1 {
    // Each earlier time has been read once.
    invariant runs.read_field.calls.size == at - period.from - 1
    invariant (shape is none) == (at == period.from + 1)
    invariant if shape is some(first) { sums.size == first.rows * first.columns }
    invariant every runs.read_field returned found { found is some(grid) and grid.shape == shape }
    invariant every point, sum in sums { identical(sum, sum_at(point, runs.read_field.calls)) }

    hour = view.by_time.get(at) else fail fault(at, "isn't in view {number}")
    if lost.any(other => other.valid == at) { fail fault(at, "has been lost from view {number}") }
    amounts = read_rain(store, hour)
    if shape is none {
      shape = amounts.shape
      sums = List.filled(amounts.values.size, 0.0)
    }

    if shape != amounts.shape { fail fault(at, "has another shape than the period's first") }
    add(edit sums, amounts.values)
    counted.push(hour)
  }

  grid = Grid { shape: shape else panic("a period has an hour"), values: rounded(sums) }
  Sum { grid, number, hours: counted }
}

fn read_rain(store: io.Folder, hour: Hour) -> Grid {
  {
    if not runs.is_whole(store, hour) { fail fault(hour.valid, "is damaged") }
    amounts = runs.read_field(store, hour, inbox.rain_field)
      else fail fault(hour.valid, "has rain that isn't a finite grid")
    amounts
  } catch io.Error(cause) {
    fail fault(hour.valid, "can't be read: {cause.reason}")
  }
}

fn fault(at: Time, reason: LogLine) -> error.Error {
  error.other("the hour for {time_name(at)} {reason}")
}

fn add(edit sums: List<F64>, amounts: [F32]) {
  require sums.size == amounts.size
  claim every point, sum in sums { identical(sum, (old sums)[point] + F64(amounts[point])) }

  for point, amount in amounts { sums[point] += F64(amount) }
}

fn rounded(sums: [F64]) -> List<F32> {
  values = sums.map(sum => F32(sum))
  if not values.all(value => value.is_finite()) {
    fail error.other("the sum is too large for float32")
  }

  values
}
