// Small grids and hours, for the other tests.
import ./grids { Grid, Shape }
import ./hours { Hour }

pub fn row(values: [F32]) -> Grid {
  Grid { shape: Shape { rows: 1, columns: values.size }, values }
}

pub fn npy(values: [F32]) -> List<u8> { grids.encode(row(values)) }

pub fn hour_named(name: Str) -> Hour { hours.parse_hour(name) else panic("that's no hour's name") }
