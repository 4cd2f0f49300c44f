import ./samples { row }

fn total_at(lead: Int, values: [F32]) -> Total {
  Total { hour: Hour { run: 0, valid: lead }, grid: row(values) }
}

test "the first hour's rain is its total" {
  expect hourly(total_at(1, [0.0, 1.5]), none, 0.0) == row([0.0, 1.5])
  expect hourly(total_at(1, [-1.0]), none, 0.25) fails :falls
}

test "a later hour's rain is what its total has gained" {
  expect hourly(total_at(2, [2.0, 1.5]), total_at(1, [0.5, 1.5]), 0.0) == row([1.5, 0.0])
}

test "a dip within the tolerance is no rain, and a larger one is refused" {
  expect hourly(total_at(2, [0.75]), total_at(1, [1.0]), 0.25) == row([0.0])
  expect hourly(total_at(2, [0.74]), total_at(1, [1.0]), 0.25) fails :falls
}

test "a run can't change its grid" {
  expect hourly(total_at(2, [1.0, 1.0]), total_at(1, [1.0]), 0.0) fails :other_shape
}
