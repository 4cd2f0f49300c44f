fn hours_of(run: Time, leads: Int) -> List<Hour> {
  List.filled_by(leads, index => Hour { run, valid: run + index + 1 })
}

fn runs_shown(view: View) -> List<Int> { view.in_order().map(hour => Int(hour.run)) }

expect join([]).in_order().is_empty()

test "a new run leads, and each older one gives what lies beyond" {
  view = join(hours_of(2, 4) + hours_of(3, 1) + hours_of(0, 8))
  expect view.in_order().map(hour => Int(hour.valid)) == [4, 5, 6, 7, 8]
  expect runs_shown(view) == [3, 2, 2, 0, 0]
}

test "a run that starts after the older one ends replaces it all" {
  expect runs_shown(join(hours_of(0, 3)).advance(hours_of(100, 2))) == [100, 100]
}

test "losing the new run's files doesn't bring back the old run" {
  view = join(hours_of(0, 5) + hours_of(2, 2))
  expect view.advance(hours_of(0, 5)) == view
}

test "the hours that a view has lost are found from those beyond them" {
  whole = hours_of(0, 7) + hours_of(1, 4)
  expect join(whole).lost_hours().is_empty() and join([]).lost_hours().is_empty()
  expect join(whole.filter(hour => hour.valid > 3)).lost_hours() == hours_of(1, 2)
  expect join(whole.filter(hour => hour.valid != 6)).lost_hours() == [Hour { run: 0, valid: 6 }]

  // The older run has filled in here.
  lost = Hour { run: 1, valid: 4 }
  expect join(whole.filter(hour => hour != lost)).lost_hours() == [lost]
}

type Small = Int where 0 <= it <= 6

test "runs give the same view in any order, and one at a time" (runs: List<(Small, Small)>) {
  var stepwise = View {}
  for (run, leads) in runs.reversed() { stepwise = stepwise.advance(hours_of(run, leads)) }
  expect stepwise == join(runs.flat_map(((run, leads)) => hours_of(run, leads)))
}

test "hours beyond a gap are accepted only once a newer run has covered it" {
  stored = hours_of(0, 5).filter(hour => hour.valid != 3)
  var accepted = List<Hour>()
  accept_unbroken(edit accepted, stored.reversed())
  expect accepted == hours_of(0, 2)

  accept_unbroken(edit accepted, stored + hours_of(1, 2))
  expect runs_shown(join(accepted)) == [1, 1, 0, 0]
}
