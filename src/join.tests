fn hours_of(run: Time, leads: Int) -> List<Hour> {
  List.filled_by(leads, index => Hour { run, valid: run + index + 1 })
}

fn runs_shown(view: View) -> List<Int> { view.in_order().map(hour => Int(hour.run)) }

fn first_view(stored: [Hour], past: Past = 0) -> View { View {}.advance(stored, past) }

fn times_shown(view: View) -> List<Int> { view.in_order().map(hour => Int(hour.valid)) }

expect join([]).in_order().is_empty()

test "a new run leads, and each older one gives what lies beyond" {
  view = first_view(hours_of(2, 4) + hours_of(3, 1) + hours_of(0, 8))
  expect times_shown(view) == [4, 5, 6, 7, 8]
  expect runs_shown(view) == [3, 2, 2, 0, 0]
}

test "each past time after the cutoff goes to the newest run that has it" {
  view = first_view(hours_of(2, 4) + hours_of(3, 1) + hours_of(0, 8), past: 2)
  expect times_shown(view) == [2, 3, 4, 5, 6, 7, 8]
  expect runs_shown(view) == [0, 2, 3, 2, 2, 0, 0]
}

test "a run that starts after the older one ends replaces it all" {
  expect runs_shown(join(hours_of(0, 3)).advance(hours_of(100, 2), 0)) == [100, 100]
}

test "a view never begins earlier than the one before it" {
  stored = hours_of(0, 4) + hours_of(4, 1)
  shortened = first_view(stored, past: 4).advance(stored, past: 1)
  expect times_shown(shortened) == [4, 5]
  expect times_shown(join(shortened.in_order()).advance(stored, past: 4)) == [4, 5]
}

test "losing the new run's files doesn't bring back the old run" {
  past: Past = each(0..=3)
  view = first_view(hours_of(0, 5) + hours_of(2, 2), past)
  expect view.advance(hours_of(0, 5), past) == view
}

test "the hours that a view has lost are found from those beyond them" {
  whole = hours_of(0, 7) + hours_of(1, 4)
  expect join(whole).lost_hours().is_empty() and join([]).lost_hours().is_empty()
  expect join(whole.filter(hour => hour.valid > 3)).lost_hours() == hours_of(1, 2)
  expect join(whole.filter(hour => hour.valid != 6)).lost_hours() == [Hour { run: 0, valid: 6 }]

  // The older run has filled in here.
  lost = Hour { run: 1, valid: 4 }
  expect join(whole.filter(hour => hour != lost)).lost_hours() == [lost]
}

test "a past time that no run reaches isn't lost" {
  whole = hours_of(0, 3) + hours_of(6, 2)
  expect join(whole).lost_hours().is_empty()
  expect join(whole.filter(hour => hour.valid != 2)).lost_hours() == [Hour { run: 0, valid: 2 }]
}

type Small = Int where 0 <= it <= 6

test "runs give the same view in any order, and one at a time" (
  runs: List<(Small, Small)>,
  past: Small,
) {
  var stepwise = View {}
  for (run, leads) in runs.reversed() { stepwise = stepwise.advance(hours_of(run, leads), past) }
  expect stepwise == first_view(runs.flat_map(((run, leads)) => hours_of(run, leads)), past)
}

test "hours beyond a gap are accepted only once a newer run has covered it" {
  stored = hours_of(0, 5).filter(hour => hour.valid != 3)
  window = View {}.window(0)
  var accepted = List<Hour>()
  accept_unbroken(edit accepted, stored.reversed(), window)
  expect accepted == hours_of(0, 2)

  accept_unbroken(edit accepted, stored + hours_of(1, 2), window)
  expect runs_shown(first_view(accepted)) == [1, 1, 0, 0]
}

test "a gap in the past strands the hours beyond it, until it's outside the window" {
  stored = hours_of(0, 4).filter(hour => hour.valid != 2) + hours_of(4, 1)
  past: Past = each(2, 3)
  var accepted = List<Hour>()
  accept_unbroken(edit accepted, stored, View {}.window(past))
  expect accepted.has(Hour { run: 0, valid: 3 }) == (past == 2)
}
