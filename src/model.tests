// Compares the real main with a slow model of SPEC.md, as files arrive in any order.
import server/scenarios
import ./main
import ./scenes { names_in, read_view, status, try_publish }

type Run = Int where 0 <= it <= 5
type Lead = Int where 1 <= it <= 4
type Past = Int where 0 <= it <= 6
type Delivery = wind(Run, Lead) | total(Run, Lead) | hours_through(Run, Lead)

data Arrived {
  winds: Set<(Int, Int)> = Set(),
  totals: Set<(Int, Int)> = Set(),
  uncleared: Set<Text> = Set(),
}

fn Arrived.deliver(edit self, delivery: Delivery) {
  match delivery {
    :wind(run, lead) => {
      scenes.deliver_wind(run, lead)
      @winds.add((run, lead))
      @uncleared.add("{scenes.folder_of(run, lead)}/wind.npy")
    }
    :total(run, lead) => {
      scenes.deliver_total(run, lead)
      @totals.add((run, lead))
      @uncleared.add("{scenes.folder_of(run, lead)}/rain_total.npy")
    }
    :hours_through(run, last) => for lead in 1..=last {
      @deliver(:wind(run, lead))
      @deliver(:total(run, lead))
    }
  }
}

// Returns how many files go.
fn Arrived.clear(edit self, view: [(Int, Int)]) -> Int {
  before = @uncleared.size
  for (time, run) in view {
    @uncleared.retain(file => not file.starts_with(scenes.folder_of(run, time - run)))
  }

  before - @uncleared.size
}

fn Arrived.is_unbroken_to(self, run: Int, time: Int) -> Bool {
  run < time
    and every lead in 1..=time - run { @winds.has((run, lead)) and @totals.has((run, lead)) }
}

// `earliest` is the time that the last view began at.
fn Arrived.expected_view(self, past: Int, earliest: Int) -> List<(Int, Int)> {
  newest_first = List.filled_by(6, run => run).reversed()
  start = newest_first.first_where(run => @is_unbroken_to(run, run + 1)) else return []
  var view = List<(Int, Int)>()
  for time in max(start - past + 1, earliest)..24 {
    source = newest_first.first_where(run => @is_unbroken_to(run, time)) else continue
    view.push((time, source))
  }

  view
}

// The whole view's rain adds up, unless it has a gap.
fn check_sum(view: [(Int, Int)]) {
  (from, to) = (view[0].0 - 1, view[view.size - 1].0)
  outcome = scenes.try_rain(scenes.name_of(from), scenes.name_of(to))
  if view.size < to - from {
    expect outcome.exit_code == 1
    return
  }

  var expected: List<F32> = [0.0, 0.0, 0.0]
  for (time, run) in view {
    for point, amount in scenes.rain_of(run, time - run) { expected[point] += amount }
  }

  expect outcome.exit_code == 0 and scenes.values_in("sum.npy") == expected
}

// Each step is a delivery, and the --past of the pass that follows it, if one does. `clears` says
// which steps' passes have --clear, which makes no difference to the views.
fn play(steps: [(Delivery, Past?)], clears: [Bool; 10] = [false; 10]) {
  scenarios.run(main.main, autostart: false, files: [("in/README", "")], () => {
    var arrived = Arrived {}, history = List<List<(Int, Int)>>(), shown = Map<Int, Int>()
    for index, (delivery, then_publish) in steps {
      arrived.deliver(delivery)
      past = then_publish else continue

      option = if clears[index] { "--clear" } else { "" }
      outcome = try_publish("--keep 2 --past {past} {option}")
      expect outcome.stderr == "" and outcome.exit_code == 0
      expected = arrived.expected_view(past, history.last().map(view => view[0].0) else 0)
      expect read_view() == expected

      count = if clears[index] { arrived.clear(expected) } else { 0 }
      expect scenes.inbox_files() == arrived.uncleared.keys().sorted() + ["README"]
      expect outcome.stdout.ends_with("files cleared: {count}\n") == (count > 0)
      for (time, run) in expected {
        expect run >= (shown.get(time) else run)
        shown[time] = run
      }

      if not expected.is_empty() {
        history.push_unique(expected)
        expect status().exit_code == 0
        check_sum(expected)
      }

      retained = names_in("store/views").map(name => read_view("store/views/{name}"))
      expect retained == history.last_items(2)
    }
  })
}

test "every retained view is the one that the model gives" (steps: [(Delivery, Bool); 10])
    with scenarios {
  set_time_limit(300s)
  play(
    steps.map(
      ((delivery, then_publish)) => (delivery, if then_publish { Past.of(0) } else { none })
    )
  )
}

test "it's the same however --past changes" (steps: [(Delivery, Past?); 10]) with scenarios {
  set_time_limit(300s)
  play(steps)
}

test "it's the same whichever passes clear" (steps: [(Delivery, Past?); 10], clears: [Bool; 10])
    with scenarios {
  set_time_limit(300s)
  play(steps, clears)
}
