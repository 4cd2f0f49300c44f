// Compares the real main with a slow model of SPEC.md, as files arrive in any order.
import server/scenarios
import ./main
import ./scenes { names_in, publish, read_view }

type Run = Int where 0 <= it <= 2
type Lead = Int where 1 <= it <= 4
type Delivery = wind(Run, Lead) | total(Run, Lead) | hours_through(Run, Lead)

data Arrived { winds: Set<(Int, Int)> = Set(), totals: Set<(Int, Int)> = Set() }

fn Arrived.deliver(edit self, delivery: Delivery) {
  match delivery {
    :wind(run, lead) => {
      scenes.deliver_wind(run, lead)
      @winds.add((run, lead))
    }
    :total(run, lead) => {
      scenes.deliver_total(run, lead)
      @totals.add((run, lead))
    }
    :hours_through(run, last) => for lead in 1..=last {
      @deliver(:wind(run, lead))
      @deliver(:total(run, lead))
    }
  }
}

fn Arrived.is_unbroken_to(self, run: Int, time: Int) -> Bool {
  run < time
    and every lead in 1..=time - run { @winds.has((run, lead)) and @totals.has((run, lead)) }
}

fn Arrived.expected_view(self) -> List<(Int, Int)> {
  newest_first = [2, 1, 0]
  start = newest_first.first_where(run => @is_unbroken_to(run, run + 1)) else return []
  var view = List<(Int, Int)>()
  for time in start + 1..24 {
    source = newest_first.first_where(run => @is_unbroken_to(run, time)) else break
    view.push((time, source))
  }

  view
}

test "every retained view is the one that the model gives" (steps: [(Delivery, Bool); 10])
    with scenarios {
  set_time_limit(300s)
  scenarios.run(main.main, autostart: false, files: [("in/README", "")], () => {
    var arrived = Arrived {}, history = List<List<(Int, Int)>>()
    for (delivery, then_publish) in steps {
      arrived.deliver(delivery)
      if not then_publish { continue }

      publish("--keep 2")
      expected = arrived.expected_view()
      expect read_view() == expected
      if not expected.is_empty() { history.push_unique(expected) }
      retained = names_in("store/views").map(name => read_view("store/views/{name}"))
      expect retained == history.last_items(2)
    }
  })
}
