// These tests run the real main, to see which views and hours it retains.
import server/scenarios
import ./scenes { deliver, names_in, publish, read_view, remove_all, with_tool }

with scenarios

test "five views are retained by default" {
  with_tool(() => {
    for lead in 1..=6 {
      deliver(0, [lead])
      publish()
    }

    expect names_in("store/views") == ["000002", "000003", "000004", "000005", "000006"]
  })
}

test "an hour is pruned once the last view that uses it has gone" {
  with_tool(() => {
    deliver(0, [1, 2, 3])
    publish("--keep 2")
    deliver(1, [1])
    publish("--keep 2")
    expect read_view("store/views/000001") == [(1, 0), (2, 0), (3, 0)]

    deliver(1, [2])
    publish("--keep 2")
    expect names_in("store/views") == ["000002", "000003"]
    expect names_in("store/runs/2027010700") == ["003"]
    expect read_view("store/views/000002") == [(2, 1), (3, 0)]
  })
}

test "a view is retained for as long as a reader holds it" {
  with_tool(() => {
    deliver(0, [1, 2])
    publish("--keep 1")
    hold = scenes.hold_current()
    deliver(1, [1])
    publish("--keep 1")
    expect read_view("store/views/000001") == [(1, 0), (2, 0)]

    _ = take hold
    publish("--keep 1")
    expect names_in("store/views") == ["000002"]
  })
}

// Does as README.md's careful reader does, and returns none if the view has expired.
fn hold_first_view() -> io.Lock? {
  hold = io.lock("store/views/000001/", 0s, shared: true) catch io.Error {
    reason: :missing | :busy,
    ..,
  } {
    return none
  }

  if io.exists("store/views/000001") { hold } else { none }
}

test "a reader keeps a view that it locks at any point in the pass that would remove it" {
  set_time_limit(120s)
  with_tool(() => {
    for run in [0, 1] {
      deliver(run, [1])
      publish()
    }

    remove_all("in/2027010700")
    (_, hold) = scenes.during_a_pass(
      () => scenarios.main_host().run_function(() => hold_first_view() catch e { panic("{e}") }),
      "--keep 1",
      operations: 200,
    )

    expected: List<(Int, Int)> = if hold is some(some(_)) { [(1, 0)] } else { [] }
    expect read_view("store/views/000001") == expected
  })
}
