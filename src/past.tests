// These tests run the real main with --past.
import server/scenarios { CommandResult }
import ./points { publish_two_views, put_hours, run_a, run_b, run_c, run_d, series, view_text }
import ./scenes { deny, names_in, publish, remove_all, status, try_publish, with_tool }

with scenarios

fn expect_view(number: Int, stretches: [(Int, Int, Str)]) {
  expect status() == CommandResult { stdout: view_text(number, stretches) }
}

test "past hours stay in the view" {
  with_tool(() => {
    publish_two_views(each("--past 6", "--past 744"))
    expect_view(2, [(1, 6, run_a), (7, 9, run_b), (10, 12, run_a)])
    expect try_publish("--past 6") == CommandResult {}
    for wrong in ["745", "-1", "1.5", "6h"] { expect try_publish("--past {wrong}").exit_code == 2 }
  })
}

test "an overtaken run improves the past, and is checked only as far as it could be shown" {
  with_tool(() => {
    publish_two_views()
    put_hours(run_c, 1, 2)
    publish("--past 6")
    expect_view(3, [(7, 9, run_b), (10, 12, run_a), (13, 14, run_c)])

    put_hours(run_b, 4, 7)
    points.put_field(run_b, 7, "wind", F32.nan())
    publish("--past 6")
    expect_view(4, [(7, 12, run_b), (13, 14, run_c)])

    put_hours(run_b, 9, 9)
    expect try_publish("--past 6").stderr
      == "forecast: 2025010706/007/wind.npy has a value that's NaN or infinite\n"
  })
}

test "an overtaken run isn't waited for on account of an hour that couldn't be shown" {
  with_tool(() => {
    publish_two_views()
    put_hours(run_c, 1, 2)
    publish("--past 6")
    put_hours(run_b, 7, 7)
    expect try_publish("--past 6") == CommandResult {}
  })
}

test "a new store takes its past from the inbox, and no view begins earlier than the last" {
  with_tool(() => {
    for run in [run_a, run_b, run_c] { put_hours(run, 1, 12) }
    publish("--past 9")
    expect_view(1, [(4, 6, run_a), (7, 12, run_b), (13, 24, run_c)])

    publish("--past 2")
    expect_view(2, [(11, 12, run_b), (13, 24, run_c)])
    if each(false, true) { remove_all("store/published.json") }
    expect try_publish("--past 9") == CommandResult {}

    put_hours(run_d, 1, 1)
    publish("--past 9")
    expect_view(3, [(11, 12, run_b), (13, 18, run_c), (19, 19, run_d), (20, 24, run_c)])
  })
}

test "a store that has kept no past gains one only as new runs arrive" {
  with_tool(() => {
    publish_two_views(each("", "--past 0"))
    expect_view(2, [(7, 9, run_b), (10, 12, run_a)])
    expect try_publish("--past 24") == CommandResult {}

    put_hours(run_c, 1, 1)
    publish("--past 24")
    expect_view(3, [(7, 9, run_b), (10, 12, run_a), (13, 13, run_c)])
  })
}

test "a late run gives no time before the view's first" {
  with_tool(() => {
    put_hours(run_b, 1, 1)
    publish("--past 6")
    put_hours(run_a, 1, 6)
    expect try_publish("--past 6") == CommandResult {} and names_in("store/runs") == [run_b]
  })
}

test "a past time that no run reaches is left out until one does, and isn't a problem" {
  with_tool(() => {
    put_hours(run_a, 1, 3)
    publish("--past 6")
    put_hours(run_b, 1, 2)
    publish("--past 6")
    expect_view(2, [(1, 3, run_a), (7, 8, run_b)])

    remove_all("store/published.json")
    expect_view(2, [(1, 3, run_a), (7, 8, run_b)])
    expect try_publish("--past 6") == CommandResult {}

    put_hours(run_a, 4, 6)
    publish("--past 6")
    expect_view(3, [(1, 6, run_a), (7, 8, run_b)])
  })
}

test "a past hour is pruned once it has left every retained view" {
  with_tool(() => {
    publish_two_views("--past 2 --keep 1")
    expect names_in("store/runs/2025010700") == ["005", "006", "010", "011", "012"]

    hold = scenes.hold_current()
    publish("--past 1 --keep 1")
    expect names_in("store/runs/2025010700").has("005")

    _ = take hold
    publish("--past 1 --keep 1")
    expect names_in("store/runs/2025010700") == ["006", "010", "011", "012"]
  })
}

test "a rerun doesn't improve the past" {
  with_tool(() => {
    publish_two_views()
    put_hours(run_c, 1, 1)
    points.put_totals(run_b, [20.0, 40.0, 60.0, 80.0])
    expect try_publish("--past 6").stderr
      == "forecast: 2025010706/003/rain_total.npy {points.is_rerun}"
    expect series("rain") == [10.0, 10.0, 10.0, 1.0, 1.0, 1.0, 100.0]
  })
}

test "watch keeps past hours too" {
  with_tool(() => {
    put_hours(run_a, 1, 6)
    watcher = scenarios.start_command("watch {scenes.options} --past 2")
    scenarios.wait(2s)
    put_hours(run_b, 1, 1)
    scenarios.wait(2s)
    expect_view(2, [(5, 6, run_a), (7, 7, run_b)])
    watcher.signal(:term)
    expect watcher.wait_for_exit(1s) == 143
  })
}

test "a past hour is recorded, reported and restored like any other" {
  with_tool(() => {
    publish_two_views()
    shown = scenes.targets_in()
    for run in names_in("in") { remove_all("in/{run}") }
    for lost in ["views", "current"] { remove_all("store/{lost}") }
    remove_all("store/runs/2025010700/002")
    expect try_publish("--past 6") == CommandResult {
      exit_code: 1,
      stdout: "published {view_text(3, [(1, 6, run_a), (7, 9, run_b), (10, 12, run_a)])}",
      stderr: "forecast: runs/2025010700/002 is damaged, and can't be restored: "
        + "waiting for 2025010700/002/rain_total.npy\n",
    }

    expect scenes.targets_in() == shown
    expect status().stderr == "forecast: runs/2025010700/002 is damaged\n"

    put_hours(run_a, 2, 2)
    expect try_publish("--past 6") == CommandResult { stdout: "restored runs/2025010700/002\n" }
  })
}

test "without a record, a later hour of its run shows that a past hour is lost" {
  with_tool(() => {
    publish_two_views()
    remove_all("store/published.json")
    remove_all("store/views/000002/2025010702")
    remove_all("store/runs/2025010700/002")
    expect status().stderr == "forecast: view 2 has lost its hour for 2025010702\n"

    publish("--past 6")
    expect_view(3, [(1, 6, run_a), (7, 9, run_b), (10, 12, run_a)])
  })
}

test "the past is rebuilt from the stored hours alone" {
  with_tool(() => {
    publish_two_views("--past 2 --keep 1")
    for run in names_in("in") { remove_all("in/{run}") }
    for lost in ["views", "published.json"] { remove_all("store/{lost}") }

    // A longer past makes the pruned hour for 04 look lost, for that one pass.
    past = each(2, 3)
    expect try_publish("--past {past}").exit_code == if past == 2 { 0 } else { 1 }
    expect_view(3, [(5, 6, run_a), (7, 9, run_b), (10, 12, run_a)])
    expect try_publish("--past {past}") == CommandResult {}
  })
}

test "a past hour behind a lost one is kept, but not shown until the gap is filled" {
  with_tool(() => {
    publish_two_views()

    // This is the store as it was just before run B was published.
    for lost in ["current", "published.json"] { remove_all("store/{lost}") }
    remove_all("store/views/000002")

    remove_all("in/2025010706")
    remove_all("store/runs/2025010706/001")
    put_hours(run_c, 1, 1)
    publish("--past 6")
    expect_view(2, [(7, 12, run_a), (13, 13, run_c)])

    put_hours(run_b, 1, 1)
    publish("--past 6")
    expect_view(3, [(7, 9, run_b), (10, 12, run_a), (13, 13, run_c)])
  })
}

test "a rebuilt view doesn't give up a past hour that can't be read" {
  with_tool(() => {
    publish_two_views()
    for lost in ["views", "published.json"] { remove_all("store/{lost}") }
    manifest = "store/runs/2025010700/{each("001", "006")}/manifest.json"
    deny([manifest])
    expect try_publish("--past 6").exit_code == 1 and names_in("store/views").is_empty()

    deny([])
    publish("--past 6")
    expect_view(3, [(1, 6, run_a), (7, 9, run_b), (10, 12, run_a)])
  })
}

test "a time that has left the view doesn't come back from an older run" {
  with_tool(() => {
    publish_two_views()
    put_hours(run_c, 1, 1)
    remove_all("in/2025010706")
    publish("--keep 1")
    remove_all("store/{each("nothing", "views", "published.json")}")
    publish("--past 12")
    expect scenes.targets_in() == ["2025010712/001"]
  })
}

test "whatever fails while the past is shortened, a longer one doesn't bring it back" {
  set_time_limit(300s)
  with_tool(() => {
    scenes.deliver(0, [1, 2])
    scenes.deliver(2, [1])
    publish("--past 2")
    (long, short) = ([(1, 0), (2, 0), (3, 2)], [(2, 0), (3, 2)])
    _ = simulate(() => try_publish("--past 1 --keep 1"))
    expect scenes.read_view() == long or scenes.read_view() == short

    was_shortened = names_in("store/views").has("000002")
    publish("--past 2")
    if was_shortened {
      expect points.is_current(2) and scenes.read_view() == short
    } else {
      expect points.is_current(1) and scenes.read_view() == long
    }
  })
}
