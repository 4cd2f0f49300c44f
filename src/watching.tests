import server/scenarios { HostProcess, set_disk_fault, start_command, wait }
import ./scenes { deliver, move, read_view, remove_all, try_publish, with_tool }

with scenarios

fn with_watcher(scene: fn(HostProcess)) {
  with_tool(() => {
    deliver(0, [1, 2, 3])
    watcher = start_command("watch {scenes.options}")
    wait(2s)
    expect read_view() == [(1, 0), (2, 0), (3, 0)]
    scene(watcher)
    watcher.signal(:term)
    expect watcher.wait_for_exit(1s) == 143
  })
}

test "hours are published as soon as they complete" {
  with_watcher(_ => {
    deliver(1, [2])
    scenes.deliver_total(1, 1)
    wait(2s)
    expect read_view() == [(1, 0), (2, 0), (3, 0)]

    scenes.deliver_wind(1, 1)
    wait(2s)
    expect read_view() == [(2, 1), (3, 1)]
  })
}

test "a holdup is reported once, however long it lasts" {
  with_watcher(watcher => {
    deliver(1, [2])
    wait(1m)
    expect watcher.stdout().count("waiting for") == 1 and watcher.stderr() == ""
  })
}

test "publishing resumes once a full disk has room" {
  with_watcher(watcher => {
    deliver(1, [1])
    set_disk_fault(:full)
    wait(30s)
    expect read_view() == [(1, 0), (2, 0), (3, 0)] and watcher.stderr().contains("full")

    set_disk_fault(:ok)
    wait(12s)
    expect read_view() == [(2, 1), (3, 0)]
  })
}

test "an inbox that's removed and made again is watched again" {
  with_watcher(_ => {
    remove_all("in")
    wait(30s)
    deliver(1, [1])
    expect scenarios.becomes_true(12s, () => read_view() == [(2, 1), (3, 0)])

    deliver(1, [2])
    wait(2s)
    expect read_view() == [(2, 1), (3, 1)]
  })
}

test "views that are lost are rebuilt without a restart" {
  with_watcher(_ => {
    remove_all("store/views")
    wait(12s)
    expect read_view() == [(1, 0), (2, 0), (3, 0)]
  })
}

test "whichever folder is removed or moved away, readers get the next hour at the store's path" {
  with_watcher(_ => {
    lost: Path =
      each("store", "store/runs", "store/runs/2027010700", "store/views", "store/views/000001")
    if each(true, false) { remove_all(lost) } else { move(lost, "elsewhere") }

    if each(true, false) { scenarios.write_file("store/README", "") }
    deliver(1, [1])
    wait(2s)
    expect read_view() == [(2, 1), (3, 0)]
    expect try_publish().stderr == "forecast: another publisher is using store\n"
  })
}

test "a second publisher is turned away" {
  with_watcher(_ => {
    expect try_publish().stderr == "forecast: another publisher is using store\n"
  })
}

test "each pass that clears files says so, even if the last one cleared as many" {
  with_tool(() => {
    deliver(0, [1])
    watcher = start_command("watch {scenes.options} --clear")
    for lead in 2..=4 {
      while not scenes.inbox_files().is_empty() { wait(10ms) }
      deliver(0, [lead])
    }

    wait(1m)
    expect read_view() == [(1, 0), (2, 0), (3, 0), (4, 0)] and scenes.inbox_files().is_empty()
    expect watcher.stdout().count("files cleared: 2\n") == 4 and watcher.stderr() == ""
    watcher.signal(:term)
    expect watcher.wait_for_exit(1s) == 143
  })
}
