// These tests run the real main with --clear.
import server/scenarios { CommandResult, main_host, read_file_bytes, run_command, write_file }
import ./points { files_of, published, put_field, put_hours, put_totals, run_a, run_b, series }
import ./samples { npy }
import ./scenes {
  cleared, deny, inbox_files, make_link, move, names_in, publish, remove_all, set_mode, status,
  try_clear, with_tool,
}

with scenarios

test "published hours are cleared, and their run carries on from them" {
  with_tool(() => {
    put_hours(run_a, 1, 3)
    put_hours(run_a, 5, 5)
    put_field(run_a, 4, "wind", 1.0)
    waiting = "waiting for 2025010700/004/rain_total.npy\n"
    expect try_clear() == cleared(6, after: waiting + published(1, [(1, 3, run_a)]))
    expect inbox_files() == files_of(run_a, [4, 5])[1..]
    expect names_in("in/2025010700") == ["001", "002", "003", "004", "005"]
    expect try_clear() == CommandResult { stdout: waiting }

    put_field(run_a, 4, "rain_total", 4.0)
    expect try_clear() == cleared(4, after: published(2, [(1, 5, run_a)]))
    expect inbox_files().is_empty() and status().exit_code == 0
    expect points.rain_between(0, 5) == [5.0]
  })
}

test "earlier passes' hours are cleared too, but only those in the current view" {
  with_tool(() => {
    put_hours(run_a, 1, 12)
    publish()
    expect inbox_files().size == 24

    put_hours(run_b, 1, 3)
    view = published(2, [(5, 6, run_a), (7, 9, run_b), (10, 12, run_a)])
    expect try_clear("--past 2") == cleared(16, after: view)
    expect inbox_files() == files_of(run_a, [1, 2, 3, 4, 7, 8, 9])
  })
}

test "files that an hour wasn't stored with stay" {
  with_tool(() => {
    put_hours(run_a, 1, 1)
    other = each("t2m", "rain")
    put_field(run_a, 1, other, 1.0)
    write_file("in/2025010700/001/notes.txt", "calm")
    expect try_clear() == cleared(2, after: published(1, [(1, 1, run_a)]))
    expect try_clear("--field t2m") == CommandResult {}
    expect inbox_files() == ["2025010700/001/notes.txt", "2025010700/001/{other}.npy"]
  })
}

test "a field that's no longer listed is cleared from the hours that were stored with it" {
  with_tool(() => {
    put_hours(run_a, 1, 1)
    put_field(run_a, 1, "t2m", 3.0)
    publish("--field t2m")
    expect try_clear() == cleared(3) and inbox_files().is_empty()
  })
}

test "a field that's listed twice is cleared once, and the total may be the only field" {
  with_tool(() => {
    put_hours(run_a, 1, 1)
    expect try_clear("--field wind --field rain_total")
      == cleared(2, after: published(1, [(1, 1, run_a)]))

    put_hours(run_a, 2, 2)
    expect run_command("publish --inbox in --store store --clear --field rain_total")
      == cleared(1, after: published(2, [(1, 2, run_a)]))
    expect names_in("store/current/2025010702") == ["manifest.json", "rain.npy", "rain_total.npy"]
    expect inbox_files() == ["2025010700/002/wind.npy"] and status().exit_code == 0
  })
}

test "hour 0, and a lead that's spelled another way, aren't published, awaited or cleared" {
  with_tool(() => {
    fields = ["rain_total", "wind"]
    for lead in ["000", "0002", "2"] {
      for field in fields { write_file("in/2025010700/{lead}/{field}.npy", npy([2.0])) }
    }

    others = inbox_files()
    put_hours(run_a, 1, 1)
    expect try_clear() == cleared(2, after: published(1, [(1, 1, run_a)]))
    expect inbox_files() == others and others.size == 6
  })
}

test "a damaged hour isn't cleared until it has been restored" {
  with_tool(() => {
    put_hours(run_a, 1, 5)
    publish("--clear")
    remove_all("store/runs/2025010700/002")
    put_field(run_a, 2, "wind", 1.0)
    expect try_clear() == CommandResult {
      exit_code: 1,
      stderr: "forecast: runs/2025010700/002 is damaged, and can't be restored: "
        + "waiting for 2025010700/002/rain_total.npy\n",
    }

    expect inbox_files() == ["2025010700/002/wind.npy"]

    put_field(run_a, 2, "rain_total", 2.0)
    expect try_clear() == cleared(2, after: "restored runs/2025010700/002\n")
  })
}

test "a file that can't be removed is reported, holds up no other, and is tried again" {
  with_tool(() => {
    put_hours(run_a, 1, 3)
    set_mode("in/2025010700/002", 0o555)
    expect try_clear() == CommandResult {
      ..cleared(4, after: published(1, [(1, 3, run_a)])),
      exit_code: 1,
      stderr: """
        forecast: 2025010700/002/rain_total.npy can't be cleared: access is denied
        forecast: 2025010700/002/wind.npy can't be cleared: access is denied

        """,
    }

    expect inbox_files() == files_of(run_a, [2])

    set_mode("in/2025010700/002", 0o755)
    expect try_clear() == cleared(2)
  })
}

test "a file that has already gone is no problem" {
  with_tool(() => {
    put_hours(run_a, 1, 2)
    publish()
    (gone, count) = each(("001/wind.npy", 3), ("001", 2))
    remove_all(Path.inside("in/2025010700", gone) else panic("it's inside the run"))
    expect try_clear() == cleared(count)

    remove_all("in/2025010700")
    expect try_clear() == CommandResult {}
  })
}

test "clearing doesn't hide a rerun, however slowly it arrives" {
  with_tool(() => {
    put_totals(run_a, [1.0, 2.0])
    publish(each("", "--clear"))
    for lead in 1..=2 {
      points.put_hour(run_a, lead, 5.0 * F32(lead), wind: 7.0)
      if each(false, true) { _ = try_clear() }
    }

    points.put_hour(run_a, 3, 15.0, wind: 7.0)
    stderr = "forecast: 2025010700/002/rain_total.npy {points.is_rerun}"
    for _ in 0..2 { expect try_clear() == CommandResult { exit_code: 1, stderr } }
    expect series("rain") == [1.0, 1.0] and inbox_files() == files_of(run_a, [1, 2, 3])

    put_totals(run_a, [1.0, 2.0, 3.0])
    expect try_clear() == cleared(6, after: published(2, [(1, 3, run_a)]))
  })
}

test "a file stays if it isn't the same as its stored copy" {
  with_tool(() => {
    put_hours(run_a, 1, 1)
    publish()
    match each(0..2) {
      0 => write_file("in/2025010700/001/wind.npy", each(npy([2.0]), npy([1.0, 1.0]), List<u8>()))
      else => write_file("store/runs/2025010700/001/wind.npy", npy([each(2.0, F32.nan())]))
    }

    expect try_clear() == cleared(1) and inbox_files() == ["2025010700/001/wind.npy"]
  })
}

const first_total = "in/2025010700/001/rain_total.npy"

// One hour has been published, and only its total is left to clear.
fn with_one_file(scene: fn()) {
  with_tool(() => {
    put_hours(run_a, 1, 1)
    publish()
    remove_all("in/2025010700/001/wind.npy")
    scene()
  })
}

test "a rerun's total that arrives at any point in a pass isn't cleared" {
  set_time_limit(300s)
  with_one_file(() => {
    write_file("draft", npy([5.0]))
    _ = scenes.during_a_pass(() => move("draft", "in/2025010700/001/rain_total.npy"), "--clear")
    expect (read_file_bytes("draft") else read_file_bytes(first_total)) == npy([5.0])
  })
}

test "a file that goes at any point in a pass is no problem" {
  set_time_limit(300s)
  with_one_file(() => {
    (outcome, _) = scenes.during_a_pass(() => remove_all("in/2025010700/001"), "--clear")
    expect outcome.stderr == "" and outcome.exit_code == 0
  })
}

test "a file isn't cleared while it's open for writing" {
  with_one_file(() => {
    writer = scenes.open_to_write("in/2025010700/001/rain_total.npy")
    expect try_clear() == CommandResult {} and read_file_bytes(first_total) == npy([1.0])

    _ = take writer
    expect try_clear() == cleared(1)
  })
}

test "a file that a crash left aside is cleared, put back or replaced" {
  with_one_file(() => {
    (aside, delivered) = (each(1.0, 5.0), each(0.0, 1.0, 7.0))
    write_file("in/2025010700/001/rain_total.npy.clearing", npy([F32(aside)]))
    scenarios.remove_file(first_total)
    if delivered > 0.0 { write_file(first_total, npy([F32(delivered)])) }

    latest = if delivered > 0.0 { delivered } else { aside }
    if latest == 1.0 {
      expect try_clear() == cleared(1) and inbox_files().is_empty()
    } else {
      expect try_clear() == CommandResult {} and inbox_files().size == 1
      expect read_file_bytes(first_total) == npy([F32(latest)])
    }
  })
}

test "a pass that can't flip clears only the hours that readers already have" {
  with_tool(() => {
    put_hours(run_a, 1, 1)
    publish()
    put_hours(run_a, 2, 2)
    deny([each("store/views/.draft", "store/.published.json", "store/.next")])
    outcome = try_clear()
    expect outcome.exit_code == 1 and outcome.stdout == "files cleared: 2\n"
    expect inbox_files() == files_of(run_a, [2])

    deny([])
    expect try_clear() == cleared(2, after: published(2, [(1, 2, run_a)]))
  })
}

test "a foreign link holds up pruning, but not clearing" {
  with_one_file(() => {
    scenes.plant("views/000001/latest", "../../runs/2025010700/001")
    expect try_clear() == CommandResult {
      ..cleared(1, after: published(2, [(1, 1, run_a)])),
      exit_code: 1,
      stderr: "forecast: \"store/views/000001/latest\" isn't a link that the publisher made\n",
    }
  })
}

test "an hour that can't be read is reported once, and isn't cleared" {
  with_tool(() => {
    put_hours(run_a, 1, 2)
    publish()
    deny(["store/runs/2025010700/001/manifest.json"])
    stderr = "forecast: runs/2025010700/001 can't be read: access is denied\n"
    expect try_clear() == CommandResult { ..cleared(2), exit_code: 1, stderr }
    expect inbox_files() == files_of(run_a, [1])
  })
}

test "nothing is cleared through a link in the inbox" {
  with_one_file(() => {
    move("in/2025010700/001", "in/2025010700/kept")
    make_link("in/2025010700/001", "kept")
    expect try_clear().stderr.contains("2025010700/001/rain_total.npy can't be cleared")
    expect names_in("in/2025010700/kept") == ["rain_total.npy"]
  })
}

test "whatever fails, an hour is in the inbox or with readers, and a restart finishes the work" {
  set_time_limit(300s)
  with_tool(() => {
    scenes.deliver(0, [1])
    _ = simulate(() => try_clear())
    was_cleared = names_in("in/2027010700/001") != ["rain_total.npy", "wind.npy"]
    if was_cleared {
      main_host().power_loss()
      expect scenes.read_view() == [(1, 0)] and status().exit_code == 0
    }

    publish("--clear")
    expect inbox_files().is_empty()
    main_host().power_loss()
    expect scenes.read_view() == [(1, 0)] and status().exit_code == 0
  })
}

test "whatever fails while an hour is restored, it's safe on the disk before it's cleared" {
  set_time_limit(300s)
  with_tool(() => {
    scenes.deliver(0, [1])
    publish()
    remove_all("store/runs/2027010700")
    _ = simulate(() => try_clear())
    publish("--clear")
    main_host().power_loss()
    expect scenes.read_view() == [(1, 0)] and status().exit_code == 0

    // The power cut may undo a removal whose sync failed, which the next pass repeats.
    publish("--clear")
    expect inbox_files().is_empty()
  })
}
