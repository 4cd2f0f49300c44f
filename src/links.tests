// These tests run the real main on a store whose views or links have been lost or changed.
import server/scenarios { CommandResult, write_file }
import ./points {
  is_current, published, put_hours, put_totals, run_a, run_b, series, tolerant, view_text,
}
import ./scenes {
  make_folder, move, names_in, plant, publish, remove_all, status, targets_in, try_publish,
  with_tool,
}

with scenarios

// View 1 has twelve hours of run A, and view 2 has three of run B before A's last three.
fn with_two_views(scene: fn()) {
  with_tool(() => {
    put_totals(run_a, List.filled_by(12, index => F32(index + 1)))
    publish()
    put_totals(run_b, [2.0, 4.0, 6.0])
    publish()
    scene()
  })
}

const both_runs = "  2025010707 to 2025010709 from run 2025010706\n"
  + "  2025010710 to 2025010712 from run 2025010700\n"

test "a lost view is published again, with a link even for the hour that can't be restored" {
  with_two_views(() => {
    shown = targets_in()
    remove_all("in/2025010706")
    remove_all("store/views/000002")
    remove_all("store/runs/2025010706/001")
    if each(false, true) {
      for lost in ["views", "current"] { remove_all("store/{lost}") }
    }

    expect try_publish() == CommandResult {
      exit_code: 1,
      stdout: "published view 3\n{both_runs}",
      stderr: "forecast: runs/2025010706/001 is damaged, and can't be restored: "
        + "waiting for 2025010706/001/rain_total.npy\n",
    }

    expect targets_in() == shown and status().exit_code == 1

    put_totals(run_b, [2.0])
    expect try_publish() == CommandResult { stdout: "restored runs/2025010706/001\n" }
    expect series("rain") == [2.0, 2.0, 2.0, 1.0, 1.0, 1.0]
  })
}

test "status reports a link that has gone from the end of the view" {
  with_two_views(() => {
    remove_all("store/views/000002/2025010712")
    expect status().exit_code == 1
    expect status().stderr == "forecast: view 2 has lost its hour for 2025010712\n"

    publish()
    expect status() == CommandResult { stdout: "view 3\n{both_runs}" }
  })
}

test "a store whose record is missing or damaged is protected from its next pass on" {
  with_two_views(() => {
    shown = targets_in()
    saved = scenarios.read_file("store/published.json") else panic("there's no record")
    remove_all("store/published.json")
    match each(0..4) {
      0 => {}
      1 => write_file("store/published.json", "")
      2 => write_file("store/published.json", saved.replace("06/001", "00/007"))
      else => write_file("store/published.json/notes", "")
    }

    expect status().exit_code == 0 and try_publish() == CommandResult {}
    for lost in ["views", "runs"] { remove_all("store/{lost}") }
    remove_all("in/2025010706")
    expect try_publish().exit_code == 1 and is_current(3) and targets_in() == shown
  })
}

test "the record is enough to show that a folder is a store" {
  with_two_views(() => {
    for hour in targets_in("store/views/000001") + targets_in() {
      remove_all("{hour_in("store/runs", hour)}/manifest.json")
    }

    for lost in ["views", "current"] { remove_all("store/{lost}") }
    publish()
    expect status() == CommandResult { stdout: "view 3\n{both_runs}" }
  })
}

test "a store that has only its record gets back its hours, in a new view" {
  with_tool(() => {
    put_totals(run_a, [1.0, 2.0])
    publish()
    saved = `{"view":1,"hours":["2025010700/001","2025010700/002"],"checksum":1225702019}` + "\n"
    expect scenarios.read_file("store/published.json") == saved

    remove_all("store")
    write_file("store/published.json", saved)
    restored = "restored runs/2025010700/001\nrestored runs/2025010700/002\n"
    expect try_publish() == CommandResult { stdout: restored + published(2, [(1, 2, run_a)]) }
  })
}

type Position = Int where 0 <= it < 6

type Loss =
  | link(Position)
  | latest_view
  | all_views
  | current
  | manifest(Position)
  | stored_hour(Position)
  | all_runs
  | delivery(Position)

// Returns whether the latest view is left without some of its links.
fn lose(loss: Loss, latest: Int, shown: [Text]) -> Bool {
  view: Path = "store/views/{latest.zero_pad(6)}"
  lost: Path = match loss {
    :link(at) => "{view}/20250107{(7 + at).zero_pad(2)}"
    :latest_view => view
    :all_views => "store/views"
    :current => "store/current"
    :manifest(at) => "{hour_in("store/runs", shown[at])}/manifest.json"
    :stored_hour(at) => hour_in("store/runs", shown[at])
    :all_runs => "store/runs"
    :delivery(at) => hour_in("in", shown[at])
  }

  remove_all(lost)
  loss is :link(_) | :latest_view | :all_views
}

fn hour_in(folder: Path, hour: Str) -> Path { folder.inside(hour) else panic("that's no hour") }

test "whatever is lost, each time keeps its run, and lost links get a new number" (
  rounds: [[Loss; 3]; 3],
) {
  set_time_limit(300s)
  with_two_views(() => {
    shown = targets_in()
    var latest = 2
    for losses in rounds {
      if losses.count(loss => lose(loss, latest, shown)) > 0 { latest += 1 }
      outcome = try_publish("--keep 2")
      expect is_current(latest) and targets_in() == shown

      damaged = shown.filter(hour => not names_in(hour_in("store/runs", hour)).has("manifest.json"))
      expect damaged == shown.filter(hour => outcome.stderr.contains("runs/{hour} is damaged"))
      expect status().stderr == damaged.map(hour => "forecast: runs/{hour} is damaged\n").join("")
      expect (outcome.exit_code == 0) == damaged.is_empty()
    }
  })
}

test "whatever fails, readers get whole hours, and no later loss takes back what they got" {
  set_time_limit(300s)
  with_tool(() => {
    scenes.deliver(0, [1, 2])
    publish()
    scenes.deliver(1, [1])
    _ = simulate(() => try_publish())
    seen = scenes.read_view()
    if seen == [(1, 0), (2, 0)] { publish() }
    expect scenes.read_view() == [(2, 1)]

    for lost in ["views", "current"] { remove_all("store/{lost}") }
    remove_all("store/runs/2027010701")
    remove_all("in/2027010701")
    expect try_publish().exit_code == 1 and targets_in() == ["2027010701/001"] and is_current(3)
  })
}

test "a view that's lost at any point in a pass doesn't send readers to the one before" {
  set_time_limit(300s)
  with_tool(() => {
    for run in [0, 1] {
      scenes.deliver(run, [1])
      publish()
    }

    _ = scenes.during_a_pass(() => remove_all("store/views/000002"))
    expect not is_current(1)
    publish()
    expect scenes.read_view() == [(2, 1)]
  })
}

fn not_made(link: Str) -> Text {
  "forecast: \"store/{link}\" isn't a link that the publisher made\n"
}

test "a misnamed link is reported, and publishing goes on without it" {
  with_tool(() => {
    put_totals(run_a, [1.0, 2.0])
    publish()
    has_record = each(true, false)
    if not has_record { remove_all("store/published.json") }
    move("store/views/000001/2025010702", "store/views/000001/2025010703")
    expect status().stderr.starts_with(not_made("views/000001/2025010703"))
    expect status().stderr.contains("has lost its hour for 2025010702") == has_record
    expect try_publish() == CommandResult {
      exit_code: 1,
      stdout: "published view 2\n  2025010701 to 2025010702 from run 2025010700\n",
      stderr: not_made("views/000001/2025010703"),
    }

    expect names_in("store/current") == ["2025010701", "2025010702"]

    put_totals(run_b, [4.0])
    _ = try_publish()
    expect is_current(3) and names_in("store/current") == ["2025010707"]
  })
}

test "whatever is planted in the latest view is reported, and left out of the next" {
  set_time_limit(300s)
  with_two_views(() => {
    shown = targets_in()
    name = each("2025010706", "2025010707", "2025010712", "2025010713", "latest")
    link = "views/000002/{name}"
    lead = name.trim_prefix("20250107").to_int() else 7
    kind = each(0..5)
    match kind {
      0 => plant(link, "../../runs/2025010700/{lead.zero_pad(3)}")
      1 => plant(link, "../../runs/20250107{(lead - 1).zero_pad(2)}/001")
      2 => plant(link, "../../runs/2025010706/002")
      3 => plant(link, "elsewhere")
      else => {
        remove_all("store/views/000002/{name}")
        write_file("store/views/000002/{name}/notes", "")
      }
    }

    // Some of those are the very link that the publisher made, or neither a link nor a time.
    is_folder = kind == 4
    if (is_folder and name == "latest") or (not is_folder and targets_in() == shown) {
      expect try_publish() == CommandResult {}
      return
    }

    expect status().stderr.contains(not_made(link))
    expect try_publish() == CommandResult {
      exit_code: 1,
      stdout: "published view 3\n{both_runs}",
      stderr: not_made(link),
    }

    expect targets_in() == shown and status().exit_code == 0
  })
}

test "no hour is pruned while a retained view has a misnamed link" {
  with_two_views(() => {
    move("store/views/000002/2025010712", "store/views/000002/2025010713")
    for _ in 0..2 {
      expect try_publish("--keep 2").stderr == not_made("views/000002/2025010713")
    }

    expect names_in("store/views") == ["000002", "000003"]
    expect names_in("store/runs/2025010700").size == 12

    publish("--keep 1")
    expect names_in("store/runs/2025010700") == ["010", "011", "012"]
  })
}

test "a foreign current stops the pass" {
  with_two_views(() => {
    plant("current", "elsewhere")
    points.put_hour(run_b, 4, 8.0)
    expect try_publish("--keep 1") == CommandResult { exit_code: 1, stderr: not_made("current") }
    expect names_in("store/views") == ["000001", "000002"]
  })
}

const no_higher = "forecast: no view can follow store/views/9223372036854775807, "
  + "which has the highest number\n"

test "a view that has the highest number is a problem until it's removed" {
  with_tool(() => {
    put_totals(run_a, [-3e38, 3e38])
    _ = try_publish(tolerant)
    make_folder("store/views/9223372036854775807")
    put_hours(run_b, 1, 1)
    expect try_publish(tolerant) == CommandResult { exit_code: 1, stderr: no_higher }
    expect is_current(1)

    remove_all("store/views/9223372036854775807")
    stdout = "published {view_text(2, [(7, 7, run_b)])}"
    expect try_publish(tolerant) == CommandResult { stdout }
  })
}

test "the highest number is used, and is reported whichever of its traces is left" {
  with_tool(() => {
    put_hours(run_a, 1, 1)
    publish()
    make_folder("store/views/9223372036854775806")
    publish()
    expect is_current(Int.max_value())

    traces = ["views", "current", "published.json"]
    kept = each(traces)
    for name in traces {
      if name != kept { remove_all("store/{name}") }
    }

    put_hours(run_a, 2, 2)
    expect try_publish() == CommandResult { exit_code: 1, stderr: no_higher }

    remove_all("store/{kept}")
    publish()
    expect is_current(1) and series("rain") == [1.0, 1.0]
  })
}
