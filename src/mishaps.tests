// Compares the real main with a slow model of SPEC.md and NOTES.md, among bad files, redeliveries,
// damage and crashes. The model keeps every value, so it knows exactly what each file has to hold.
import sim
import server/scenarios { main_host, write_file }
import ./main
import ./points
import ./samples { npy }
import ./scenes { folder_of, name_of, names_in, remove_all, status, try_publish, values_in }

type Run = Int where 0 <= it <= 2
type Lead = Int where 1 <= it <= 4
type Position = Int where 0 <= it <= 3

type Field = wind | rain_total
type Version = original | revised | cut_short | not_a_number | other_shape | negative
type Part = wind | rain_total | rain | manifest | link | link_and_current
type Crash = kill | power_loss

type Step =
  | deliver_through(Run, Lead)
  | deliver_file(Run, Lead, Field, Version)
  | revise_hour(Run, Lead)
  | withdraw_reported
  | publish
  | crash(Crash)
  | damage(Position, Part)

// An hour is a run and a lead.
type Key = (Int, Int)

data Values { wind: List<F32>, total: List<F32>, rain: List<F32> }
type Verdict = passes(Values) | waits | refused

data Model {
  inbox: Map<(Key, Field), List<F32>> = Map(),  // A file that's cut short has no values.
  delivered: Set<(Key, Field)> = Set(),         // This includes the files that have been cleared.
  reported: Set<(Key, Field)> = Set(),          // These are known to be a rerun's.
  clears: Bool = false,
  accepted: Map<Key, Values> = Map(),
  views: List<List<Key>> = [],
}

fn Model.options(self) -> Text {
  if @clears { "--keep 2 --clear" } else { "--keep 2" }
}

fn Model.put(edit self, hour: Key, field: Field, values: List<F32>) {
  contents: List<u8> = if values.is_empty() { [] } else { npy(values) }
  write_file("in/{file_name(hour, field)}", contents)
  @inbox[(hour, field)] = values
  @delivered.add((hour, field))
}

fn Model.deliver(edit self, run: Int, lead: Int, field: Field, version: Version) {
  good = if field is :wind { scenes.wind_of(run, lead) } else { scenes.total_of(run, lead) }
  values: List<F32> = match version {
    :original => good
    :revised => good.map(value => value + F32(lead) / 4.0)
    :cut_short => []
    :not_a_number => [good[0], good[1], F32.nan()]
    :other_shape => [good[0], good[1]]
    :negative => [good[0], -1.0, good[2]]
  }

  @put((run, lead), field, values)
}

fn is_sound(values: [F32]) -> Bool { not values.is_empty() and values.all(v => v.is_finite()) }

// The rain between two totals, unless either is bad.
fn rain_between(earlier: [F32], total: [F32]) -> List<F32>? {
  if not is_sound(earlier) or not is_sound(total) or total.size != earlier.size { return none }
  rain = List.filled_by(total.size, point => total[point] - earlier[point])
  if rain.any(amount => amount < 0.0) { none } else { rain }
}

// Whether this field's file isn't the one that was accepted, or has gone since it was reported.
fn Model.has_changed(self, hour: Key, field: Field = :rain_total) -> Bool {
  accepted = if field is :wind { @accepted[hour].wind } else { @accepted[hour].total }
  values = @inbox.get((hour, field)) else return @reported.has((hour, field))
  values != accepted
}

fn file_name(hour: Key, field: Field) -> Text { "{folder_of(hour.0, hour.1)}/{field.name}.npy" }

fn Model.run_pass(edit self) -> scenarios.CommandResult {
  outcome = try_publish(@options())
  named = points.reported_reruns(outcome)
  still = @reported.keys().filter(((hour, field)) => @has_changed(hour, field))
  newly = @inbox.keys().filter(((hour, field)) => named.has(file_name(hour, field)))
  @reported = Set.of(still + newly)
  outcome
}

// What the inbox has for an hour, given the total before it.
fn Model.judge(self, hour: Key, before: List<F32>?) -> Verdict {
  if hour.1 > 1 and @has_changed((hour.0, hour.1 - 1)) { return :refused }
  total = @inbox.get((hour, :rain_total)) else return :waits
  rain = rain_between(before else total.map(_ => F32(0)), total) else return :refused
  wind = @inbox.get((hour, :wind)) else return :waits
  if not is_sound(wind) or wind.size != total.size { return :refused }
  :passes(Values { wind, total, rain })
}

// Takes each run as far as it goes, unless it's been overtaken. Returns whether any was refused.
fn Model.take_deliveries(edit self) -> Bool {
  var was_refused = false
  for run in [2, 1, 0] {
    leads = @delivered.keys().filter(((hour, _)) => hour.0 == run).map(((hour, _)) => hour.1)
    last = leads.max() else continue
    if @accepted.keys().any(((other, lead)) => other >= run and other + lead >= run + last) {
      continue
    }

    for lead in 1..=last {
      if @accepted.has((run, lead)) { continue }
      verdict = @judge((run, lead), @accepted.get((run, lead - 1))?.total)
      if verdict is :refused { was_refused = true }
      :passes(values) = verdict else break
      @accepted[(run, lead)] = values
    }
  }

  start = @accepted.keys().map(hour => hour.0).max() else return was_refused
  var view = List<Key>()
  for time in start + 1..24 {
    run = [2, 1, 0].first_where(each => @accepted.has((each, time - each))) else break
    view.push((run, time - run))
  }

  if @views.last() != view { @views.push(view) }
  was_refused
}

fn Model.current(self) -> List<Key> { @views.last() else [] }

// Whether the folder is this view, with every file as the model has it, apart from one that's lost.
fn Model.is_at(self, view: [Key], folder: Path, lost: (Key, Str)? = none) -> Bool {
  names_in(folder) == view.map(((run, lead)) => name_of(run + lead)) and view.all(hour => {
    (name, values) = (name_of(hour.0 + hour.1), @accepted[hour])
    [("wind", values.wind), ("rain_total", values.total), ("rain", values.rain)].all(
      ((field, expected)) => {
        lost == (hour, field) or values_in("{folder}/{name}/{field}.npy") == expected
      }
    )
  })
}

fn Model.clear(edit self) {
  for hour in @current() {
    for field in Field.all {
      if not @has_changed(hour, field) { _ = @inbox.swap_remove((hour, field)) }
    }
  }
}

fn Model.publish(edit self) {
  was_refused = @take_deliveries()
  expect @run_pass().exit_code == if was_refused { 1 } else { 0 }
  if @clears { @clear() }
  left = @inbox.keys().map(((hour, field)) => file_name(hour, field))
  expect scenes.inbox_files() == left.sorted() + ["README"]
  expect @is_at(@current(), "store/current")
  (names, retained) = (names_in("store/views"), @views.last_items(2))
  expect names.size == retained.size
  for index, name in names { expect @is_at(retained[index], "store/views/{name}") }
}

// Readers have the old view or the new one, and a restart gives what an unbroken pass would have.
fn Model.crash(edit self, crash: Crash) {
  (before, options) = (@current(), @options())
  operation = 1 + Sim.below(400)  // A pass that stores two hours has about 300 file operations.
  _ = sim.pause_at_file_operation(
    operation,
    1m,
    () => try_publish(options),
    _ => {
      if crash is :kill { main_host().kill() } else { main_host().power_loss() }
    },
  )

  main_host().start()
  _ = @take_deliveries()
  expect @is_at(before, "store/current") or @is_at(@current(), "store/current")
  @publish()
}

// The damaged view is retained like any other, so it's the next that has to be whole.
fn Model.lose_link(edit self, hour: Key, with_current: Bool) {
  latest = names_in("store/views").last() else panic("a view has been published")
  remove_all("store/views/{latest}/{name_of(hour.0 + hour.1)}")
  if with_current { remove_all("store/current") }
  @views[@views.size - 1].retain(other => other != hour)
  @publish()
}

// A file that has been cleared is of no more use than one that's cut short.
fn Model.values_of(self, hour: Key, field: Field) -> List<F32> { @inbox.get((hour, field)) else [] }

// What an hour holds once its lost file is restored, or none if the inbox can't give that file.
fn Model.restored(self, hour: Key, part: Part, before: [F32]) -> Values? {
  published = @accepted[hour]
  (wind, total) = (@values_of(hour, :wind), @values_of(hour, :rain_total))
  match part {
    :wind if is_sound(wind) and wind.size == published.wind.size => Values { ..published, wind }
    :rain_total if rain_between(before, total) == published.rain => published
    :rain if total == published.total => Values {
      ..published,
      rain: try rain_between(before, total),
    }
    :manifest => published
    else => none
  }
}

fn Model.lose_file(edit self, hour: Key, part: Part) {
  previous = (hour.0, hour.1 - 1)
  published = @accepted[hour]
  earlier = List.filled_by(published.total.size, at => published.total[at] - published.rain[at])
  is_pruned = hour.1 > 1 and not @views.last_items(2).any(view => view.has(previous))
  before = if is_pruned { @values_of(previous, :rain_total) } else { earlier }

  file = if part is :manifest { "manifest.json" } else { "{part.name}.npy" }
  write_file("store/runs/{folder_of(hour.0, hour.1)}/{file}", "")
  expect status().exit_code == 1

  // The total that's compared is the nearest one before this hour that hasn't been pruned.
  compared = @views.last_items(2)
    .flat_map(view => view.filter(other => other.0 == hour.0 and other.1 < hour.1))
    .max()
  is_rerun = (part is not :wind and @has_changed(hour, :wind))
    or (part is not :rain_total and @has_changed(hour))
    or (part is :rain_total | :rain
      and compared is some(nearest)
      and @has_changed(nearest)
      and every lead in nearest.1 + 1..hour.1 { @inbox.has(((hour.0, lead), :rain_total)) })
  if not is_rerun and @restored(hour, part, before) is some(values) {
    @accepted[hour] = values
  } else {
    expect @run_pass().stderr.contains("can't be restored")
    expect @is_at(@current(), "store/current", lost: (hour, part.name))

    // The hour is delivered again, as it was published.
    if is_pruned { @put(previous, :rain_total, earlier) }
    if compared is some(nearest) { @put(nearest, :rain_total, @accepted[nearest].total) }
    @put(hour, :rain_total, published.total)
    @put(hour, :wind, published.wind)
  }

  @publish()
  expect status().exit_code == 0
}

fn Model.play(edit self, step: Step) {
  match step {
    :deliver_through(run, last) => for lead in 1..=last {
      for field in Field.all {
        if not @delivered.has(((run, lead), field)) { @deliver(run, lead, field, :original) }
      }
    }
    :deliver_file(run, lead, field, version) => @deliver(run, lead, field, version)
    :revise_hour(run, lead) => for field in Field.all { @deliver(run, lead, field, :revised) }
    :withdraw_reported => {
      @publish()
      for (hour, field) in @reported {
        if @inbox.swap_remove((hour, field)) is not none {
          scenarios.remove_file("in/{file_name(hour, field)}")
        }
      }
    }
    :publish => @publish()
    :crash(crash) => @crash(crash)
    :damage(position, part) => {
      @publish()
      view = @current()
      if view.is_empty() { return }
      hour = view[position % view.size]
      match part {
        :link | :link_and_current => @lose_link(hour, part is :link_and_current)
        else => @lose_file(hour, part)
      }
    }
  }
}

fn play_all(steps: [Step], clears: Bool = false) {
  scenarios.run(main.main, autostart: false, files: [("in/README", "")], () => {
    var model = Model { clears }
    for step in steps { model.play(step) }
    model.publish()
  })
}

test "whatever goes wrong, every file of every view is the model's" (steps: [Step; 12])
    with scenarios {
  set_time_limit(300s)
  play_all(steps)
}

test "so is every file in the inbox, with --clear" (steps: [Step; 12]) with scenarios {
  set_time_limit(300s)
  play_all(steps, clears: true)
}

// Random steps seldom revise the very hour that they damage, so this tries each such pair.
test "any file of a joined view is lost, after any change to its hour or the one before"
    with scenarios {
  set_time_limit(300s)
  (position, run, lead) = each((0, 1, 1), (1, 0, 3), (1, 0, 2), (2, 0, 4), (2, 0, 3))
  change: Step = :deliver_file(run, lead, each(Field.all), each(Version.revised, Version.cut_short))
  damage: Step = :damage(position, each(Part.wind, Part.rain_total, Part.rain))
  play_all(
    [:deliver_through(0, 4), :deliver_through(1, 1), :publish, change, damage],
    clears: each(false, true),
  )
}

test "rain is lost after the hour before it was pruned, and an earlier total has changed"
    with scenarios {
  play_all([
    :deliver_through(0, 2),
    :publish,
    :deliver_through(1, 2),
    :deliver_through(0, 4),
    :publish,
    :revise_hour(0, each(1..=3)),
    :damage(2, :rain),
  ])
}

test "a reported total is withdrawn, and then any file of its hour is lost" with scenarios {
  play_all(
    [
      :deliver_through(0, 2),
      :publish,
      :revise_hour(0, 2),
      :deliver_through(0, 3),
      :withdraw_reported,
      :damage(1, each(Part.all)),
    ],
    clears: each(false, true),
  )
}
