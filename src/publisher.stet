// One pass of the publisher. A pass remembers nothing of the last one, and works from the files
// that it finds, so recovering from a crash is just another pass.
import error
import io
import ./clearing
import ./copying { Copier }
import ./inbox { Checks, Inbox }
import ./intake { Intake }
import ./join { View, Window }
import ./notices { Notice }
import ./planning { Plan }
import ./pruning
import ./record { Record }
import ./reruns
import ./runs
import ./views { Latest }

pub data Settings {
  inbox: Path,
  store: Path,
  checks: Checks,
  keep: pruning.ViewCount,
  past: join.Past,
  clear: Bool,
}

// The system releases the lock however the process ends.
pub type Publisher { settings: Settings, store: io.Folder, lock: io.Lock }

pub fn Publisher.open(take settings: Settings) -> Publisher {
  if io.is_within(settings.store, settings.inbox) or io.is_within(settings.inbox, settings.store) {
    fail error.other("the inbox and the store can't be inside one another")
  }

  store = io.Folder.open_or_create(settings.store)
  lock = store.lock(0s) catch io.Error { reason: :busy, .. } {
    fail error.other("another publisher is using {store.name}")
  }

  prepare(store)
  Publisher { settings, store, lock }
}

fn prepare(store: io.Folder) {
  if has_foreign_runs(store) {
    fail error.other("{store.name} isn't a store, and has runs that would be pruned")
  }

  store.make_folders(runs.folder)
  store.make_folders(views.folder)
}

// Whether the folder has hours, but no sign that a publisher put them there. An archive of the
// model's output has the same names as a store's runs.
fn has_foreign_runs(store: io.Folder) -> Bool {
  if store.exists(views.folder) or not store.exists(runs.folder) { return false }
  found = runs.list(store)
  not found.is_empty()
    and views.current(store) is none
    and not found.any(hour => runs.has_manifest(store, hour))
    and record.load(store) is none
}

// Between passes, the store may have lost its folders, or another may have taken its place.
pub fn Publisher.refresh(edit self) {
  if io.stat(@settings.store) is some(found)
      and @store.stat() is some(held)
      and found.is_same_file(held) {
    prepare(@store)
  } else {
    self = Publisher.open(copy @settings)
  }
}

pub fn Publisher.pass(self) -> List<Notice> {
  claim before pruning.expire_views(_, keep) { keep == @settings.keep }

  // With --clear, it ends by clearing, whatever has failed. Without, it never clears.
  claim (clearing.clear_inbox called) == @settings.clear
  claim before clearing.clear_inbox(_, _, _) { Publisher.update called }

  var log = List<Notice>()
  @update(edit log) catch e { log.push_unique(:problem("{e}")) }
  if @settings.clear {
    clearing.clear_inbox(@settings.inbox, @store, edit log) catch e {
      log.push_unique(:problem("{e}"))
    }
  }

  log
}

fn Publisher.update(self, edit log: List<Notice>) {
  // The view that's written is the one that `advance` chose, so its claims hold of that.
  claim before views.add(_, _, view) { last View.advance returned next and view == next }

  // It's weighed against the store's latest view, and no time of that goes back to an older run.
  claim before Publisher.publish(_, shown, next, _) {
    last views.latest returned latest
      and identical(shown, latest)
      and every at, hour in latest.view.by_time {
        match next.by_time.get(at) {
          some(now) => now.run >= hour.run
          none => any _, newer in next.by_time { at <= newer.run - @settings.past }
        }
      }
  }

  // Nor does any time that was recorded, whichever links are left, and no number is used again.
  claim before Publisher.publish(_, _, next, _) {
    record.load called and every record.load returned recorded {
      if recorded is some(known) {
        every _, hour in known.view.by_time { next.is_up_to(hour.run, hour.valid) }
      }
    }
  }

  claim before views.add(_, number, _) {
    every record.load returned recorded {
      if recorded is some(known) { known.number < number }
    }
  }

  // Its cutoff is the latest view's, or its newest run's start less --past if that's later.
  claim before Publisher.publish(_, shown, next, _) {
    next.cutoff >= shown.view.cutoff
      and (every _, hour in next.by_time { next.cutoff >= hour.run - @settings.past })
      and (next.cutoff == shown.view.cutoff
        or any _, hour in next.by_time { next.cutoff == hour.run - @settings.past })
  }

  // Runs are taken up for that same window.
  claim before Intake.extend_runs(work, _, _) {
    last views.latest returned latest
      and work.window == Window { floor: latest.view.cutoff, past: @settings.past }
  }

  // The inbox is tried first, and the view takes up every hour that was stored from it.
  claim before Publisher.publish(_, _, next, _) {
    Publisher.take_deliveries called
      and every Copier.copy_in(_, hour, _) returned _ { next.is_up_to(hour.run, hour.valid) }
  }

  // It takes up every whole hour in the store that begins its run, or follows one that it shows.
  claim before Publisher.publish(_, _, next, _) {
    last runs.survey returned stored and every hour in stored.whole {
      if hour.valid == hour.run + 1
          or (next.by_time.get(hour.valid - 1) is some(before) and before.run == hour.run) {
        next.is_up_to(hour.run, hour.valid)
      }
    }
  }

  // No older run fills in for a stored hour that couldn't be read.
  claim before Publisher.publish(_, _, next, _) {
    last runs.survey returned stored
      and every hour, _ in stored.unreadable { next.is_up_to(hour.run, hour.valid) }
  }

  // No run is shown beyond a gap, unless one was already, or a past is rebuilt with no view to go
  // by.
  claim before Publisher.publish(_, shown, next, _) {
    last runs.survey returned stored
      and if shown.view.has_no_gap() {
        next.has_no_gap()
          or (@settings.past > 0 and shown.view.by_time.is_empty() and not stored.whole.is_empty())
      }
  }

  // Each hour that it adds was whole in the store, or has just been made so.
  claim before Publisher.publish(_, shown, next, _) {
    last runs.survey returned stored and every at, hour in next.by_time {
      shown.view.by_time.get(at) == hour
        or stored.whole.has(hour)
        or Copier.copy_in(hour: hour) returned _
    }
  }

  // Its hours aren't pruned, even if it couldn't be written.
  claim before pruning.prune_hours(_, still_needed) {
    last View.advance returned next and every _, hour in next.by_time { still_needed.has(hour) }
  }

  claim if succeeds { Publisher.publish called }

  latest = @latest_view(edit log)
  var plan = Plan(latest.view, @survey(edit log), @settings.past)
  prove every hour in plan.accepted {
    plan.shown.shows(hour) or plan.stored.whole.has(hour) or plan.ends.view.overtakes(hour)
  }

  prove every _, hour in plan.ends.view.by_time { plan.accepted.has(hour) }

  // Each step goes on even if the last one failed. What's stored can be published while the inbox
  // is out of reach, and a full disk needs pruning most.
  @take_deliveries(edit plan, edit log) catch e { log.push(:problem(e.unquoted())) }
  next = plan.next_view()
  prove every _, hour in next.by_time { plan.accepted.has(hour) }
  prove every _, hour in plan.ends.view.by_time { plan.accepted.has(hour) }
  prove every Copier.copy_in(_, hour, _) returned _ { plan.accepted.has(hour) }
  proof join.stays_overtaken(plan.ends.view, next)
  @publish(latest, next, edit log) catch e { log.push(:problem("{e}")) }
  @prune(plan, next)
}

fn Publisher.latest_view(self, edit log: List<Notice>) -> Latest {
  latest = views.latest(@store, @load_record(edit log))
  for link in latest.foreign { log.push(:problem("{views.foreign(@store, link)}")) }
  latest
}

// A record that can't be read may yet be whole, so it's given up only if no link seems to be lost.
fn Publisher.load_record(self, edit log: List<Notice>) -> Record? {
  record.load(@store) catch e {
    if not views.shows_no_loss(@store) { fail e }
    log.push(:problem("{e}"))
    none
  }
}

fn Publisher.survey(self, edit log: List<Notice>) -> runs.Survey {
  stored = runs.survey(@store)
  for hour, cause in stored.unreadable {
    log.push(:problem("{runs.path_of(hour)} can't be read: {cause.reason}"))
  }

  stored
}

fn Publisher.take_deliveries(self, edit plan: Plan, edit log: List<Notice>) {
  proved require every _, hour in plan.shown.by_time { plan.accepted.has(hour) }
  claim copying.has_grown(old plan.accepted, plan.accepted, plan.window())
  claim if succeeds {
    Intake.extend_runs returned _ and every _, hour in plan.shown.by_time {
      plan.stored.whole.has(hour)
        or plan.stored.unreadable.has(hour)
        or Copier.restore(hour: hour) called
    }
  }

  window = plan.window()
  copier = Copier {
    source: Inbox.open(@settings.inbox),
    store: @store,
    checks: @settings.checks,
    view: window.view_of(plan.accepted),
  }

  // This comes first, since a restore may replace a stored copy that has gone.
  reruns.forget_settled(@store, copier.source, edit log) catch e {
    log.push(:problem(e.unquoted()))
  }

  damaged = plan.damaged()
  prove every hour in damaged { plan.accepted.has(hour) }
  for hour in damaged { _ = copier.restore(hour, edit log) }
  prove every Copier.copy_in(_, hour, _) returned _ { plan.accepted.has(hour) }
  prove every hour in damaged { Copier.restore(hour: hour) called }
  Intake { copier, window, ends: plan.ends }.extend_runs(edit plan.accepted, edit log)

  // A run carries on from its furthest hour, so that didn't bring back any that are lost before it.
  for hour in window.view_of(plan.accepted).lost_hours() {
    if copier.restore(hour, edit log) { plan.accepted.push(hour) }
  }
}

fn Publisher.publish(self, latest: Latest, next: View, edit log: List<Notice>) {
  // A view that has changed, or lost links, is written, with a higher number than any in the store.
  claim if succeeds {
    (next.by_time == latest.view.by_time and latest.is_intact)
      or any views.add(_, _, view) returned _ { identical(view, next) }
  }

  claim before views.add(_, number, _) {
    last views.numbers returned numbers and every other in numbers { other < number }
  }

  claim before views.add(_, number, _) {
    last views.current returned current and (current else 0) < number
  }

  // The hours that it adds are on the disk first.
  claim before views.add(_, _, _) {
    any runs.sync(_, synced) returned _ {
      every at, hour in next.by_time { latest.view.by_time.get(at) == hour or synced.has(hour) }
    }
  }

  // Readers are sent to the view that was added, or else the latest, and never to another.
  claim before views.flip(_, number) { is_highest(number, latest) }
  claim if succeeds {
    (latest.number is none and views.add never called)
      or (any views.flip(_, number) returned _ { is_highest(number, latest) })
      or (last views.current returned current
        and current is some(number)
        and is_highest(number, latest)
        and runs.was_synced(""))
  }

  // It's recorded before they're sent there, and so is one that they have already.
  claim before views.flip(_, number) {
    any record.save(_, saved) returned _ { saved.number == number }
  }

  claim before record.save(_, saved) { is_highest(saved.number, latest) and saved.view == next }
  claim if succeeds {
    latest.number is none or latest.is_recorded or record.save returned _
  }

  is_unchanged = next.by_time == latest.view.by_time and latest.is_intact
  number = if is_unchanged { latest.number else return } else { @add_view(latest, next) }

  // This also finishes the work of a pass that crashed between adding its view and flipping to it.
  is_current = views.current(@store) == number
  if not (is_current and latest.is_recorded) { record.save(@store, Record { number, view: next }) }
  if is_current {
    @store.sync()  // The process that flipped it may have been killed before its sync.
    return
  }

  views.flip(@store, number)
  log.push(:news("published {notices.describe_view(number, next.in_order())}"))
}

spec fn is_highest(number: Int, latest: Latest) -> Bool {
  views.add(number: number) returned _ or (views.add never called and latest.number == number)
}

// Returns the new view's number.
fn Publisher.add_view(self, latest: Latest, next: View) -> Int {
  runs.sync(@store, next.in_order().filter(hour => not latest.view.shows(hour)))

  // The record or `current` may name a lost view, and readers mustn't see its number used again.
  highest = max(views.numbers(@store).last() else 0, views.current(@store) else 0)
  number = views.number_after(@store, max(highest, latest.number else 0))
  views.add(@store, number, next)
  number
}

fn Publisher.prune(self, plan: Plan, next: View) {
  pruning.expire_views(@store, @settings.keep)
  ends = plan.ends.to_keep(plan.stored, plan.accepted, next, @settings.inbox, @settings.clear)
  pruning.prune_hours(@store, next.in_order() + plan.undecided() + ends)
}
