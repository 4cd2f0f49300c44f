// Copies one hour from the inbox into the store, whether it's new or has lost some of its files.
import io
import ./grids { Grid }
import ./hours { Hour }
import ./inbox { CheckedHour, Checks, Holdup, Inbox, rain_field, total_field }
import ./join { View, Window }
import ./notices { Notice }
import ./rain
import ./reruns
import ./runs
import ./totals { History, Trust }

pub data Copier {
  source: Inbox,
  store: read io.Folder,
  checks: Checks,
  view: View,  // what readers would get before any delivery
}

// Whether the accepted hours have gained just those that were copied in, and no gap.
pub spec fn has_grown(was: [Hour], now: [Hour], window: Window) -> Bool {
  (every hour in was { now.has(hour) })
    and (every Copier.copy_in(_, hour, _) returned _ { now.has(hour) })
    and (every hour in now { was.has(hour) or Copier.copy_in(hour: hour) returned _ })
    and (join.is_unbroken(now, window) or not join.is_unbroken(was, window))
}

// Replaces the files that a published hour has lost, from the same run. Returns whether it's whole.
pub fn Copier.restore(self, hour: Hour, edit log: List<Notice>) -> Bool {
  path = runs.path_of(hour)
  if obstacle_to(() => @copy_in(hour, was_published: true)) is some(obstacle) {
    log.push(:problem("{path} is damaged, and can't be restored: {obstacle.message()}"))
    return false
  }

  log.push(:news("restored {path}"))
  true
}

// Does the work, and says what stopped it, if anything did.
pub fn obstacle_to(work: fn() fails Holdup | io.Error) -> Notice? {
  work() catch failure {
    return match failure {
      Holdup(:awaited(file)) => :news("waiting for {file}")
      Holdup(:refused(file, reason)) => :problem("{file} {reason}")
      io.Error(cause) => :problem(cause.unquoted())
    }
  }

  none
}

// Whether a new hour could follow this one, going by its total.
pub fn Copier.can_follow(self, hour: Hour) -> Bool {
  obstacle = obstacle_to(() => {
    _ = @trust_for(:never_stored).choose_total(hour)
    reruns.check_total(@store, @source, hour)
  })

  obstacle is none
}

spec fn was_read(hour: Hour, field: Str, grid: Grid) -> Bool {
  inbox.was_delivered(hour, field, grid) or runs.was_found(hour, field, grid)
}

spec fn were_read(total: rain.Total, before: rain.Total?) -> Bool {
  was_read(total.hour, total_field, total.grid)
    and if before is some(earlier) { was_read(earlier.hour, total_field, earlier.grid) }
}

spec fn was_derived(hour: Hour, grid: Grid) -> Bool {
  any rain.hourly(total, _, _) returned amounts { total.hour == hour and identical(amounts, grid) }
}

// Makes the hour whole. The model may have changed it since it was stored, so what survives of that
// copy stays. Any other files in the hour's folder are what a crash left, and are replaced.
pub fn Copier.copy_in(self, hour: Hour, was_published: Bool) {
  // A total's label is the hour whose file it was read from. `hourly` requires the labels to be one
  // run's, and an hour apart.
  claim before rain.hourly(total, before, _) { were_read(total, before) }

  // Rain is stored only if the store and the inbox weren't found to differ on the total before it.
  claim before runs.add(_, _) {
    if rain.hourly called and hour.previous() is some(previous) {
      reruns.was_total_compared(previous)
    }
  }

  // Every field that's stored was read from this hour's folders, or is the rain derived for it.
  claim before runs.add(_, checked) {
    checked.hour == hour and every field, grid in checked.fields {
      was_read(hour, field, grid) or (field == rain_field and was_derived(hour, grid))
    }
  }

  // It has its total, its rain, and every field that it had before, or else every listed one.
  claim before runs.add(_, checked) {
    checked.fields.has(rain_field)
      and checked.fields.get(total_field) is some(total)
      and any runs.recorded_fields(_, asked) returned recorded {
        asked == hour and every field in (recorded else @checks.fields) {
          checked.fields.get(field) is some(grid) and grid.shape == total.shape
        }
      }
  }

  // They're all of one delivery: none but the rain differs from a file that's in the inbox.
  claim before runs.add(_, checked) {
    every field, grid in checked.fields {
      field == rain_field
        or inbox.was_delivered(hour, field, grid)
        or reruns.was_unchanged(hour, field, grid)
    }
  }

  // A field that was found to survive keeps its values.
  claim before runs.add(_, checked) {
    every runs.surviving_fields(_, source) returned surviving {
      source != hour or every field, grid in surviving {
        if checked.fields.get(field) is some(kept) { identical(kept, grid) or grid == kept }
      }
    }
  }

  claim if succeeds {
    runs.is_whole(hour: hour) returned true or runs.add returned _
  }

  if runs.is_whole(@store, hour) { return }
  had_fields = runs.recorded_fields(@store, hour)
  was_stored = was_published or had_fields is not none
  checks = Checks { ..@checks, fields: had_fields else @checks.fields }
  surviving = if was_stored { runs.surviving_fields(@store, hour) } else { Map() }
  history = totals.history_of(was_stored, has_rain: surviving.has(rain_field))
  checked = @read_hour(hour, checks, surviving, history) catch holdup {
    // A rerun may be the cause, so it's reported first.
    reruns.check_hour(@store, @source, hour, surviving)
    fail holdup
  }

  // This comes after the reads, so that it sees a rerun that began during them.
  reruns.check_hour(@store, @source, hour, surviving)

  prove if rain.hourly called and hour.previous() is some(previous) {
    reruns.was_total_compared(previous)
  }

  runs.add(@store, checked)
}

// An hour that has lost its manifest may have other fields, which its new one leaves out.
fn only_listed(surviving: Map<Text, Grid>, checks: Checks) -> Map<Text, Grid> {
  claim every field, grid in result { surviving.get(field) is some(kept) and identical(kept, grid) }
  claim every field, _ in surviving { result.has(field) == checks.needs(field) }

  surviving.filter((field, _) => checks.needs(field))
}

fn Copier.read_hour(
  self,
  hour: Hour,
  checks: Checks,
  surviving: Map<Text, Grid>,
  history: History,
) -> CheckedHour {
  proved require inbox.are_finite(surviving)

  claim before rain.hourly(total, before, _) { were_read(total, before) }
  claim if rain.hourly called { inbox.needs_rain(surviving) }
  claim if succeeds {
    result.hour == hour and every field, grid in surviving {
      if result.fields.get(field) is some(kept) { identical(kept, grid) or grid == kept }
    }
  }

  claim if succeeds {
    every field, grid in result.fields {
      (surviving.get(field) is some(kept) and identical(kept, grid))
        or (checks.needs(field) and inbox.was_delivered(hour, field, grid))
        or (field == rain_field and was_derived(hour, grid))
    }
  }

  claim if succeeds {
    result.fields.has(rain_field)
      and result.fields.get(total_field) is some(total)
      and every field in checks.fields {
        result.fields.get(field) is some(grid) and grid.shape == total.shape
      }
  }

  listed = only_listed(surviving, checks)
  if not inbox.needs_rain(surviving) { return @source.complete_hour(hour, listed, checks) }

  trust = @trust_for(history)
  checked = @source.check_hour(hour, trust.total_before(hour), checks, listed)
  if not surviving.has(total_field) { trust.check_next_hour(checked.total()) }
  checked
}

fn Copier.trust_for(self, history: History) -> Trust {
  Trust { source: @source, store: @store, view: @view, tolerance: @checks.rain_tolerance, history }
}
