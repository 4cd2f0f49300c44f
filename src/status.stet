// Reports on the current view. It takes no lock, so it can run beside a publisher.
import io
import ./hours { Hour, time_name }
import ./join
import ./notices { Notice }
import ./record { Record }
import ./runs
import ./views

pub fn of_store(path: Path) -> List<Notice> {
  store = io.Folder.open_to_read(path)
  loop {
    number = views.current(store) else return [:problem("nothing has been published yet")]
    findings: List<Notice> = inspect(store, number) catch e { [:problem("{e}")] }

    // If the view has been replaced meanwhile, its pruning may have looked like damage.
    if views.current(store) == number { return findings }
  }
}

fn inspect(store: io.Folder, number: Int) -> List<Notice> {
  var findings = List<Notice>()
  recorded = record.load(store) catch e {
    findings.push(:problem("{e}"))
    none
  }

  (links, lost) = check_view(store, number, recorded)
  linked = links.hours
  findings.push(:news(notices.describe_view(number, linked)))
  for link in links.foreign { findings.push(:problem("{views.foreign(store, link)}")) }
  if linked.is_empty() { findings.push(:problem("view {number} has no hours")) }
  for hour in lost {
    findings.push(:problem("view {number} has lost its hour for {time_name(hour.valid)}"))
  }

  for hour in linked {
    if not runs.is_whole(store, hour) { findings.push(:problem("{runs.path_of(hour)} is damaged")) }
  }

  findings
}

// Returns a view's links, and the hours that it has lost.
pub fn check_view(store: io.Folder, number: Int, recorded: Record?) -> (views.Links, List<Hour>) {
  is_there = store.exists(views.path_of(number))
  links = if is_there { views.check_links(store, number, recorded) } else { views.Links {} }
  unlinked = if recorded is some(known) and known.number == number {
    known.view.in_order().filter(hour => not links.hours.has(hour))
  } else {
    []
  }

  // Without a record, or in a view that was recorded with a gap, only later hours show what's lost.
  lost = unlinked + join.join(links.hours + unlinked).lost_hours()
  (links, lost)
}
