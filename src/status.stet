// Reports on the current view. It takes no lock, so it can run beside a publisher.
import io
import ./hours { time_name }
import ./notices { Notice }
import ./record
import ./runs
import ./views

pub fn of_store(path: Path) -> List<Notice> {
  store = io.Folder.open_to_read(path)
  loop {
    number = views.current(store) else return [:problem("nothing has been published yet")]
    findings: List<Notice> = inspect(store, number) catch e { [:problem("{e}")] }

    // If the view has been replaced meanwhile, its pruning may have looked like damage.
    if views.current(store) == number { return findings }
  }
}

fn inspect(store: io.Folder, number: Int) -> List<Notice> {
  var findings = List<Notice>()
  recorded = record.load(store) catch e {
    findings.push(:problem("{e}"))
    none
  }

  links = views.check_links_if_any(store, number, recorded)
  linked = links.hours
  findings.push(:news(notices.describe_view(number, linked)))
  for link in links.foreign { findings.push(:problem("{views.foreign(store, link)}")) }
  if linked.is_empty() { findings.push(:problem("view {number} has no hours")) }
  for hour in links.lost() {
    findings.push(:problem("view {number} has lost its hour for {time_name(hour.valid)}"))
  }

  for hour in linked {
    if not runs.is_whole(store, hour) { findings.push(:problem("{runs.path_of(hour)} is damaged")) }
  }

  findings
}
