// Runs a pass whenever the inbox changes. It handles no signals, since a pass is safe to kill.
import file_watch { TreeWatch }
import tasks
import ./notices { Notice }
import ./publisher { Publisher }

// A pass also runs this often. That finds what inotify misses, as on NFS, and retries what failed.
const rescan_interval = 10s

// An hour's fields tend to arrive together, so this saves a pass for each of them.
const settling_time = 100ms

pub fn run(take publishing: Publisher, inbox: Path) {
  var watch: TreeWatch? = none, last_log = List<Notice>()
  while not tasks.is_canceled() {
    var log = List<Notice>()

    // The watch begins before the pass, so that no file can arrive unseen between the two.
    if watch is none {
      {
        watch = file_watch.watch_tree(inbox, [])
      } catch e {
        log.push(:problem("can't watch {e.unquoted()}, so looking every {rescan_interval}"))
      }
    }

    log.append(next_pass(edit publishing))
    for notice in log {
      if notice is :tally(_) or not last_log.has(notice) { notice.print() }
    }

    last_log = log
    tasks.limit_waits(rescan_interval, () => wait_for_delivery(edit watch))
    _ = tasks.sleep(settling_time)
  }
}

fn next_pass(edit publishing: Publisher) -> List<Notice> {
  publishing.refresh() catch e { return [:problem("{e}")] }
  publishing.pass()
}

// Drops the watch if it has ended or failed, so that the next round starts another.
fn wait_for_delivery(edit watch: TreeWatch?) {
  while edit watch is some(tree) {
    changes = (tree.next() catch _ { break }) else return
    if changes.any(change => change.kind is :watch_ended) { break }

    // A file that's only been written to isn't finished until it's closed.
    if changes.any(change => change.kind is not :written) { return }
  }

  watch = none
  _ = tasks.sleep(rescan_interval)
}
