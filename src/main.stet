// The command line.
import cli
import io
import ./clearing
import ./copying { Copier }
import ./hours { Time }
import ./inbox { Checks, FieldName }
import ./join
import ./notices { Notice }
import ./pruning
import ./publisher { Publisher, Settings }
import ./rain
import ./removing { Remover }
import ./reruns
import ./runs
import ./status
import ./sums { Period }
import ./views
import ./watching
import ./record

// Pruning, which checks the views first, is the only caller that may remove an hour or a view.
claim never uses runs.remove except [pruning.prune_hours]
claim never uses views.remove_unless_held except [pruning.expire_views]

// The claims on a pass cover every view that's written or recorded, and every flip.
claim never uses views.add except [Publisher.publish]
claim never uses record.save except [Publisher.publish]
claim never uses views.flip except [Publisher.publish]
claim never uses Publisher.publish except [Publisher.update]

// The claims on copying an hour in cover all the rain that's derived, and every hour that's stored.
claim never uses rain.hourly except [Copier.copy_in]
claim never uses runs.add except [Copier.copy_in]

// The claims on clearing cover every change to the inbox.
claim never uses Remover.open except [clearing.clear_inbox]
claim never uses Remover.remove_if_same except [clearing.clear_inbox]
claim never uses clearing.clear_inbox except [Publisher.pass]

// No file of over 1 GiB is ever taken into memory.
claim before io.Folder.read(_, _, max_bytes) { max_bytes == 1 << 30 }

// Only these change the store or the inbox, or in the case of the last two, lock a view or write a
// sum elsewhere.
claim never uses files except [
  files.read,
  io.Folder.sync,
  Publisher.open,
  publisher.prepare,
  record.save,
  reruns.save_note,
  reruns.forget_settled,
  runs.add,
  runs.remove,
  runs.remove_empty_runs,
  views.add,
  views.flip,
  views.remove_unless_held,
  views.empty_trash,
  Remover.open,
  Remover.remove_if_same,
  views.hold,
  sums.write,
]

// Moves readers onto a new forecast run as its hours complete.
type Command =
  | publish(Options)       // publish the hours that are ready, and exit
  | watch(Options)         // keep publishing as files arrive
  | status(StatusOptions)  // say which runs the current view uses, and whether it's damaged
  | rain(RainOptions)      // add up the current view's rain over a period

data Options {
  inbox: cli.File,                       // where the model delivers RUN/LEAD/FIELD.npy
  store: cli.File,                       // the publisher's own folder, where readers find current/
  fields: Fields,                        // a field that every hour needs
  keep: pruning.ViewCount = 5,           // how many of the latest views to retain
  past: join.Past = 0,                   // how many hours to keep from before the newest run
  rain_tolerance: rain.Tolerance = 0.1,  // how far rounding may make a rain total fall
  clear: Bool,                           // remove published hours' files from the inbox
}

data StatusOptions {
  store: cli.File,  // the publisher's own folder
}

data RainOptions {
  store: cli.File,   // the publisher's own folder
  from: TimeOption,  // when the period starts, as YYYYMMDDHH
  to: TimeOption,    // when it ends
  out: cli.File,     // the .npy file to write
} where from.at < to.at, "--to must be after --from"

data TimeOption { at: Time }

TimeOption is Shown {
  fn text(self) -> Text { hours.time_name(@at) }
}

TimeOption is FromText {
  misfit = "must be a time, as YYYYMMDDHH"
  fn read(text: Str) -> TimeOption? { TimeOption { at: try hours.parse_time(text) } }
}

type Fields = List<FieldName> where it.size > 0, "is needed at least once"

Command is cli.Cli

Options is cli.Cli {
  inbox as "--inbox FOLDER"
  store as "--store FOLDER"
  fields as "-f --field NAME"
  past as "--past HOURS"
  rain_tolerance as "--rain-tolerance AMOUNT"
}

StatusOptions is cli.Cli { store as "--store FOLDER" }

RainOptions is cli.Cli {
  store as "--store FOLDER"
  from as "--from TIME"
  to as "--to TIME"
  out as "--out FILE"
}

fn Options.settings(self) -> Settings {
  checks = Checks { fields: @fields, rain_tolerance: @rain_tolerance }
  Settings {
    inbox: @inbox.path(),
    store: @store.path(),
    checks,
    keep: @keep,
    past: @past,
    clear: @clear,
  }
}

fn run(command: Command) -> List<Notice> {
  match command {
    :publish(options) => Publisher.open(options.settings()).pass()
    :watch(options) => {
      watching.run(Publisher.open(options.settings()), options.inbox.path())
      []
    }
    :status(options) => status.of_store(options.store.path())
    :rain(options) => {
      period = Period { from: options.from.at, to: options.to.at }
      [sums.write(options.store.path(), period, options.out.path())]
    }
  }
}

fn main() -> u8 {
  command = cli.read<Command>("forecast") catch e { return cli.report(e) }
  notices.report(run(command) catch e { [:problem("{e}")] })
}
