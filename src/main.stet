// digest-watcher [--once] BASELINE FOLDER
import cli
import io
import reopen
import system
import ./approvals { Approvals }
import ./images { ParserFault }
import ./listener { Listener }
import ./parser { Parser }
import ./reports { Baselines, Report }
import ./sections { Manifest }
import ./watcher { FolderGone, Watcher }

// Watches a folder of images, and prints a line of JSON about each new or changed one.
data Options {
  once: Bool,  // check the files that are there now, and exit with 0 if all are ok, or else 3
  baseline: cli.File,  // the approved image, or a folder of them
  folder: cli.File,  // where images are published
}

Options is cli.Cli { baseline as "BASELINE", folder as "FOLDER" }

// Every report comes from a listener, which only hears from two functions, whose claims say what
// they may tell it. It compares with the baseline that was read at the start.
claim never uses Stdout except [Listener.hear, print_all, cli.read, cli.report]
claim never uses Listener.hear except [Watcher.visit, Watcher.report_if_unfinished]

claim before Listener.hear(hearer, _, _, _) {
  if hearer is :printer(:single(used)) | :collector(:single(used), _) {
    last read_baseline returned baseline and identical(used, baseline)
  }
}

type BadBaseline { reason: Text }

fn read_baseline(parser: Parser, path: Path) -> Manifest {
  claim if succeeds {
    last images.examine returned :sound(manifest) and identical(result, manifest)
  }

  reading = images.examine(parser, io.open(path)) catch failure {
    fail match failure {
      io.Error(e) => BadBaseline { reason: "{e}" }
      ParserFault(fault) => BadBaseline { reason: fault.message }
    }
  }

  match reading {
    :sound(manifest) => manifest
    :malformed(flaw) => fail BadBaseline { reason: "{flaw}" }
  }
}

fn read_approved_folder(parser: Parser, top: Path, published: Path) -> Approvals {
  _ = io.Folder.open_to_read(top) catch e { fail BadBaseline { reason: "{e}" } }

  // Otherwise publishing an image could approve it.
  if io.is_within(top, published) or io.is_within(published, top) {
    fail BadBaseline { reason: "the two folders are the same, or one is inside the other" }
  }

  listener = Listener.approver(Approvals.new())
  var watcher = Watcher { top, listener, parser, awaited: Set.of([""]) }
  watcher.run()
  :approver(approvals) = watcher.listener else panic("a listener keeps its kind")
  approvals
}

// Prints the lines of --once, and returns its exit code.
fn print_all(reports: Map<Text, Report>) -> u8 {
  claim if succeeds {
    result
      == if reports.size > 0 and (every _, report in reports { report.verdict == :ok }) {
        0
      } else {
        3
      }
  }

  names = reports.keys().sorted()
  for name in names { io.write_stdout(reports[name].line()) }
  if not reports.is_empty() and reports.all((_, report) => report.verdict is :ok) { 0 } else { 3 }
}

fn check(options: Options, parser: Parser) -> u8 {
  (approved, top) = (options.baseline.path(), options.folder.path())
  baselines: Baselines = if (io.stat(approved) catch _ { none })?.kind == :folder {
    :folder(read_approved_folder(parser, approved, top))
  } else {
    :single(read_baseline(parser, approved))
  }

  listener: Listener = if options.once { :collector(baselines, Map()) } else { :printer(baselines) }
  var watcher = Watcher { top, listener, parser }
  if options.once { watcher.await_whole_tree() }
  watcher.run()
  if watcher.listener is :collector(_, reports) { print_all(reports) } else { 0 }
}

fn report_error(exit_code: u8, message: Str) -> u8 {
  io.report(exit_code, "digest-watcher: {system.unquoted_line(message)}")
}

fn main() -> u8 {
  options = cli.read<Options>("digest-watcher") catch e { return cli.report(e) }
  parser = reopen.after_crash(() => Parser.new())
  check(options, parser) catch failure {
    match failure {
      BadBaseline(e) => report_error(2, "can't use the baseline: {e.reason}")
      FolderGone(e) => {
        folder = if e.is_approved { "approved" } else { "published" }
        report_error(1, "the {folder} folder was removed or moved")
      }
      io.Error(e) => report_error(1, "{e}")
    }
  }
}
