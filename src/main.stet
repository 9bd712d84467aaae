// digest-watcher [--once] [--rename OLD=NEW]... BASELINE FOLDER
import cli
import io
import reopen
import semaphore { Semaphore }
import system
import tasks
import ./approvals { Approvals }
import ./approver
import ./collector
import ./images { ParserFault, ParserTurns }
import ./ledger { Book, Ledger }
import ./parser { Parser }
import ./printer
import ./renames { BadRename, Renames }
import ./reports { Report }
import ./sections { Manifest }
import ./top { FolderGone, Top }
import ./watcher { News }

// Watches a folder of images, and prints a line of JSON about each new or changed one.
data Options {
  once: Bool,                  // check what's there now, and exit with 0 if it's all ok, or else 3
  renames: List<cli.AnyText>,  // count a section named OLD as named NEW, in images and baselines
  baseline: cli.File,          // the approved image, or a folder of them
  folder: cli.File,            // where images are published
}

Options is cli.Cli {
  renames as "--rename OLD=NEW", baseline as "BASELINE", folder as "FOLDER"
}

// Every report comes from one of three functions, whose claims say what they may print.
claim never uses Stdout except [
  printer.Printer.hear,
  approver.Approver.apply,
  print_all,
  cli.read,
  cli.report,
]

// All of a watcher's news goes to one of these, whose claims say what they make of it.
claim never uses News.open except [
  printer.Printer.hear,
  collector.Collector.hear,
  approver.Approver.hear,
]

// Only one function can have an approved folder count as empty, and its claim says when.
claim never uses Approvals.settle except [approver.Approver.look_into]

// A single baseline is the one that was read at the start.
claim before Book.for_file(used) {
  last read_baseline returned baseline and identical(used, baseline)
}

// Every file is read with the same renames, whether it's published or approved.
claim before images.examine(_, _, used) {
  last Renames.parse returned renames and identical(used, renames)
}

type BadBaseline { reason: Text }

fn read_baseline(parser: Parser, renames: Renames, path: Path) -> Manifest {
  claim if succeeds {
    last images.examine returned :sound(manifest) and identical(result, manifest)
  }

  reading = images.examine(parser, io.open(path), renames) catch failure {
    fail match failure {
      io.Error(e) => BadBaseline { reason: "{e}" }
      ParserFault(fault) => BadBaseline { reason: fault.message }
    }
  }

  match reading {
    :sound(manifest) => manifest
    :malformed(flaw) => fail BadBaseline { reason: "{flaw}" }
  }
}

fn check_approved_folder(approved: Path, published: Path) {
  _ = io.Folder.open_to_read(approved) catch e { fail BadBaseline { reason: "{e}" } }

  // Otherwise publishing an image could approve it.
  if io.is_within(approved, published) or io.is_within(published, approved) {
    fail BadBaseline { reason: "the two folders are the same, or one is inside the other" }
  }
}

// Only returns once it's canceled.
fn follow_approved(parser: Parser, renames: Renames, top: Path, published: Path) {
  approver.follow(top, published, parser, renames) catch failure {
    if not tasks.is_canceled() { fail failure }
  }
}

// Prints the lines of --once, and returns its exit code.
fn print_all(reports: Map<Text, Report>) -> u8 {
  claim if succeeds {
    io.printed() == reports.keys().sorted().flat_map(name => reports[name].line().bytes)
  }

  spec all_are_ok = every _, report in reports { report.verdict == :ok }
  claim if succeeds {
    result == if reports.size > 0 and all_are_ok { 0 } else { 3 }
  }

  names = reports.keys().sorted()
  for name in names { io.write_stdout(reports[name].line()) }
  if not reports.is_empty() and reports.all((_, report) => report.verdict is :ok) { 0 } else { 3 }
}

// Only returns with --once, and gives its reports.
fn follow_published(parser: Parser, renames: Renames, top: Path, once: Bool) -> Map<Text, Report> {
  if once { collector.collect(top, parser, renames) } else { printer.follow(top, parser, renames) }
}

fn follow(options: Options, parser: Parser, has_approved_folder: Bool) -> Map<Text, Report> {
  claim if succeeds { options.once }

  renames = Renames.parse(options.renames.map(value => value.text()))
  (baseline, published) = (options.baseline.path(), options.folder.path())
  if not has_approved_folder {
    book = Book.for_file(read_baseline(parser, renames, baseline))
    return with Ledger = book { follow_published(parser, renames, published, options.once) }
  }

  check_approved_folder(baseline, published)
  with Ledger = Book.for_folder() {
    (reports, _) = tasks.all(
      () => {
        gathered = follow_published(parser, renames, published, options.once)
        tasks.cancel_siblings()
        gathered
      },
      () => follow_approved(parser, renames, baseline, published),
    )

    reports
  }
}

// Returns the top folders, the approved one first.
fn hold_tops(options: Options, has_approved_folder: Bool) -> List<Top> {
  claim any top in result { top.path == options.folder.path() }
  claim if has_approved_folder {
    any top in result { top.path == options.baseline.path() }
  }

  var tops = List<Top>()
  if has_approved_folder { tops.push(Top.hold(options.baseline.path(), :approved)) }
  tops.push(Top.hold(options.folder.path(), :published))
  tops
}

spec fn was_found_in_place(path: Path) -> Bool {
  any Top.fail_unless_in_place(top) returned _ { top.path == path }
}

fn check(options: Options, parser: Parser) -> u8 {
  // The lines are only printed if, once the checks are done, each top folder is still in place.
  claim before print_all(_) {
    follow returned _ and was_found_in_place(options.folder.path())
  }

  claim before print_all(_) {
    follow(has_approved_folder: false) returned _ or was_found_in_place(options.baseline.path())
  }

  claim before Top.fail_unless_in_place(_) { follow returned _ }
  claim before follow(_, _, _) {
    Top.hold(path: options.folder.path()) called or not options.once
  }

  has_approved_folder = (io.stat(options.baseline.path()) catch _ { none })?.kind == :folder
  tops = if options.once { hold_tops(options, has_approved_folder) } else { [] }
  reports = follow(options, parser, has_approved_folder)
  for top in tops { top.fail_unless_in_place() }
  print_all(reports)
}

fn report_error(exit_code: u8, message: Str) -> u8 {
  io.report(exit_code, "digest-watcher: {system.unquoted_line(message)}")
}

pub fn main() -> u8 {
  options = cli.read<Options>("digest-watcher") catch e {
    // If its value was forgotten, --rename has taken BASELINE for it.
    if e.reason is :too_few and Env.args().any(arg => arg == "--rename") {
      return report_error(2, "expected OLD=NEW after each --rename, and then BASELINE and FOLDER")
    }

    return cli.report(e)
  }

  parser = reopen.after_crash(() => Parser.new())
  with ParserTurns = Semaphore.new(1) { check(options, parser) } catch failure {
    match failure {
      BadRename(e) => report_error(2, "can't use --rename: {e}")
      BadBaseline(e) => report_error(2, "can't use the baseline: {e.reason}")
      FolderGone(e) => report_error(1, "the {e.role.name} folder was removed or moved")
      io.Error(e) => report_error(1, "{e}")
    }
  }
}
