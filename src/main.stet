// digest-watcher [--once] BASELINE FOLDER
import cli
import io
import reopen
import system
import ./images { ParserFault }
import ./listener { Listener }
import ./parser { Parser }
import ./reports { Verdict }
import ./sections { Manifest }
import ./watcher { FolderGone, Watcher }

// Watches a folder of images, and prints a line of JSON about each new or changed one.
data Options {
  once: Bool,  // check the files that are there now, and exit with 0 if all are ok, or else 3
  baseline: cli.File,  // the approved image
  folder: cli.File,  // where images are published
}

Options is cli.Cli { baseline as "BASELINE", folder as "FOLDER" }

// Every report comes from a listener, which only hears from two functions, whose claims say what
// they may tell it. It compares with the baseline that was read at the start.
claim never uses Stdout except [Listener.hear, print_all, cli.read, cli.report]
claim never uses Listener.hear except [Watcher.visit, Watcher.report_if_unfinished]

claim before Listener.hear(hearer, _, _) {
  last read_baseline returned baseline
    and hearer is :printer(used) | :collector(used, _)
    and identical(used, baseline)
}

type BadBaseline { reason: Text }

fn read_baseline(parser: Parser, path: Path) -> Manifest {
  claim if succeeds {
    last images.examine returned :sound(manifest) and identical(result, manifest)
  }

  reading = images.examine(parser, io.open(path)) catch failure {
    fail match failure {
      io.Error(e) => BadBaseline { reason: "{e}" }
      ParserFault(fault) => BadBaseline { reason: fault.message }
    }
  }

  match reading {
    :sound(manifest) => manifest
    :malformed(flaw) => fail BadBaseline { reason: "{flaw}" }
  }
}

fn report_error(exit_code: u8, message: Str) -> u8 {
  io.report(exit_code, "digest-watcher: {system.unquoted_line(message)}")
}

// Prints the lines of --once, and returns its exit code.
fn print_all(verdicts: Map<Text, Verdict>) -> u8 {
  claim if succeeds {
    result
      == if verdicts.size > 0 and every _, verdict in verdicts { verdict == :ok } { 0 } else { 3 }
  }

  names = verdicts.keys().sorted()
  for name in names { io.write_stdout(reports.line(name, verdicts[name])) }
  if not verdicts.is_empty() and verdicts.all((_, verdict) => verdict is :ok) { 0 } else { 3 }
}

fn check(options: Options, take baseline: Manifest, take parser: Parser) -> u8 {
  listener: Listener = if options.once { :collector(baseline, Map()) } else { :printer(baseline) }
  var watcher = Watcher { top: options.folder.path(), listener, parser }
  if options.once { watcher.await_whole_tree() }
  watcher.run()
  if watcher.listener is :collector(_, verdicts) { print_all(verdicts) } else { 0 }
}

fn main() -> u8 {
  options = cli.read<Options>("digest-watcher") catch e { return cli.report(e) }
  parser = reopen.after_crash(() => Parser.new())
  baseline = read_baseline(parser, options.baseline.path()) catch e {
    return report_error(2, "can't use the baseline: {e.reason}")
  }

  check(options, baseline, parser) catch failure {
    match failure {
      FolderGone(_) => report_error(1, "the published folder was removed or moved")
      io.Error(e) => report_error(1, "{e}")
    }
  }
}
