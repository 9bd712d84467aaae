// Checks the files in the published folder, and prints a report on each.
import io
import ./images { ParserFault }
import ./parser { Parser }
import ./reports { Problem, Verdict }
import ./sections { Manifest }

pub data Watcher { top: Path, baseline: Manifest, parser: Parser }

// What was found at a path.
type Finding = nothing | folder(names: List<Text>) | file(Verdict)

pub fn Watcher.run(self) {
  var pending: List<Text> = [""]
  while pending.pop() is some(name) {
    folder = io.Folder.open_to_read(@top)
    match @inspect(folder, name) {
      :nothing => {}
      :folder(names) => for child in reverse names { pending.push(join(name, child)) }
      :file(verdict) => io.write_stdout(reports.line(name, verdict))
    }
  }
}

// `name` is a path below the top folder, or "" for the top itself.
fn Watcher.inspect(self, top: io.Folder, name: Str) -> Finding {
  {
    stat = top.stat(name) else return :nothing
    match stat.kind {
      :folder => Finding.folder(top.list_names(name))
      :file => Finding.file(reports.judge(@baseline, images.examine(@parser, top.open(name))))
      else => Finding.file(unchecked("it isn't a regular file"))
    }
  } catch failure {
    match failure {
      // It, or a folder above it, has been removed or replaced.
      io.Error { reason: :missing | :not_folder | :link, .. } => Finding.nothing
      io.Error(e) => Finding.file(unchecked("it can't be read: {e.reason}"))
      ParserFault(fault) => Finding.file(unchecked(fault.message))
    }
  }
}

fn unchecked(reason: Str) -> Verdict { :unchecked(Problem { reason }) }

fn join(folder: Str, name: Str) -> Text {
  if folder == "" { name } else { "{folder}/{name}" }
}
