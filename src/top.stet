// Tells whether a top folder has gone. It has if its path leads elsewhere, or if it was removed.
//
// The watcher and --once ask the same two questions, but have to differ in two ways:
// - --once holds the folder open, so that no new one can be given its identity. The watcher can't,
//   since Linux wouldn't then report its removal.
// - If the disk fails, the watcher goes on and asks again later. --once has no later, so it stops.
import io

pub type Role = approved | published

pub data FolderGone { role: Role }

// What the path led to at first.
type Original = seen(io.Stat) | held(io.Folder) | nothing

pub type Top { pub readonly path: Path, pub readonly role: Role, original: Original }

// For the watcher.
pub fn Top.note(path: Path, role: Role) -> Top {
  Top { path, role, original: if io.stat(path) is some(stat) { :seen(stat) } else { :nothing } }
}

// For --once. If the folder can't be opened, following it will say why.
pub fn Top.hold(path: Path, role: Role) -> Top {
  claim result.path == path

  Top { path, role, original: Original.held(io.Folder.open_to_read(path)) catch _ { :nothing } }
}

// The watcher asks this before each round.
pub fn Top.fail_if_moved(self) {
  claim fails == (Top.has_moved returned true)

  if @has_moved() catch _ { false } { fail FolderGone { role: @role } }
}

// This takes a listing, so the watcher only asks it before each sweep.
pub fn Top.fail_if_removed(self) {
  if @is_removed() catch _ { false } { fail FolderGone { role: @role } }
}

// --once asks this when its checks are done.
pub fn Top.fail_unless_in_place(self) {
  claim if succeeds {
    Top.has_moved returned false and Top.is_removed returned false
  }

  if @has_moved() or @is_removed() { fail FolderGone { role: @role } }
}

fn Top.has_moved(self) -> Bool {
  first = match @original {
    :seen(stat) => stat
    :held(folder) => folder.stat() else return true
    :nothing => return true
  }

  not (io.stat(@path) is some(current) and current.is_same_file(first))
}

// A path such as "." goes on leading to a folder that has been removed. Only a listing tells that
// on every kind of disk.
fn Top.is_removed(self) -> Bool {
  if @original is :held(folder) {
    is_missing(folder)
  } else {
    is_missing(io.Folder.open_to_read(@path))
  }
}

fn is_missing(folder: io.Folder) -> Bool {
  _ = folder.list_names() catch io.Error { reason: :missing, .. } { return true }
  false
}
