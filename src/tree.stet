// Looks at a tree without reading its files, to find the changes that raise no event.
import file_details
import io
import system { FileTime }

// Linux takes paths of up to 4,095 bytes, and a watch silently leaves out a folder with a longer
// one. This leaves room for what the watch adds to a path.
const longest_folder_path = 4_000

// Differs once a file has been written or replaced. `changed` is there because a writer can put
// `modified` back.
pub data Stamp {
  is_folder: Bool,
  device: Int,
  inode: Int,
  links: Int,
  size: Int,
  modified: FileTime,
  changed: FileTime,
}

// A new or removed hard link also moves `changed`, as when an image is approved by linking to it.
pub fn Stamp.is_unwritten_since(self, earlier: Stamp) -> Bool {
  self == earlier
    or (@links != earlier.links and self == Stamp { ..earlier, links: @links, changed: @changed })
}

// It's none if the path has gone, or can't be looked at.
pub fn stamp_of(top: io.Folder, name: Str) -> Stamp? {
  file = try (file_details.metadata_in(top, name) catch _ { none })
  Stamp {
    is_folder: file.kind is :folder,
    device: file.device,
    inode: file.inode,
    links: file.links,
    size: file.size,
    modified: file.modified,
    changed: file.changed,
  }
}

// Returns each path below `top` with its stamp, except for the folders that were listed. It lists
// those that `enter` accepts, and one that can't be listed has no stamp. "" is the top itself. The
// `known` paths are returned in any case, with no stamp if they've gone.
pub fn survey(top: Path, known: [Text], enter: fn(Str) -> Bool) -> Map<Text, Stamp?> {
  opened = io.Folder.open_to_read(top) catch _ { return Map.of_pairs([("", none)]) }
  var found = Map<Text, Stamp?>(), names: List<Text> = [""]
  while names.pop() is some(name) {
    stamp = stamp_of(opened, name)
    if stamp?.is_folder == true and enter(name) {
      children = opened.list_names(name) catch _ {
        found[name] = none
        continue
      }

      for child in children { names.push(join(name, child)) }
    } else {
      found[name] = stamp
    }
  }

  for name in known {
    if not found.has(name) { found[name] = stamp_of(opened, name) }
  }

  found
}

// What's directly in a folder, by whole paths. `files` has all that wasn't seen to be a folder.
pub data Listing { files: List<Text> = [], folders: List<Text> = [], held_still: Bool = true }

// Leaves out the paths that `is_known` accepts. If there's no such folder, it lists nothing.
pub fn list(top: io.Folder, folder: Str, is_known: fn(Str) -> Bool) -> Listing {
  before = top.stat(folder) catch io.Error { reason: :not_folder | :link, .. } { none }
  var listing = Listing {}
  if before?.kind != :folder { return listing }

  for name in top.list_names(folder) {
    path = join(folder, name)
    if is_known(path) { continue }
    if top.stat(path)?.kind == :folder {
      listing.folders.push(path)
    } else {
      listing.files.push(path)
    }
  }

  // A file that's renamed during a listing may be left out under both names.
  listing.held_still = top.stat(folder) == before
  listing
}

pub fn is_too_deep(top: Path, folder: Str) -> Bool {
  top.display().size + folder.size > longest_folder_path
}

pub fn join(folder: Str, name: Str) -> Text {
  if folder == "" { name } else { "{folder}/{name}" }
}

// Whether `path` is in the folder, at any depth.
pub fn is_below(path: Str, folder: Str) -> Bool {
  folder == "" or (path.starts_with(folder) and path.get(folder.size) == '/')
}

pub fn parent(path: Str) -> Str {
  claim is_below(path, result)
  claim every folder: Text {
    if is_below(path, folder) { folder.size <= result.size }
  }

  path[..path.find_last('/') else 0]
}

// Returns the top first.
pub fn folders_above(path: Str) -> List<Str> {
  claim every folder in result { is_below(path, folder) }
  claim every folder: Text {
    if is_below(path, folder) { result.has(folder) }
  }

  claim every j in 0..result.size {
    every i in 0..j { result[i].size < result[j].size }
  }

  var folders: List<Str> = [""]
  for at in 1..path.size {
    if path[at] == '/' { folders.push(path[..at]) }
  }

  folders
}
