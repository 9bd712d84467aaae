// A write to a file raises an event for only one of its names, though it changes them all.
import file_details
import io

// Returns the other paths below `top` that are hard links to one of these files. It only walks the
// tree if one of them has several names, and then only the folders that `enter` accepts.
pub fn other_names(top: io.Folder, names: Set<Text>, enter: fn(Str) -> Bool) -> List<Text> {
  var files = Set<(Int, Int)>()
  for name in names {
    file = file_details.metadata_in(top, name) else continue
    if file.kind is :file and file.links > 1 { files.add((file.device, file.inode)) }
  }

  if files.is_empty() { return [] }

  // A folder that's closed to us is reported as that, and is listed anew once it opens.
  entries = top.walk(
    enter: folder => enter(folder),
    on_failure: (_, e) => if e.reason is not :denied { fail e },
  )
  entries
    .filter(entry => files.has((entry.stat.device, entry.stat.inode)) and not names.has(entry.name))
    .map(entry => copy entry.name)
}
