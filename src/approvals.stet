// What's in the approved folder, and which of it an image is compared with.
import system
import ./sections { Drift, Manifest, compare, distance }
import ./tree { folders_above, is_below, parent }

// The files directly in one folder, by their whole paths. An unusable one has no manifest.
type Files = Map<Text, Manifest?>

pub type Approvals { folders: Map<Text, Files> = Map(), unreadable_folders: Set<Text> = Set() }
  claim every folder, files in @folders {
    not files.is_empty() and every path, _ in files { parent(path) == folder }
  }

pub data Comparison { baseline: Text, drift: Drift }

pub fn Approvals.new() -> Approvals { Approvals {} }

pub fn Approvals.has_file(self, path: Str) -> Bool {
  @folders.get(parent(path)) is some(files) and files.has(path)
}

// Whether that file is usable, and has this manifest.
pub spec fn Approvals.approves(self, path: Str, manifest: Manifest) -> Bool {
  @folders.get(parent(path)) is some(files)
    and files.get(path) is some(some(approved))
    and identical(approved, manifest)
}

// Whether the file at `path` is in the nearest folder above the image that has any. What's in a
// folder that can't be read is unknown, so there none is.
pub spec fn Approvals.applies(self, path: Str, image: Str) -> Bool {
  is_below(image, parent(path))
    and (every nearer, _ in @folders {
      not (is_below(image, nearer) and nearer.size > parent(path).size)
    })
    and every folder in @unreadable_folders { not is_below(image, folder) }
}

pub fn Approvals.add_file(edit self, path: Str, take manifest: Manifest?) {
  @folders.get_or_insert(parent(path), Map())[path] = manifest
}

// If it isn't known whether the path is a folder, it counts as both, which approves the least.
pub fn Approvals.add_unchecked(edit self, path: Str, is_folder: Bool?) {
  if is_folder != false { @unreadable_folders.add(path) }
  if is_folder != true { @add_file(path, none) }
}

// Forgets the file or the unreadable folder at `path`, but nothing below it.
pub fn Approvals.remove(edit self, path: Str) {
  @unreadable_folders.swap_remove(path)

  folder = parent(path)
  var files = @folders.swap_remove(folder) else return
  _ = files.swap_remove(path)
  if not files.is_empty() { @folders[folder] = files }
}

// Returns each file, and each folder that can't be read.
pub fn Approvals.paths(self) -> List<Text> {
  @folders.map((_, files) => files.keys()).join([]) + @unreadable_folders.keys()
}

// Compares the image that's published as `name` with the closest of its usable baselines.
pub fn Approvals.compare_with_closest(self, name: Str, image: Manifest) -> Comparison? {
  above = folders_above(name)
  if above.any(folder => @unreadable_folders.has(folder)) { return none }
  files = @folders[try above.last_where(folder => @folders.has(folder))]

  var closest: Rank? = none
  for path, file in files {
    baseline = file else continue
    rank = Rank { distance: distance(baseline, image), path }
    if closest is not some(best) or rank.beats(best) { closest = rank }
  }

  path = (try closest).path
  Comparison { baseline: path, drift: compare(try files[path], image) }
}

data Rank { distance: Int, path: Str }

fn Rank.beats(self, other: Rank) -> Bool {
  if @distance != other.distance { return @distance < other.distance }
  system.raw_name_bytes(@path) > system.raw_name_bytes(other.path)
}
