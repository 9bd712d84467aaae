// What's in the approved folder, and which of it an image is compared with.
import sorted { SortedSet }
import system
import ./sections { Drift, Manifest, compare, distance }
import ./tree { folders_above, is_below, parent }

// The files directly in one folder, by their whole paths. An unusable one has no manifest.
type Files = Map<Text, Manifest?>

// A folder is in doubt if it may have files that aren't listed here, as when one has been renamed.
pub type Approvals {
  folders: Map<Text, Files> = Map(),
  unreadable_folders: Set<Text> = Set(),
  doubtful_folders: Set<Text> = Set(),
  sorted_folders: SortedSet<Text> = SortedSet.new(),  // Those that have files or can't be read.
}
  claim every folder, files in @folders {
    not files.is_empty() and every path, _ in files { parent(path) == folder }
  }

  // Losing its files doesn't make a folder count as empty. Only `settle` does.
  claim every method except [settle] {
    every folder: Text {
      if (old self).may_have_files(folder) { @may_have_files(folder) }
    }
  }

pub data Comparison { baseline: Text, drift: Drift }

pub fn Approvals.new() -> Approvals { Approvals {} }

pub fn Approvals.has_file(self, path: Str) -> Bool {
  @folders.get(parent(path)) is some(files) and files.has(path)
}

pub fn Approvals.is_usable(self, path: Str) -> Bool {
  claim result == (@usable(path) is not none)

  @folders.get(parent(path)) is some(files) and files.get(path) is some(some(_))
}

pub fn Approvals.may_have_files(self, folder: Str) -> Bool {
  @folders.has(folder) or @doubtful_folders.has(folder)
}

// It's none if there's no such file, or it's unusable.
pub spec fn Approvals.usable(self, path: Str) -> Manifest? {
  if @folders.get(parent(path)) is some(files) and files.get(path) is some(file) {
    file
  } else {
    none
  }
}

spec fn Approvals.differs_only_at(self, path: Str, before: Approvals) -> Bool {
  every other: Text {
    other == path
      or (@has_file(other) == before.has_file(other)
        and identical(@usable(other), before.usable(other))
        and @unreadable_folders.has(other) == before.unreadable_folders.has(other))
  }
}

// Whether the file at `path` is in the nearest folder above the image that may have any. What's in
// a folder that can't be read is unknown, so there none is.
pub spec fn Approvals.applies(self, path: Str, image: Str) -> Bool {
  is_below(image, parent(path))
    and (every nearer, _ in @folders {
      not (is_below(image, nearer) and nearer.size > parent(path).size)
    })
    and (every nearer in @doubtful_folders {
      not (is_below(image, nearer) and nearer.size > parent(path).size)
    })
    and every folder in @unreadable_folders { not is_below(image, folder) }
}

pub fn Approvals.add_file(edit self, path: Str, take manifest: Manifest?) {
  claim @has_file(path)
    and identical(@usable(path), old manifest)
    and @differs_only_at(path, old self)

  edit files = @folders.get_or_insert(parent(path), Map())
  if files.is_empty() { _ = @sorted_folders.add(parent(path)) }
  files[path] = manifest
}

// If it isn't known whether the path is a folder, it counts as both, which approves the least.
pub fn Approvals.add_unchecked(edit self, path: Str, is_folder: Bool?) {
  if is_folder != false {
    @unreadable_folders.add(path)
    _ = @sorted_folders.add(path)
  }

  if is_folder != true { @add_file(path, none) }
}

// Forgets the file or the unreadable folder at `path`, but nothing below it.
pub fn Approvals.remove(edit self, path: Str) {
  claim not @has_file(path)
    and not @unreadable_folders.has(path)
    and @differs_only_at(path, old self)

  if @unreadable_folders.swap_remove(path) { @unlist_if_bare(path) }

  folder = parent(path)
  var files = @folders.swap_remove(folder) else return
  if files.swap_remove(path) is not none { @doubtful_folders.add(folder) }
  if files.is_empty() { @unlist_if_bare(folder) } else { @folders[folder] = files }
}

fn Approvals.unlist_if_bare(edit self, folder: Str) {
  if not @folders.has(folder) and not @unreadable_folders.has(folder) {
    _ = @sorted_folders.remove(folder)
  }
}

// Returns the path of each file, and of each folder that can't be read.
pub fn Approvals.paths(self) -> List<Text> {
  var paths = @unreadable_folders.keys()
  for _, files in @folders { paths.append(files.keys()) }
  paths
}

// Returns those of its paths that are the subfolder's own, or are below it. It looks at no others,
// since each of thousands of folders may go at once.
pub fn Approvals.paths_from(self, subfolder: Str) -> List<Text> {
  var paths = @paths_in(subfolder)
  if @has_file(subfolder) { paths.push(subfolder) }

  // "0" is the character after "/".
  for folder in @sorted_folders.iter().at_least("{subfolder}/").less_than("{subfolder}0") {
    paths.append(@paths_in(folder))
  }

  paths
}

// Returns the files directly in the folder, and the folder itself if it can't be read.
fn Approvals.paths_in(self, folder: Str) -> List<Text> {
  var paths: List<Text> = if @folders.get(folder) is some(files) { files.keys() } else { [] }
  if @unreadable_folders.has(folder) { paths.push(folder) }
  paths
}

pub fn Approvals.doubt(edit self, folder: Str) {
  claim @may_have_files(folder)

  @doubtful_folders.add(folder)
}

// The folder has been looked into. `is_complete` says that it had no file but those listed here.
pub fn Approvals.settle(edit self, folder: Str, is_complete: Bool) {
  claim is_complete or @may_have_files(folder)
  claim every other: Text {
    other == folder or @may_have_files(other) == (old self).may_have_files(other)
  }

  claim identical(@folders, old @folders)

  if is_complete or @folders.has(folder) {
    @doubtful_folders.swap_remove(folder)
  } else {
    @doubtful_folders.add(folder)
  }
}

// Returns the folders in doubt, except those that approve nothing anyway.
pub fn Approvals.doubts(self) -> List<Text> {
  @doubtful_folders.keys().filter(folder => not @is_unreadable(folder))
}

// Whether the folder, or one above it, can't be read.
pub fn Approvals.is_unreadable(self, folder: Str) -> Bool {
  @unreadable_folders.has(folder)
    or folders_above(folder).any(above => @unreadable_folders.has(above))
}

// Compares the image that's published as `name` with the closest of its usable baselines.
pub fn Approvals.compare_with_closest(self, name: Str, image: Manifest) -> Comparison? {
  claim if result is some(chosen) {
    @applies(chosen.baseline, name)
      and @usable(chosen.baseline) is some(baseline)
      and chosen.drift == compare(baseline, image)
  }

  claim every path: Text {
    if @applies(path, name) and @usable(path) is some(other) {
      result is some(chosen)
        and @usable(chosen.baseline) is some(baseline)
        and is_preferred(image, chosen.baseline, baseline, path, other)
    }
  }

  files = @folders[try @folder_for(name)]
  path = try closest(files, image)
  Comparison { baseline: path, drift: compare(try files[path], image) }
}

// Returns the folder that has the image's baselines.
fn Approvals.folder_for(self, name: Str) -> Text? {
  claim if result is some(folder) { @folders.has(folder) }
  claim every path: Text {
    if @folders.has(parent(path)) { @applies(path, name) == (result == parent(path)) }
  }

  above = folders_above(name)
  if above.any(folder => @unreadable_folders.has(folder)) { return none }
  nearest = try above.last_where(folder => @may_have_files(folder))

  // Without these steps the proof takes over a minute.
  prove is_below(name, nearest)
  prove every folder: Text {
    if @may_have_files(folder) and is_below(name, folder) { folder.size <= nearest.size }
  }

  if @folders.has(nearest) { copy nearest } else { none }
}

// Whether the other baseline is no closer to the image, and has no later name if it's as close.
spec fn is_preferred(
  image: Manifest,
  path: Str,
  baseline: Manifest,
  other_path: Str,
  other: Manifest,
) -> Bool {
  distance(baseline, image) < distance(other, image)
    or (distance(baseline, image) == distance(other, image)
      and system.raw_name_bytes(path) >= system.raw_name_bytes(other_path))
}

fn closest(files: Files, image: Manifest) -> Text? {
  claim if result is some(path) { files.get(path) is some(some(_)) }
  claim every other_path, file in files {
    if file is some(other) {
      result is some(path)
        and files.get(path) is some(some(baseline))
        and is_preferred(image, path, baseline, other_path, other)
    }
  }

  var best: Candidate? = none
  for path, file in files {
    invariant if best is some(leader) {
      files.get(leader.path) is some(some(manifest))
        and leader.distance == distance(manifest, image)
    }

    invariant every other_path, other_file in files {
      if not _rest.has(other_path) and other_file is some(other) {
        best is some(leader)
          and not Candidate { path: other_path, distance: distance(other, image) }.beats(leader)
      }
    }

    baseline = file else continue
    candidate = Candidate { path, distance: distance(baseline, image) }
    if best is not some(other) or candidate.beats(other) { best = candidate }
  }

  copy (try best).path
}

data Candidate { path: Str, distance: Int }

fn Candidate.beats(self, other: Candidate) -> Bool {
  if @distance != other.distance { return @distance < other.distance }
  system.raw_name_bytes(@path) > system.raw_name_bytes(other.path)
}
