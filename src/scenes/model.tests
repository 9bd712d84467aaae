// A plain model of the lines, from README.md's words and what's on the disk. It shares no code with
// the program.
import ./lines { drift, malformed, no_baseline, ok, unchecked }
import ./moves { Build, Kind, Spot, all_spots, build_at }

pub table Naming | options: Str {
  own            | ""
  renamed        | "--rename rootfs=root --rename system=root"
}

fn Naming.name_of(self, word: Str) -> Str {
  name = word.cut('=').0
  if self is :renamed and name is "rootfs" | "system" { "root" } else { name }
}

fn Naming.contents(self, build: Build, section: Str) -> Text? {
  word = try build.sections.words().first_where(word => @name_of(word) == section)
  copy try word.cut('=').1
}

fn Naming.flaw_of(self, build: Build) -> Text? {
  if build is :cut_short { return "a section reaches outside the file" }

  names = build.sections.words().map(word => @name_of(word))
  repeated = try names.first_where(name => names.count(other => other == name) > 1)
  "the section {repeated} is named twice"
}

// A single baseline has no path.
pub data Baseline { path: Text?, build: Build }

// Returns the files in the nearest approved folder that has any, sorted.
fn baselines_of(spot: Spot) -> List<Baseline> {
  var own = List<Baseline>()
  for kind in reverse Kind.all {
    if own.is_empty() and spot.kind.folder.starts_with(kind.folder) {
      for file in ["10", "9"] {
        path = "{kind.folder}{file}"
        if build_at(:approved, path) is some(build) { own.push(Baseline { path, build }) }
      }
    }
  }

  own
}

// Returns the line for the file that's published as `name`, if there's one.
pub fn modeled_line(naming: Naming, name: Str, baselines: [Baseline]) -> Text? {
  build = try build_at(:published, name)
  if naming.flaw_of(build) is some(reason) { return malformed(name, reason) }

  var line = unchecked(name, no_baseline), fewest = 99
  for baseline in baselines {
    if naming.flaw_of(baseline.build) is not none { continue }
    var added = List<Str>(), removed = List<Str>(), changed = List<Str>()
    for section in ["boot", "debug", "kernel", "root", "rootfs", "system"] {
      match (naming.contents(baseline.build, section), naming.contents(build, section)) {
        (none, some(_)) => added.push(section)
        (some(_), none) => removed.push(section)
        (was, now) => if was != now { changed.push(section) }
      }
    }

    count = added.size + removed.size + changed.size
    if count > fewest { continue }
    fewest = count
    line = if count == 0 {
      ok(name, baseline.path)
    } else {
      drift(name, baseline.path, added, removed, changed)
    }
  }

  line
}

// Returns each published file's line by the approved folder, sorted by the files' names.
pub fn modeled_lines(naming: Naming) -> List<Text> {
  all_spots().filter_map(spot => modeled_line(naming, spot.name(), baselines_of(spot)))
}
