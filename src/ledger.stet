// What the watchers of the two folders share: the baselines, and enough of each sound image to
// judge it again without reading it.
import io
import tasks
import ./approvals { Approvals }
import ./reports { Baselines, Outcome, Report, judge_sound }
import ./sections { Manifest }
import ./tree { Stamp }

const became_ready = tasks.Notify.new()

pub shared port Ledger = Book {
  is_ready,
  judge,
  record,
  forget,
  names,
  approve,
  outdated_names,
  revise,
}

data SoundImage { manifest: Manifest, stamp: Stamp, last_report: Report }

pub type Book {
  baselines: Baselines,
  has_baselines: Bool,
  images: Map<Text, SoundImage> = Map(),
  outdated: Map<Text, Report> = Map(),  // The reports that are owed, since the baselines changed.
}
  // An image is owed a report exactly when its last one isn't what it would get now.
  claim every name, image in @images { is_accounted_for(name, image, @baselines, @outdated) }
  claim every method except [approve] { identical(@baselines, old @baselines) }

spec fn is_accounted_for(
  name: Str,
  image: SoundImage,
  baselines: Baselines,
  outdated: Map<Text, Report>,
) -> Bool {
  outdated.get(name) != image.last_report
    and (outdated.get(name) else image.last_report) == judge_sound(baselines, name, image.manifest)
}

pub fn Book.for_file(take baseline: Manifest) -> Book {
  claim identical(result.baselines, Baselines.single(old baseline))

  Book { baselines: :single(baseline), has_baselines: true }
}

pub fn Book.for_folder() -> Book {
  Book { baselines: :folder(Approvals.new()), has_baselines: false }
}

pub fn wait_for_baselines(published: Path) {
  is_ready = became_ready.wait_until(forever, () => Ledger.is_ready())
  if not is_ready { fail io.error(published, :canceled) }
}

fn Book.is_ready(self) -> Bool { @has_baselines }

fn Book.judge(self, name: Str, outcome: Outcome) -> Report {
  claim result == reports.judge(@baselines, name, outcome)

  reports.judge(@baselines, name, outcome)
}

// Returns the report to print. A sound file with no stamp isn't kept, as a sweep checks it again.
fn Book.record(edit self, name: Str, outcome: Outcome, stamp: Stamp?) -> Report {
  claim result == reports.judge(old @baselines, name, outcome)

  // Only a sound file is remembered, with what this check found and the report that it got.
  claim match @images.get(name) {
    some(image) => outcome is :sound(manifest)
      and identical(image.manifest, manifest)
      and image.stamp == stamp
      and image.last_report == result
    none => @baselines is :single(_) or outcome is not :sound(_) or stamp is none
  }

  claim @keeps_all_but(name, old self)

  report = reports.judge(@baselines, name, outcome)
  @forget(name)
  if @baselines is :folder(_) and outcome is :sound(manifest) and stamp is some(checked) {
    @images[name] = SoundImage { manifest, stamp: checked, last_report: report }
  }

  report
}

spec fn Book.keeps_all_but(self, name: Str, before: Book) -> Bool {
  every other: Text {
    other == name or identical(@images.get(other), before.images.get(other))
  }
}

fn Book.forget(edit self, name: Str) {
  claim not @images.has(name) and @keeps_all_but(name, old self)

  _ = @images.swap_remove(name)
  _ = @outdated.swap_remove(name)
}

fn Book.names(self) -> List<Text> { @images.keys() }

fn Book.approve(edit self, take approvals: Approvals) {
  require @baselines is :folder(_)  // A single baseline is never replaced.
  claim identical(@baselines, Baselines.folder(old approvals)) and identical(@images, old @images)

  baselines = Baselines.folder(approvals)
  var outdated = Map<Text, Report>()
  for name, image in @images {
    invariant every other, _ in outdated { not _rest.has(other) }
    invariant every other, judged in @images {
      _rest.has(other) or is_accounted_for(other, judged, baselines, outdated)
    }

    report = judge_sound(baselines, name, image.manifest)
    if report != image.last_report { outdated[name] = report }
  }

  @baselines = baselines
  @outdated = outdated
  @has_baselines = true
  became_ready.wake_all()
}

fn Book.outdated_names(self) -> List<Text> {
  claim every name: Text { result.has(name) == @outdated.has(name) }

  @outdated.keys().sorted()
}

// Returns the new report to print, if there's one. `stamp` is how the file is now. If it has been
// written, its own check is coming.
fn Book.revise(edit self, name: Str, stamp: Stamp) -> Report? {
  // There's a report exactly when the file is as it was checked, and its line would now differ.
  claim match (old @images).get(name) {
    some(image) => {
      current = judge_sound(@baselines, name, image.manifest)
      if stamp.is_unwritten_since(image.stamp) and current != image.last_report {
        result == current and @images.get(name)?.last_report == current
      } else {
        result is none and identical(@images.get(name), some(image))
      }
    }
    none => result is none
  }

  claim @keeps_all_but(name, old self)

  edit image = @images.get(name) else return none
  if not stamp.is_unwritten_since(image.stamp) { return none }

  report = try @outdated.swap_remove(name)
  image.stamp = stamp
  image.last_report = report
  report
}
