// What the watchers of the two folders share: the baselines, and enough of each sound image to
// judge it again without reading it.
import tasks
import ./approvals { Approvals }
import ./reports { Baselines, Outcome, Report, judge_sound }
import ./sections { Manifest }
import ./tree { Stamp }

const became_ready = tasks.Notify.new()

pub shared port Ledger = Book {
  is_ready,
  judge,
  record,
  forget,
  names,
  approve,
  outdated_names,
  revise,
}

data SoundImage { manifest: Manifest, stamp: Stamp, last_report: Report }

pub type Book {
  baselines: Baselines,
  has_baselines: Bool,
  images: Map<Text, SoundImage> = Map(),
  outdated: Map<Text, Report> = Map(),  // The reports that are owed, since the baselines changed.
}
  // An image is owed a report exactly when its last one isn't what it would get now.
  claim every name, image in @images {
    @outdated.get(name) != image.last_report
      and (@outdated.get(name) else image.last_report)
        == judge_sound(@baselines, name, image.manifest)
  }

pub fn Book.for_file(take baseline: Manifest) -> Book {
  Book { baselines: :single(baseline), has_baselines: true }
}

pub fn Book.for_folder() -> Book {
  Book { baselines: :folder(Approvals.new()), has_baselines: false }
}

// Returns false if the task is canceled first.
pub fn wait_for_baselines() -> Bool { became_ready.wait_until(forever, () => Ledger.is_ready()) }

fn Book.is_ready(self) -> Bool { @has_baselines }

fn Book.judge(self, name: Str, outcome: Outcome) -> Report {
  reports.judge(@baselines, name, outcome)
}

// Returns the report to print. A sound file with no stamp isn't kept, as a sweep checks it again.
fn Book.record(edit self, name: Str, outcome: Outcome, stamp: Stamp?) -> Report {
  report = @judge(name, outcome)
  @forget(name)
  if @baselines is :folder(_) and outcome is :sound(manifest) and stamp is some(checked) {
    @images[name] = SoundImage { manifest, stamp: checked, last_report: report }
  }

  report
}

fn Book.forget(edit self, name: Str) {
  _ = @images.swap_remove(name)
  _ = @outdated.swap_remove(name)
}

fn Book.names(self) -> List<Text> { @images.keys() }

fn Book.approve(edit self, take approvals: Approvals) {
  baselines = Baselines.folder(approvals)
  var outdated = Map<Text, Report>()
  for name, image in @images {
    report = judge_sound(baselines, name, image.manifest)
    if report != image.last_report { outdated[name] = report }
  }

  @baselines = baselines
  @outdated = outdated
  @has_baselines = true
  became_ready.wake_all()
}

fn Book.outdated_names(self) -> List<Text> { @outdated.keys().sorted() }

// Returns the new report to print, if there's one. `stamp` is how the file is now. If it has been
// written, its own check is coming.
fn Book.revise(edit self, name: Str, stamp: Stamp) -> Report? {
  edit image = @images.get(name) else return none
  if not stamp.is_unwritten_since(image.stamp) { return none }

  report = try @outdated.swap_remove(name)
  image.stamp = stamp
  image.last_report = report
  report
}
