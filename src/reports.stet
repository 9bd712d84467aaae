// What the watcher says about one file.
import format
import json { Json }
import ./approvals { Approvals }
import ./images { Flaw, Reading }
import ./sections { Drift, Manifest, compare }

// What came of checking a file, before it's compared with anything.
pub type Outcome = sound(Manifest) | malformed(Flaw) | unchecked(reason: Text)

pub fn Outcome.of(take reading: Reading) -> Outcome {
  match take reading {
    :sound(manifest) => :sound(manifest)
    :malformed(flaw) => :malformed(flaw)
  }
}

pub data Problem { reason: Text }

// `unchecked` says nothing about the file's contents, which may be good or bad.
pub type Verdict = ok | drift(Drift) | malformed(Problem) | unchecked(Problem)

pub Verdict is Json { tag = :member("status") }

// `baseline` is the path of the approved file that the image was compared with, if it's in a
// folder.
pub data Report { image: Text, baseline: Text? = none, verdict: Verdict }

pub type Baselines = single(Manifest) | folder(Approvals)

pub fn judge(baselines: Baselines, name: Str, outcome: Outcome) -> Report {
  claim result.image == name
  claim match outcome {
    :unchecked(reason) => result == unchecked(name, reason)
    :malformed(_) => result.verdict is :malformed(_) and result.baseline is none
    :sound(image) => result == judge_sound(baselines, name, image)
  }

  match outcome {
    :unchecked(reason) => unchecked(name, reason)
    :malformed(flaw) => Report { image: name, verdict: :malformed(Problem { reason: "{flaw}" }) }
    :sound(image) => judge_sound(baselines, name, image)
  }
}

spec fn is_true_verdict(verdict: Verdict, baseline: Manifest, image: Manifest) -> Bool {
  if image.matches(baseline) { verdict == :ok } else { verdict == :drift(compare(baseline, image)) }
}

pub fn judge_sound(baselines: Baselines, name: Str, image: Manifest) -> Report {
  claim result.image == name
  claim if baselines is :single(baseline) {
    result.baseline is none and is_true_verdict(result.verdict, baseline, image)
  }

  // The verdict is true of the baseline that's named, which is a usable one of the image's own.
  claim if baselines is :folder(approvals) {
    match result.baseline {
      some(path) => approvals.applies(path, name)
        and approvals.usable(path) is some(baseline)
        and is_true_verdict(result.verdict, baseline, image)
      none => result == unchecked(name, "no usable baseline applies")
    }
  }

  // An image with such a baseline isn't left unchecked, and one that matches any of them is ok.
  claim every path: Text {
    if baselines is :folder(approvals)
        and approvals.applies(path, name)
        and approvals.usable(path) is some(baseline) {
      result.baseline is not none and if image.matches(baseline) { result.verdict == :ok }
    }
  }

  match baselines {
    :single(baseline) => Report { image: name, verdict: verdict_on(compare(baseline, image)) }
    :folder(approvals) => {
      closest = approvals.compare_with_closest(name, image)
        else return unchecked(name, "no usable baseline applies")

      Report { image: name, baseline: closest.baseline, verdict: verdict_on(closest.drift) }
    }
  }
}

fn verdict_on(take drift: Drift) -> Verdict {
  if drift.is_empty() { :ok } else { :drift(drift) }
}

fn unchecked(name: Str, reason: Str) -> Report {
  claim result.verdict is :unchecked(problem) and problem.reason == reason

  Report { image: name, verdict: :unchecked(Problem { reason }) }
}

data Line is Json { image: Text, baseline: Text?, verdict: format.Flat<Verdict> }

// It's JSON, so that no name of a file or a section can break the line or forge another.
pub fn Report.line(self) -> Text {
  json.encode(Line { image: @image, baseline: @baseline, verdict: format.Flat(@verdict) }) + "\n"
}
