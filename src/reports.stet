// What the watcher says about one file.
import format
import json { Json }
import ./images { Flaw, Reading }
import ./sections { Drift, Manifest, compare }

// What came of checking a file, before it's compared with anything.
pub type Outcome = sound(Manifest) | malformed(Flaw) | unchecked(reason: Text)

pub fn Outcome.of(take reading: Reading) -> Outcome {
  match take reading {
    :sound(manifest) => :sound(manifest)
    :malformed(flaw) => :malformed(flaw)
  }
}

pub data Problem { reason: Text }

// `unchecked` says nothing about the file's contents, which may be good or bad.
pub type Verdict = ok | drift(Drift) | malformed(Problem) | unchecked(Problem)

pub Verdict is Json { tag = :member("status") }

pub fn judge(baseline: Manifest, outcome: Outcome) -> Verdict {
  claim match outcome {
    :unchecked(reason) => result == :unchecked(Problem { reason })
    :malformed(_) => result is :malformed(_)
    :sound(image) => if image.matches(baseline) {
      result == :ok
    } else {
      result == :drift(compare(baseline, image))
    }
  }

  match outcome {
    :unchecked(reason) => :unchecked(Problem { reason })
    :malformed(flaw) => :malformed(Problem { reason: "{flaw}" })
    :sound(image) => {
      drift = compare(baseline, image)
      if drift.is_empty() { :ok } else { :drift(drift) }
    }
  }
}

data Report is Json { image: Text, verdict: format.Flat<Verdict> }

// It's JSON, so that no name of a file or a section can break the line or forge another.
pub fn line(image: Str, verdict: Verdict) -> Text {
  json.encode(Report { image, verdict: format.Flat(verdict) }) + "\n"
}
