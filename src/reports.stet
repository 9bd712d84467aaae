// What the watcher says about one file.
import format
import json { Json }
import ./images { Reading }
import ./sections { Drift, Manifest, compare }

pub data Problem { reason: Text }

// `unchecked` says nothing about the file's contents, which may be good or bad.
pub type Verdict = ok | drift(Drift) | malformed(Problem) | unchecked(Problem)

pub Verdict is Json { tag = :member("status") }

pub fn judge(baseline: Manifest, reading: Reading) -> Verdict {
  claim match reading {
    :malformed(_) => result is :malformed(_)
    :sound(image) => if image.matches(baseline) {
      result == :ok
    } else {
      result == :drift(compare(baseline, image))
    }
  }

  match reading {
    :malformed(flaw) => :malformed(Problem { reason: "{flaw}" })
    :sound(image) => {
      drift = compare(baseline, image)
      if drift.is_empty() { :ok } else { :drift(drift) }
    }
  }
}

data Report is Json { image: Text, verdict: format.Flat<Verdict> }

// It's JSON, so that no name of a file or a section can break the line or forge another.
pub fn line(image: Str, verdict: Verdict) -> Text {
  json.encode(Report { image, verdict: format.Flat(verdict) }) + "\n"
}
