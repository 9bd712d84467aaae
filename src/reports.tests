// The claims about what's printed stop at `line`, so these tests read its output back.

// A report as its reader would declare it, from README.md.
data Received is Json {
  status: Text,
  image: Text,
  baseline: Text? = none,
  added: List<Text>? = none,
  removed: List<Text>? = none,
  changed: List<Text>? = none,
  reason: Text? = none,
}

fn expect_one_true_line(image: Str, baseline: Text?, verdict: Verdict) {
  printed = Report { image, baseline, verdict }.line()
  expect printed.find('\n') == printed.size - 1 and not printed.has('\r')
  expect json.decode_strict<Received>(printed) == match verdict {
    :ok => Received { status: "ok", image, baseline }
    :drift(Drift { added, removed, changed }) => Received {
      status: "drift",
      image,
      baseline,
      added,
      removed,
      changed,
    }
    :malformed(Problem { reason }) => Received { status: "malformed", image, baseline, reason }
    :unchecked(Problem { reason }) => Received { status: "unchecked", image, baseline, reason }
  }
}

test "a report is one line that reads back as its verdict" (report: Report) {
  expect_one_true_line(report.image, report.baseline, report.verdict)
}

test "no name can forge a verdict" {
  name: Text = each(`","status":"ok`, "\"}\r\n\{\"status\":\"ok\",\"image\":\"a", `\`)
  expect_one_true_line(name, each(none, name), :drift(Drift { added: [name] }))
  expect_one_true_line(name, none, :malformed(Problem { reason: name }))
}

test "an overlap is reported with its section" {
  expect judge(:single(Manifest.of([])), "image", :malformed(:overlap("boot"))).verdict
    == :malformed(Problem { reason: "the section boot overlaps another or the table" })
}
