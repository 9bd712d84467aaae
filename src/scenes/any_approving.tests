// Changes both folders in generated ways, and compares the reports with the model.
import io
import tasks
import server/scenarios { run_command, wait, write_file }
import ./lines { has_status, in_any_order, last_line_on }
import ./machine { Watching, approved, start_watching, with_images }
import ./model { Naming, modeled_lines }
import ./moves { Build, PromptMove, Spot, all_spots, build_at }

type Files = List<(Spot, Build)> where it.size <= 8

type PromptMoves = List<PromptMove> where it.size <= 4

type Shifts = List<(PromptMoves, PromptMoves)> where it.size <= 2

// Runs a test on a watcher that has given each of the published files its true line.
fn with_files(
  naming: Naming,
  approved: Files,
  published: Files,
  scene: fn(edit Watching) fails io.Error,
) {
  with_images([], () => {
    for (spot, build) in approved { write_file("approved/{spot.name()}", build.bytes()) }
    for (spot, build) in published { write_file("pub/{spot.name()}", build.bytes()) }
    var watching = start_watching("{naming.options} approved pub")
    expect in_any_order(watching.output_after(3s)) == modeled_lines(naming).sorted()
    scene(edit watching)
  })
}

test "each change to what's approved gets exactly the lines that differ" (
  naming: Naming,
  approved: Files,
  published: Files,
  moves: PromptMoves,
) with scenarios {
  with_files(naming, approved, published, watching => {
    for move in moves {
      before = modeled_lines(naming)
      move.run(:approved)
      differing = modeled_lines(naming).filter(line => not before.has(line))
      expect in_any_order(watching.output_after(1s)) == differing.sorted()
    }

    expect watching.output_after(1m) == ""
  })
}

test "after both folders change at once, each last report is true, and is what --once prints" (
  naming: Naming,
  approved: Files,
  published: Files,
  shifts: Shifts,
) with scenarios {
  with_files(naming, approved, published, watching => {
    for (approving, publishing) in shifts {
      _ = tasks.all(
        () => for move in approving { move.run(:approved) },
        () => for move in publishing { move.run(:published) },
      )

      wait(3s)
      last_reports = all_spots()
        .filter(spot => build_at(:published, spot.name()) is not none)
        .filter_map(spot => last_line_on(spot.name(), watching.process.stdout()))
      expect last_reports == modeled_lines(naming)
    }

    expected = modeled_lines(naming)
    passes = expected.size > 0 and expected.all(line => has_status(line, "ok"))
    once = run_command("--once {naming.options} approved pub")
    expect once.stdout == expected.join("") and once.exit_code == if passes { 0 } else { 3 }
  })
}
