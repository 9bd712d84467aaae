// Publishes files in generated ways, and compares the reports with the model.
import file_details
import io
import tasks
import server/scenarios { wait, write_file }
import ./lines { last_line_on }
import ./machine { Watching, approved, while_watching, write_with_no_event }
import ./model { Baseline, modeled_line }
import ./moves { Build, Kind, Move, Spot, all_spots }

type Moves = List<Move> where it.size <= 8

type Rounds = List<Moves> where it.size <= 3

// Runs a test on a watcher that has reported on three files. Each has just been given a second
// name, so that most moves meet a file that has two.
fn while_watching_spots(scene: fn(edit Watching) fails io.Error) {
  files = [
    (Build.approved, Spot { kind: :any }, Spot { kind: :web2 }),
    (Build.drifted, Spot { kind: :web }, Spot { kind: :any, number: :ten }),
    (Build.approved, Spot { kind: :web_eu }, Spot { kind: :web2_eu, number: :ten }),
  ]

  while_watching(watching => {
    for (build, spot, _) in files { Move.replace(spot, build).run(:published) }
    wait(1s)
    for (_, spot, other) in files { Move.link(spot, other).run(:published) }
    scene(edit watching)
  })
}

fn expect_true_reports(watching: Watching) {
  for spot in all_spots() {
    if modeled_line(:own, spot.name(), [Baseline { path: none, build: :approved }]) is some(line) {
      expect last_line_on(spot.name(), watching.process.stdout()) == line
    }
  }
}

fn has_other_names(spot: Spot) -> Bool {
  file_details.metadata(spot.path(:published), false) is some(file) and file.links > 1
}

// `built` is a file outside the folder. No event tells of a write to it, or of a file that appears.
type AnyMove =
  | plain(Move)
  | link_built(Spot)
  | rebuild(Build, keeps_its_time: Bool)
  | appear(Spot, Build)

type AnyMoves = List<AnyMove> where it.size <= 8

type AnyRounds = List<AnyMoves> where it.size <= 3

fn AnyMove.run(self) {
  match self {
    :plain(move) => move.run(:published)
    :link_built(spot) => {
      Move.remove(spot).run(:published)
      file_details.make_hard_link("built", spot.path(:published))
    }
    :rebuild(build, keeps_its_time) => {
      file = io.open_to_write("built")
      before = file_details.metadata_of(file)
      file.resize(0)
      file.add(build.bytes())
      if keeps_its_time {
        file_details.set_times("built", before.modified, before.accessed)
      }
    }
    :appear(spot, build) => {
      Move.remove(spot).run(:published)
      write_with_no_event("pub/{spot.name()}", build.bytes())
    }
  }
}

test "whatever is published, the last report on each file is true" (rounds: Rounds) with scenarios {
  while_watching_spots(watching => {
    for moves in rounds {
      for move in moves {
        move.run(:published)

        // If the name went before its check, no event would lead to the others. That's next.
        if move is :rewrite(spot, _, _) and has_other_names(spot) { _ = tasks.sleep(1s) }
      }

      wait(3s)
      expect_true_reports(watching)
    }

    // Once a sweep has seen the links that were removed, it has no more to say.
    _ = watching.output_after(33s)
    expect_true_reports(watching)
    expect watching.output_after(5m) == ""
  })
}

test "the last report on each file comes true, with or without an event" (rounds: AnyRounds)
    with scenarios {
  while_watching_spots(watching => {
    write_file("built", approved())
    AnyMove.link_built(Spot { kind: :web }).run()
    wait(1m)

    for moves in rounds {
      for move in moves { move.run() }
      wait(33s)
      expect_true_reports(watching)
    }

    _ = watching.output_after(3s)
    expect watching.output_after(5m) == ""
  })
}
