// The tests in this folder run the real main and the real C parser, on a simulated machine. These
// are the helpers that they share.
import io
import tasks
import unix { Change, Watch }
import server/scenarios {
  CommandResult, HostProcess, main_host, run_command, start_command, wait, write_file,
}
import ../main
import ../parser { Parser, Parsers }
import ../samples { image, zeros }
import ./lines { drift, ok }

// Returns an image whose sections are given as in "boot=a root=b".
pub fn packed(sections: Str) -> List<u8> {
  image(sections.words().map(word => (word.cut('=').0, word.cut('=').1 else "")))
}

const approved_sections = "boot=1 kernel=2 root=3"

// The baseline of `with_good_image`, and an image whose root differs from that.
pub fn approved() -> List<u8> { packed(approved_sections) }
pub fn drifted() -> List<u8> { packed("boot=1 kernel=2 root=4") }

// Runs a test on a machine with the folders "approved" and "pub", and these images. The test
// changes files as another program on that machine does.
pub fn with_images(images: [(Str, Str)], scene: fn() fails io.Error) {
  scenarios.run(main.main, autostart: false, () => main_host().run_function(() => {
    {
      io.make_folders("approved")
      io.make_folders("pub")
      for (path, sections) in images { write_file(path, packed(sections)) }
      scene()
    } catch e {
      panic("the test couldn't change a file: {e}")
    }
  }))
}

// Runs a test on a machine with the baseline "base", and one published image that matches it.
pub fn with_good_image(scene: fn() fails io.Error) {
  with_images([("base", approved_sections), ("pub/good", approved_sections)], scene)
}

// Runs a test on a watcher that has finished with that image.
pub fn while_watching(scene: fn(edit Watching) fails io.Error) {
  with_good_image(() => {
    var watching = start_watching("base pub")
    expect watching.output_after(1s) == ok("good")
    scene(edit watching)
  })
}

// Runs a test on a watcher that has reported on these images.
pub fn while_approving(scene: fn(edit Watching) fails io.Error) {
  images = [
    ("approved/any", "root=any"),
    ("approved/web/41", "root=41"),
    ("pub/db/a", "root=any"),
    ("pub/web/new", "root=42"),
    ("pub/web/old", "root=41"),
  ]

  with_images(images, () => {
    var watching = start_watching("approved pub")
    expect watching.output_after(1s)
      == ok("db/a", "any") + drift("web/new", "web/41", changed: ["root"]) + ok("web/old", "web/41")
    scene(edit watching)
  })
}

pub fn check_once() -> CommandResult { run_command("--once approved pub") }

pub type Watching { pub process: HostProcess, bytes_seen: Size = 0 }

pub fn start_watching(arguments: Str) -> Watching { Watching { process: start_command(arguments) } }

// Waits, and returns what has been printed since the last call.
pub fn Watching.output_after(edit self, time: Duration) -> Text {
  wait(time)
  output = @process.stdout()
  copy output[replace(edit @bytes_seen, output.size)..]
}

// Adds a zero byte each second, and returns what the watcher printed meanwhile.
pub fn Watching.output_while_padding(edit self, file: io.File, seconds: Int) -> Text {
  var output = ""
  for _ in 0..seconds {
    file.add(zeros(1))
    output += @output_after(1s)
  }

  output
}

// Writes in place, as `cp` does.
pub fn copy_over(path: Path, bytes: [u8], taking: Duration = 0s) {
  file = io.open_to_write(path)
  file.resize(0)
  _ = tasks.sleep(taking)
  file.add(bytes)
  file.close()
}

// Writes the file outside both folders, and then renames it into place.
pub fn move_in(path: Path, bytes: [u8], staged: Path = "staged-image") {
  io.save(staged, bytes)
  io.rename(staged, path)
}

pub fn swap_folders(first: Path, second: Path, aside: Path = "aside") {
  io.rename(first, aside)
  io.rename(second, first)
  io.rename(aside, second)
}

pub fn write_with_no_event(path: Str, bytes: [u8]) {
  main_host().edit_disk(disk => disk.write_file(path, bytes))
}

pub fn remove_with_no_event(path: Str) {
  main_host().edit_disk(disk => _ = disk.files.swap_remove(path))
}

// The next watch to ask for events is told that some were lost.
pub fn lose_events() {
  Watch.read.answer_next(:ok([Change { id: -1, kind: :events_lost }]))
}

// Makes an image slow to check, as a large one is. Each byte past the first 1,000 takes 1 ms.
pub data SlowParsers {}

pub SlowParsers is Parsers {
  fn parse(self, parser: Parser, head: [u8], file_size: Size) -> Parsers.parse {
    if file_size > 1000 { _ = tasks.sleep(Duration.from_ms(file_size - 1000)) }
    parser.parse(head, file_size)
  }

  forward new, ping
}

// Pads an image so that SlowParsers takes that long over it.
pub fn taking(time: Duration, bytes: [u8]) -> List<u8> {
  bytes + zeros(1000 + time.ms() - bytes.size)
}

// For generated tests. Two of these are just as long as the watcher's own waits.
pub table Pause | time: Duration {
  instant       | 1ms
  settling      | 200ms
  nearly_quiet  | 1800ms
  quiet         | 2s
}

pub const tick = 100ms

pub type Ticks = Int where 1 <= it <= 30
