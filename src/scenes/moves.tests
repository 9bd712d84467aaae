// What generated tests do to the two folders.
import file_details
import io
import system
import tasks
import server/scenarios { read_file_bytes }
import ../samples { zeros }
import ./machine { Pause, copy_over, move_in, packed, swap_folders }

// What a file may hold. The last two are malformed, as is the one before them if it's renamed.
pub table Build | sections: Str {
  approved      | "boot=1 kernel=2 root=3"
  rearranged    | "root=3 boot=1 kernel=2"
  drifted       | "boot=1 kernel=2 root=4"
  rebuilt       | "boot=2 kernel=2 root=4"
  minimal       | "boot=1 kernel=2"
  debugging     | "boot=1 debug=1 kernel=2 root=4"
  old_approved  | "boot=1 kernel=2 rootfs=3"
  old_rebuilt   | "system=4 boot=2 kernel=2"
  two_names     | "kernel=2 root=3 rootfs=3"
  repeated      | "boot=1 kernel=2 root=3 boot=1"
  cut_short     | "boot=1 kernel=2 root=3"
}

pub fn Build.bytes(self) -> List<u8> {
  whole = packed(@sections)
  match self {
    :rearranged => whole + zeros(9)
    :cut_short => copy whole[..whole.size - 1]
    else => whole
  }
}

pub table Side | top: Str {
  approved     | "approved"
  published    | "pub"
}

pub fn Side.path(self, name: Str) -> Path { system.any_path("{@top}/{name}") }

pub table Kind | folder: Str {
  any          | ""
  web          | "web/"
  web_eu       | "web/eu/"
  web2         | "web2/"
  web2_eu      | "web2/eu/"
}

pub table Number | file: Str {
  nine           | "9"
  ten            | "10"
}

// With so few spots, generated moves often meet.
pub data Spot { kind: Kind, number: Number = :nine }

pub fn Spot.name(self) -> Text { "{@kind.folder}{@number.file}" }

pub fn Spot.path(self, side: Side) -> Path { side.path(@name()) }

pub fn all_spots() -> List<Spot> {
  Kind.all
    .flat_map(kind => Number.all.map(number => Spot { kind, number }))
    .sorted_by(spot => spot.name())
}

pub fn build_at(side: Side, name: Str) -> Build? {
  bytes = try read_file_bytes("{side.top}/{name}")
  Build.all.first_where(build => build.bytes() == bytes) else panic("nobody wrote that")
}

pub type Move =
  | replace(Spot, Build)
  | rewrite(Spot, Build, before_closing: Pause?)
  | rename(Spot, Spot)
  | link(Spot, Spot)
  | remove(Spot)
  | swap_folders
  | remove_folder
  | pause(Pause)

// One whose lines all come within a second of its end, and none before.
pub type PromptMove = Move where it is not (:link(_, _) | :pause(_) | :rewrite(_, _, some(:quiet)))

pub fn Move.run(self, side: Side) {
  for folder in ["web/eu", "web2/eu"] { io.make_folders(side.path(folder)) }
  match self {
    :replace(spot, build) => move_in(spot.path(side), build.bytes(), staged: "./staged-{side.top}")
    :rewrite(spot, build, pause) =>
      copy_over(spot.path(side), build.bytes(), taking: pause?.time else 0s)
    :rename(from, to) => if io.exists(from.path(side)) { io.rename(from.path(side), to.path(side)) }
    :link(from, to) => if io.exists(from.path(side)) and not io.exists(to.path(side)) {
      file_details.make_hard_link(from.path(side), to.path(side))
    }
    :remove(spot) => io.remove(spot.path(side))
    :swap_folders => swap_folders(side.path("web"), side.path("web2"), aside: "./aside-{side.top}")
    :remove_folder => io.remove_tree(side.path("web"))
    :pause(pause) => _ = tasks.sleep(pause.time)
  }
}
