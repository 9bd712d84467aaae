// These tests run the real main and the real C parser, on a simulated machine.
import server/scenarios { CommandResult, run_command, write_file }
import ./samples { image, zeros }

fn approved() -> List<u8> { image([("boot", "1"), ("kernel", "2"), ("root", "3")]) }

// Runs a test on a machine whose published folder starts with one good image.
fn with_machine(scene: fn()) {
  good = approved()
  scenarios.run(main, autostart: false, files: [("base", good[..]), ("pub/good", good[..])], scene)
}

fn lines(each_line: [Str]) -> Text { each_line.map(line => "{line}\n").join("") }

test "every file that's already there gets one report" with scenarios {
  with_machine(() => {
    write_file("pub/.shuffled", image([("root", "3"), ("boot", "1"), ("kernel", "2")]) + zeros(999))
    write_file("pub/drifted", image([("boot", "1"), ("kernel", "new"), ("debug", "4")]))
    write_file("pub/eu/west/twice", image([("boot", "1"), ("boot", "2")]))
    write_file("pub/a \"note\"\n", "hello")
    expect run_command("base pub") == CommandResult {
      stdout: lines([
        `{"status":"ok","image":".shuffled"}`,
        `{"status":"malformed","image":"a \"note\"\n","reason":"it isn't a fleet image"}`,
        `{"status":"drift","image":"drifted","added":["debug"],"removed":["root"],"changed":["kernel"]}`,
        `{"status":"malformed","image":"eu/west/twice","reason":"the section boot is named twice"}`,
        `{"status":"ok","image":"good"}`,
      ]),
    }
  })
}

fn refusal(exit_code: Int, message: Str) -> CommandResult {
  CommandResult { exit_code, stderr: "digest-watcher: {message}\n" }
}

test "it doesn't start without a sound baseline and a folder" with scenarios {
  with_machine(() => {
    write_file("twice", image([("boot", "1"), ("boot", "1")]))
    expect run_command("twice pub")
      == refusal(2, "can't use the baseline: the section boot is named twice")
    expect run_command("x pub") == refusal(2, `can't use the baseline: "x": no such file or folder`)
    expect run_command("base x") == refusal(1, `"x": no such file or folder`)
    expect run_command("base").exit_code == 2
  })
}
