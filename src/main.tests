// What the tests in command/ share. They run the real main on a simulated machine, with a file for
// each subject.
import server/scenarios { CommandResult, start_command }
import ./samples/drawing { Drawing }
import ./samples/long_barges { barge }

// Runs a scene in which she is in ship.json.
pub fn with_ship(drawn: Drawing, scene: fn()) { with_text(drawn.file(), scene) }

pub fn with_text(file: Str, scene: fn()) {
  scenarios.run(main, autostart: false, files: [("ship.json", file)], scene)
}

pub fn save(name: Str, drawn: Drawing) { scenarios.write_file(name, drawn.file()) }

// Whether a line has just these words, however they're spaced.
pub fn has_line(output: Str, words: Str) -> Bool {
  output.lines().any(line => line.words().list().join(" ") == words)
}

// The cells after the first, in the last row that begins with it.
pub fn cells_after(output: Str, first: Str) -> List<Text> {
  line = output.lines().last_where(row => row.starts_with("{first}  ")) else panic("no such row")
  line.split_text("  ").filter(cell => not cell.is_blank())[1..].map(cell => "{cell.trim()}")
}

pub fn refusal(message: Str) -> CommandResult {
  CommandResult { exit_code: 2, stderr: "flood: {message}\n" }
}

test "a reader that goes away ends the tool with 141" with scenarios {
  with_ship(barge, () => {
    process = start_command("ship.json")
    process.close_output()
    expect process.wait_for_exit(1m) == 141
  })
}
