// Runs the real main on a simulated machine, where a test can kill it or fill its disk. The year
// group is in the folder y4.
import json
import extra/tui
import server/scenarios { HostProcess, becomes_true, read_file, start_command }
import ./main
import ./year { Year }

pub fn with_saved(contents: Str, scene: fn()) {
  scenarios.run(main.main, autostart: false, files: [("y4/year.json", contents)], scene)
}

pub fn saved() -> Year? { json.try_decode<Year>(try read_file("y4/year.json")) }

pub fn saved_text() -> Text { read_file("y4/year.json") else panic("nothing is saved") }

pub fn open_table() -> HostProcess {
  table = start_command("y4", has_terminal: true)
  press(table, "", "unplaced")
  table
}

pub fn screen(process: HostProcess) -> Text {
  var pane = tui.Pane.new(80, 24, 0)
  _ = pane.push(process.terminal_output().bytes)
  pane.frame(0).text()
}

// Types the keys, and waits for the screen to show the text.
pub fn press(process: HostProcess, keys: Str, expected: Str) {
  process.type_text(keys)
  expect becomes_true(5s, () => screen(process).contains(expected))
}
