// What the tests in main_tests/ share. They run the real main on a simulated machine.
import server/scenarios { CommandResult }

pub const three: Str = embed "../boards/three.txt"
pub const empty_row = "........\n"

// The machine has one file, which is the board named three.
pub fn with_tool(scene: fn()) {
  scenarios.run(main, autostart: false, files: [("three", three)], scene)
}

const samples = embed "../test/samples/"

// Returns a board or an expected output, by its path in test/samples/.
pub fn sample(path: Str) -> Text {
  (_, contents) = samples.first_where(((name, _)) => name == path) else panic("it's embedded")
  contents.utf8_lossy()
}

// Cuts what compose printed into a report for each puzzle, which begins with its number.
pub fn reports_in(printed: Str) -> List<Str> { copy printed.split_text("Puzzle ").list()[1..] }

pub fn refusal(exit_code: Int, message: Str) -> CommandResult {
  CommandResult { exit_code, stderr: "cascade: {message}\n" }
}
