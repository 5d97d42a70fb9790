// The tests in this folder run the real main on a simulated machine. Each file has one subject.
import server/scenarios { run_command }
import ../main

pub fn with_tool(scene: fn()) { scenarios.run(main.main, autostart: false, scene) }

pub fn printed(arguments: Str) -> Text {
  result = run_command(arguments)
  expect result.exit_code == 0 and result.stderr == ""
  result.stdout
}

// The tips of three seeds that have no offshoots, and follow their patches exactly.
pub fn three_seeds(options: Str) -> Text {
  printed("--seeds 3 --generations 0 --spread 0 --tips {options}")
}

const drawings = embed "expected/"

// A whole SVG, from the folder expected/.
pub fn expected(name: Str) -> Text {
  (_, contents) = drawings.first_where(((file, _)) => file == name) else panic("{name} is missing")
  contents.utf8() else panic("{name} isn't text")
}
