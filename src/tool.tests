// Ways for other tests to run the real main on a simulated machine.
import server/scenarios { run_command }
import ./main as kindly
import ./reading { paragraphs }

pub fn with_tool(scene: fn()) { scenarios.run(kindly.main, autostart: false, scene) }

// What the command prints, without its line breaks.
pub fn printed(command: Str) -> Text { paragraphs(run_command(command).stdout).join(" ") }
