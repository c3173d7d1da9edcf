// Runs the real main on a simulated machine, for any test of what the whole command prints.
import server/scenarios { CommandResult, run_command, write_file }
import ./main

// Runs the scene on a machine that has this text in the file named degree.
pub fn with_degree(text: [u8], scene: fn()) {
  scenarios.run(main.main, autostart: false, files: [("degree", text)], scene)
}

pub fn run_plan(text: Str, flags: Str = "") -> CommandResult {
  write_file("plan", text)
  run_command("degree plan {flags}")
}

pub fn run_decisions(plan_text: Str, decisions: Str, flags: Str = "") -> CommandResult {
  write_file("decisions", decisions)
  run_plan(plan_text, "--decisions decisions {flags}")
}
