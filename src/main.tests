// Runs the real main on a simulated machine. The tests that do so are in end_to_end/, by topic.
import json
import server/scenarios { CommandResult, read_file, run_command, start_command, wait, write_file }
import ./campaign { Campaign }

pub const example: Str = embed "../examples/campaign.json"

// Runs the scene on a machine whose campaign.json is the example.
pub fn with_tool(scene: fn()) {
  scenarios.run(main, autostart: false, files: [("campaign.json", example)], scene)
}

pub fn write_campaign(plan: Campaign) { write_file("campaign.json", json.encode(plan)) }

// Edits campaign.json as text, so it can make a mistake that a Campaign can't hold.
pub fn replace_in_campaign(piece: Str, replacement: Str) {
  written = read_file("campaign.json") else panic("every scene has one")
  expect written.contains(piece)
  write_file("campaign.json", written.replace(piece, replacement))
}

// Runs campaign.json with no ledger.
pub fn run_once() -> CommandResult { run_command("campaign.json --speed 1000000") }

// Runs campaign.json, carrying on from lab.ledger.
pub fn run_today() -> CommandResult {
  run_command("campaign.json --ledger lab.ledger --speed 1000000")
}

// Starts the same at the lab's own speed, at which a run takes six minutes, and waits.
pub fn start_today(time: Duration) -> scenarios.HostProcess {
  process = start_command("campaign.json --ledger lab.ledger --speed 1")
  wait(time)
  process
}

// Expects today's campaign to be refused with this message, and the ledger to be left alone.
pub fn expect_refusal(message: Str) {
  before = read_file("lab.ledger")
  expect run_today() == CommandResult { exit_code: 2, stderr: "labrun: {message}\n" }
  expect read_file("lab.ledger") == before
}
