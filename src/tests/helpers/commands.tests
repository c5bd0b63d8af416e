// Helpers that run keepsave's commands and read what they print.
import server/scenarios { CommandResult, run_command, write_file }
import ./disk { chmod }

// Runs a command that has to succeed, and returns what it printed.
pub fn output_of(arguments: Str, input: Str = "") -> Text {
  outcome = run_command(arguments, input: input)
  expect outcome.stderr == "" and outcome.exit_code == 0
  outcome.stdout
}

pub fn save(contents: Str) -> Text { output_of("save doc", contents) }

pub fn keep(contents: Str) -> Text {
  write_file("doc", contents)
  output_of("keep doc")
}

// Starts a command, and kills it as soon as `is_time` holds, while it's waiting for the disk.
pub fn kill_when(arguments: Str, input: Str, is_time: fn() -> Bool) {
  process = scenarios.start_command(arguments, piped_input: input.bytes)
  while not is_time() { expect process.wait_for_exit(1ms) is none }
  scenarios.kill()
}

// Runs a save that backs up the file, and then can't replace it.
pub fn fail_to_save() {
  chmod("doc", 0o444)
  expect run_command("save doc", input: "never saved\n").stderr.contains("denied")
  chmod("doc", 0o644)
}

pub fn refusal(message: Str) -> CommandResult {
  CommandResult { exit_code: 1, stderr: "keepsave: {message}\n" }
}

// The line that ends a command's output if the backups that have to stay don't fit.
pub fn over_budget(used: Int, budget: Int) -> Text {
  "backups use {used} B, over the budget of {budget} B, "
    + "since the newest backup and protected ones always stay"
}

// What a command prints on standard error when it meets a damaged copy.
pub fn warning(number: Int) -> Text {
  "keepsave: doc.backups/{number} has changed since it was kept; put it back or move it away\n"
}

// Runs a command that has to succeed and name just this damaged copy, and returns what it printed.
pub fn output_despite(damaged: Int, arguments: Str, input: Str = "") -> Text {
  outcome = run_command(arguments, input: input)
  expect outcome.stderr == warning(damaged) and outcome.exit_code == 0
  outcome.stdout
}

pub fn listed() -> List<Text> { rows_of(output_of("list doc")) }

// A listing's rows, without the heading, the total, the times or the padding.
pub fn rows_of(listing: Str) -> List<Text> {
  rows = listing.lines()
  rows[1..rows.size - 1].map(row => {
    row.words().filter(word => word.count("-") != 2 and word.count(":") != 2).join(" ")
  })
}

pub fn listed_numbers() -> List<Int> { listed().filter_map(row => row.cut(' ').0.to_int()) }

// The backups that a command's output calls protected.
pub fn called_protected(output: Str) -> List<Int> {
  output.lines().filter_map(line => {
    if line.ends_with("(protected)") { return line.words().first()?.to_int() }
    (try line.strip_suffix(" is protected")).words().last()?.to_int()
  })
}

pub fn removals(numbers: [Int]) -> Text {
  numbers.map(number => "removed backup {number}\n").join("")
}

// How a prune ends that removes some backups, and leaves others for these reasons.
pub fn partly_pruned(removed: [Int], left: [(Int, Text)]) -> CommandResult {
  complaints = left.map(((number, why)) => "keepsave: left backup {number}: {why}\n")
  CommandResult { exit_code: 1, stdout: removals(removed), stderr: complaints.join("") }
}

pub const why_protected = "it's protected until you release it"
pub const why_undo = "it undoes the latest save, so it stays until the file changes again"

pub fn why_damaged(number: Int) -> Text { warning(number).trim_prefix("keepsave: ").trim() }
