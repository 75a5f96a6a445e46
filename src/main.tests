// Helpers and samples for the tests in command/, which has a file for each subject. They run the
// real main on a simulated machine.
import server/scenarios { CommandResult, run_command }

pub fn with_files(plots: Str, draft: Str, scene: fn()) {
  scenarios.run(main, autostart: false, files: [("plots", plots), ("rules", draft)], scene)
}

// Runs the command on these two files, with the options after them.
pub fn plotrules(plots: Str, draft: Str, options: Str = "") -> CommandResult {
  var result = CommandResult {}
  with_files(plots, draft, () => { result = run_command("plots rules {options}") })
  result
}

// A mistake in the files or the options prints a message, and no results.
pub fn refusal(message: Str) -> CommandResult {
  CommandResult { exit_code: 2, stderr: "plotrules: {message}\n" }
}

pub fn is_refusal_with(result: CommandResult, words: Str) -> Bool {
  result.exit_code == 2 and result.stdout == "" and result.stderr.contains(words)
}

// These fit plots whose names have up to four letters.
pub const summary_heading = """
  SUMMARY
  Plot  Area m²  Allowed m²  Built m²   FAR  Floors  Height m  Open m²  Refused  Unresolved
  """

pub const exempt_summary_heading = """
  SUMMARY
  Plot  Area m²  Allowed m²  Built m²  Exempt m²  Counted m²   FAR  Floors  Height m  Open m²  Refused  Unresolved
  """

pub const two_plots = """
  plot a width 10 depth 8 road front 9 allowance 200
  plot b width 5 depth 2 far 1
  """

pub const house_with_unresolved_yard = """
  rule setback: plot -> trim front 2 as yard, rest as house
  rule up: house -> stack floors of 3 as storey
  rule use: storey -> built
  """

pub const house = house_with_unresolved_yard + "\nrule air: yard -> open"

pub const sample_plots: Str = embed "../examples/sample.plots"

pub const sample_draft: Str = embed "../examples/draft.rules"

pub const sample_summary = """
  SUMMARY
  Plot    Area m²  Allowed m²  Built m²   FAR  Floors  Height m  Open m²  Refused  Unresolved
  house       135       202.5       168  1.24       2         6       51        1           0
  corner      720        1440      1365  1.89       5        15      405        2           0
  sliver       42          50         0  0.00       0         0        0        0           1
  Rules never used: full

  """
