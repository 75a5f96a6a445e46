// plotrules PLOTS RULES
//
// Applies draft building rules to sample plots, and prints what they would allow.
import cli
import io
import scan
import system
import ./derive { Stopped }
import ./plans { FloorNumber }
import ./plots { Plot }
import ./report
import ./rules
import ./summary

// Shows what draft building rules would allow on sample plots.
data Options {
  plots: cli.File,                // the sample plots
  rules: cli.File,                // the draft rules
  plot: Text?,                    // try only this plot
  floor: FloorNumber?,            // draw only floor N (0 is the ground) and what's unresolved
  summary: Bool,                  // print only the table that compares the plots
  columns: DrawingWidth = 48,     // draw a plot's longer side N characters long
  max_boxes: MaxBoxes = 100_000,  // stop a draft that makes more than N boxes on one plot
}

type DrawingWidth = Int where 1 <= it <= 1000
type MaxBoxes = Int where it >= 1

Options is cli.Cli {
  plots as "PLOTS", rules as "RULES", plot as "--plot NAME", floor as "--floor N"
}

// Something is wrong with the planner's files or options.
type BadInput { message: Text }

fn read_file<T: Owned>(file: cli.File, parse: fn(Str) -> T fails scan.ParseError) -> T {
  text = io.read_text(file.path()) catch e { fail BadInput { message: "{e.unquoted()}" } }

  // A line ends in LF, CR LF or a lone CR, but a Scanner's comments and line numbers know only LF.
  parse(text.replace("\r\n", "\n").replace("\r", "\n")) catch e {
    fail BadInput { message: "{file}:{e.line}:{e.column}: {e.message}" }
  }
}

fn chosen_plots(options: Options) -> List<Plot> {
  all = read_file(options.plots, text => plots.parse(text))
  name = options.plot else return all
  plot = all.first_where(plot => plot.name == name)
    else fail BadInput { message: "{options.plots} has no plot named {name}" }
  [plot]
}

fn explain(stop: Stopped, plot: Plot, options: Options) -> BadInput {
  what: Text = match stop.cause {
    :division_by_zero => "divides by zero"
    :too_high => "stacks floors to 1,000 km or more"
    :too_many_boxes => "goes past {options.max_boxes} boxes (see --max-boxes)"
  }

  culprit = stop.rule.map(rule => "rule {rule}") else "this exemption's cap"
  BadInput { message: "{options.rules}:{stop.line}: on plot {plot.name}, {culprit} {what}" }
}

fn run(options: Options) -> u8 {
  // The exit code is 1 if a box is unresolved on any plot in the summary, and otherwise 0.
  claim if succeeds {
    any summary.of(derivations, _) returned _ {
      result == if are_all_resolved(derivations) { 0 } else { 1 }
    }
  }

  // The summary has every plot that was chosen.
  claim before summary.of(derivations, _) {
    any chosen_plots(_) returned samples {
      derivations.size == samples.size
        and every at, plot in samples { derivations[at].plot == plot }
    }
  }

  samples = chosen_plots(options)
  draft = read_file(options.rules, text => rules.parse(text))

  // A draft that has to be stopped on any plot prints no results.
  var derivations = List<derive.Derivation>()
  for at, plot in samples {
    invariant derivations.size == at
      and every done in 0..at { derivations[done].plot == samples[done] }

    derivations.push(derive.derive(plot, draft, options.max_boxes) catch stop {
      fail explain(stop, plot, options)
    })
  }

  if not options.summary {
    io.write_stdout(report.legend + "\n")
    for derivation in derivations {
      io.write_stdout(report.describe(derivation, options.columns, options.floor) + "\n")
    }
  }

  io.write_stdout(summary.of(derivations, draft))
  if derivations.any(derivation => derivation.has_unresolved()) { 1 } else { 0 }
}

spec fn are_all_resolved(derivations: [derive.Derivation]) -> Bool {
  every derivation in derivations {
    every shape in derivation.layout.shapes { shape.fate is not :unresolved }
  }
}

fn read_options() -> Options {
  options = cli.read<Options>("plotrules", reject_repeats: true)

  // That still lets a flag be given twice. No option's value can begin with two dashes by itself.
  var seen = Set<Text>()
  for argument in Env.args() {
    word: Text = "{argument}"
    if word == "--" { break }
    if word.starts_with("--") and seen.has(word) {
      fail cli.invalid("plotrules", "{system.unquoted_line(word)} was given twice")
    }

    seen.add(word)
  }

  options
}

fn main() -> u8 {
  options = read_options() catch e { return cli.report(e) }
  run(options) catch failure {
    match failure {
      BadInput(bad) => io.report(2, "plotrules: {system.unquoted_line(bad.message)}")
      io.Error(lost) => io.report(3, "plotrules: the output is incomplete: {lost}")
    }
  }
}
