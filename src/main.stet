// plotrules PLOTS RULES
//
// Applies draft building rules to sample plots, and prints what they would allow.
import cli
import io
import scan
import system
import ./plots
import ./report

// Shows what draft building rules would allow on sample plots.
data Options {
  plots: cli.File,  // the sample plots
}

Options is cli.Cli { plots as "PLOTS" }

// Something is wrong with the planner's files or options.
type BadInput { message: Text }

fn read_file<T: Owned>(file: cli.File, parse: fn(Str) -> T fails scan.ParseError) -> T {
  text = io.read_text(file.path()) catch e { fail BadInput { message: "{e.unquoted()}" } }
  parse(text) catch e {
    fail BadInput { message: "{file}:{e.line}:{e.column}: {e.message}" }
  }
}

fn run(options: Options) -> u8 {
  for plot in read_file(options.plots, text => plots.parse(text)) {
    io.write_stdout(report.heading(plot))
  }

  0
}

fn main() -> u8 {
  options = cli.read<Options>("plotrules") catch e { return cli.report(e) }
  run(options) catch failure {
    match failure {
      BadInput(bad) => io.report(2, "plotrules: {system.unquoted_line(bad.message)}")
      io.Error(lost) => io.report(3, "plotrules: the output is incomplete: {lost}")
    }
  }
}
