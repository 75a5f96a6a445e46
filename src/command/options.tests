// Reading the options, and refusing their mistakes.
import server/scenarios { run_command }
import ../main { house, is_refusal_with, plotrules, refusal, two_plots, with_files }

test "a draft may make as many boxes as --max-boxes, and not one more" with scenarios {
  // The plot itself counts as one.
  draft = "rule a: plot -> repeat width every 1 as x"
  expect plotrules(two_plots, draft, "--max-boxes 11").exit_code == 1
  expect plotrules(two_plots, draft, "--max-boxes 10").exit_code == 2
}

test "an option that's out of range is refused" with scenarios {
  option = each("--columns 0", "--columns 1001", "--max-boxes 0")
  result = plotrules(two_plots, house, option)
  expect is_refusal_with(result, option.cut(' ').0)
}

test "--plot a --plot b is refused, and doesn't pass for a run of both" with scenarios {
  plots = "plot a width 10 depth 10 far 1\nplot b width 12 depth 10 far 1"
  result = plotrules(plots, "rule air: plot when width > 10 -> open", "--plot a --plot b --summary")
  expect is_refusal_with(result, "--plot was given twice")
}

test "any option that's given twice is refused and named, even with the same value" with scenarios {
  (option, again) = each(
    ("--plot a", "--plot a"),
    ("--floor 0", "--floor=1"),
    ("--summary", "--summary"),
    ("--columns 48", "--columns 48"),
    ("--max-boxes 50", "--max-boxes 60"),
  )
  with_files(two_plots, house, () => {
    result = run_command("{option} plots rules {again}")
    expect is_refusal_with(result, "{option.cut(' ').0} was given twice")
  })
}

test "no option that the help lists can be given twice" with scenarios {
  with_files(two_plots, house, () => {
    lines = run_command("--help").stdout.lines().filter(line => line.starts_with("  --"))
    expect lines.size >= 5
    for line in lines {
      (name, value) = line.trim().cut_text("  ").0.cut(' ')
      option: Text = if value is none { name } else { "{name} 1" }
      expect run_command("plots rules {option} {option}")
        == refusal("{name} was given twice (see --help)")
    }
  })
}
