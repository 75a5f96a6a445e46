// The exit code of a run that prints its results.
import server/scenarios
import ../main { house, house_with_unresolved_yard, plotrules, two_plots }

test "an unresolved box makes the exit code 1" with scenarios {
  result = plotrules(two_plots, house)
  expect result.exit_code == 1 and result.stdout.contains("?1  plot   UNRESOLVED")
}

test "an unresolved box on any plot makes the exit code 1, and nothing else does" with scenarios {
  // The setback leaves nothing of a plot that's 2 m deep. A deeper one has a floor refused.
  depths = [each(2, 8), each(2, 8), each(2, 8)]
  lines = List.filled_by(3, at => "plot p{at} width 10 depth {depths[at]} far 1\n")
  plots = lines.join("")
  expected = if depths.has(2) { 1 } else { 0 }
  expect plotrules(plots, house).exit_code == expected
  expect plotrules(plots, house, "--summary").exit_code == expected
  expect plotrules(plots, house, "--plot p1").exit_code == if depths[1] == 2 { 1 } else { 0 }
}

test "one unresolved box among resolved ones makes the exit code 1" with scenarios {
  result = plotrules(two_plots, house_with_unresolved_yard, "--plot a")
  expect result.exit_code == 1 and result.stdout.contains("?1  yard    UNRESOLVED")
}
