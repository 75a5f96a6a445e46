// Files whose lines end in LF, CR LF or a lone CR.
import server/scenarios { CommandResult }
import ../main { plotrules, refusal, sample_draft, sample_plots, sample_summary, summary_heading }

table LineEnd | written: Str {
  lf          | "\n"
  cr          | "\r"
  cr_lf       | "\r\n"
}

// Ends the lines with each of these in turn.
fn with_line_ends(text: Str, ends: [LineEnd]) -> Text {
  var written = ""
  for at, line in text.lines() {
    end = ends[at % ends.size]

    // An LF straight after a CR would make one line's end of the two.
    if line.is_empty() and end is :lf and written.ends_with("\r") { written.add(" ") }
    written.add(line + end.written)
  }

  written
}

test "a comment ends at a lone CR" with scenarios {
  plots = "plot a width 10 depth 10 allowance 100 # first\rplot b width 10 depth 20 allowance 100\r"
  draft = "# all open\rrule air: plot -> open\r"
  stdout = """
    {summary_heading}
    a         100         100         0  0.00       0         0      100        0           0
    b         200         100         0  0.00       0         0      200        0           0

    """
  expect plotrules(plots, draft, "--summary") == CommandResult { stdout }
}

test "results and line numbers are the same, however the lines end" with scenarios {
  ends = [each(LineEnd.all), each(LineEnd.all)]

  // These are added to the examples, which have comments and blank lines.
  (plot, rule, message) = each(
    ("# no more", "# no more", ""),
    ("plot z # wide?\n  depth 2", "", "plots:19:3: expected `width`"),
    ("", "rule z: # for?\n  -> open", "rules:31:3: expected a label"),
    ("", "rule z: plot when 1 / 0 > 0 -> open", "rules:30: on plot sliver, rule z divides by zero"),
  )
  plots = with_line_ends(sample_plots + plot, ends)
  draft = with_line_ends(sample_draft + rule, ends)
  expect plotrules(plots, draft, "--summary")
    == if message.is_empty() {
      CommandResult { exit_code: 1, stdout: sample_summary }
    } else {
      refusal(message)
    }
}
