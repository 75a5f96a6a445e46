// Conditions that ask about other boxes, and the waiting that they cause.
import server/scenarios { CommandResult }
import ../main { plotrules, summary_heading }

test "a plot and its mirror image get the same figures" with scenarios {
  plots = """
    plot west width 16 depth 10 road left 12 allowance 1000
    plot east width 16 depth 10 road right 12 allowance 1000
    """
  draft = """
    rule bays: plot -> repeat width every 4 as bay
    rule corner: bay when touches road -> relabel as shop
    rule buffer: bay when touches shop -> open
    rule homes: bay -> stack 3 floors of 3 as room
    rule shops: shop -> stack 1 floor of 4 as room
    rule use: room -> built
    """
  stdout = """
    {summary_heading}
    west      160        1000       280  1.75       3         9       40        0           0
    east      160        1000       280  1.75       3         9       40        0           0

    """
  expect plotrules(plots, draft, "--summary") == CommandResult { stdout }
}

test "a box that waits sees a later label, and gets the allowance after the others" with scenarios {
  plots = """
    plot roomy width 20 depth 10 allowance 1000
    plot tight width 20 depth 10 allowance 120
    """
  draft = """
    rule parts: plot -> split width into 10 as wing, 4 as gap, 6 as annexe
    rule tall: wing when touches court -> stack 4 floors of 3 as room
    rule low: wing, annexe -> stack 1 floor of 3 as room
    rule name: gap -> relabel as court
    rule air: court -> open
    rule use: room -> built
    """
  stdout = """
    SUMMARY
    Plot   Area m²  Allowed m²  Built m²   FAR  Floors  Height m  Open m²  Refused  Unresolved
    roomy      200        1000       460  2.30       4        12       40        0           0
    tight      200         120        60  0.30       1         3       40        1           0

    """
  expect plotrules(plots, draft, "--summary") == CommandResult { stdout }
}

test "boxes that all wait go by age, so towers can be spaced out" with scenarios {
  draft = """
    rule bays: plot -> repeat width every 4 as bay
    rule spaced: bay when not touches tower -> relabel as mass
    rule between: bay -> open
    rule name: mass -> relabel as tower
    rule up: tower -> stack 2 floors of 3 as room
    rule use: room -> built
    """
  stdout = """
    {summary_heading}
    row       200        1000       240  1.20       2         6       80        0           0

    """
  expect plotrules("plot row width 20 depth 10 allowance 1000", draft, "--summary")
    == CommandResult { stdout }
}

test "a floor touches the air above a neighbouring stack, under the label that it once had"
    with scenarios {
  plots = "plot a width 20 depth 10 far 30"
  draft = """
    exempt balcony
    rule cut: plot -> split width into rest as west, rest as east
    rule low: west -> stack 10 floors of 2 as shop, rest as gap
    rule name: gap -> relabel as refuge
    rule high: refuge -> stack 10 floors of 2 as office
    rule up: east -> stack 15 floors of 3 as storey
    rule view: storey when touches gap and not touches roof -> split depth into rest as flat, 1 as balcony
    rule use: shop, office, storey, flat, balcony -> built
    """
  stdout = """
    SUMMARY
    Plot  Area m²  Allowed m²  Built m²  Exempt m²  Counted m²    FAR  Floors  Height m  Open m²  Refused  Unresolved
    a         200        6000      3500         70        3430  17.15      20        45        0        0           0

    """
  expect plotrules(plots, draft, "--summary") == CommandResult { stdout }
}

test "`touches` misses a neighbour that begins higher up" with scenarios {
  plots = "plot a width 20 depth 10 far 9"
  draft = """
    rule cut: plot -> split width into rest as wing, rest as gap
    rule up: wing -> stack 1 floor of 3 as shop, rest as upper
    rule more: upper -> stack 2 floors of 3 as flat
    rule light: gap when touches flat -> open
    rule infill: gap -> stack 4 floors of 3 as shop
    rule use: shop, flat -> built
    """
  stdout = """
    {summary_heading}
    a         200        1800       700  3.50       4        12        0        0           0
    Rules never used: light

    """
  expect plotrules(plots, draft, "--summary") == CommandResult { stdout }
}

test "`over` isn't true of a wing's label, and the height and floors can be different wings'"
    with scenarios {
  plots = "plot a width 20 depth 10 far 9"
  draft = """
    rule cut: plot -> split width into rest as hall, rest as podium
    rule tall: hall -> stack 1 floor of 12 as room
    rule base: podium -> stack 1 floor of 3 as shop, rest as upper
    rule garden: upper when over podium -> open
    rule homes: upper when over shop -> stack 2 floors of 3 as room
    rule use: room, shop -> built
    """
  stdout = """
    {summary_heading}
    a         200        1800       400  2.00       3        12        0        0           0
    Rules never used: garden

    """
  expect plotrules(plots, draft, "--summary") == CommandResult { stdout }
}
