// Reads back what's printed for generated drafts, as a planner would, and compares it with the
// model's boxes.
import big { Integer }
import ./derive { Derivation }
import ./model { Model, Piece, Sample, Sketch, Small, Waivers, label, run_both, with_and_without }
import ./report
import ./summary

fn decimal(units: Int, places: Size) -> Text {
  one = 10.pow(places)
  "{units / one}.{(units % one).zero_pad(places)}".without_trailing_zeros()
}

fn size_of(piece: Piece) -> Text {
  axes: List<Int> = if piece.is_indoors { [0, 1, 2] } else { [0, 1] }
  axes.map(axis => decimal(piece.size(axis), 3)).join(" × ")
}

fn place_of(piece: Piece) -> Text { "{decimal(piece.low[0], 3)}, {decimal(piece.low[1], 3)}" }

fn chain_of(piece: Piece) -> Text {
  var links = List<Text>(), times = 0
  for at, rule in piece.chain {
    times += 1
    if piece.chain.get(at + 1) == rule { continue }
    links.push(if times == 1 { rule } else { "{rule} ×{times}" })
    times = 0
  }

  if links.is_empty() { "(none)" } else { links.join(" > ") }
}

fn must_be_seen(piece: Piece) -> Bool { piece.state is "built" | "unresolved" }

// What begins at that height, and each floor or unresolved box that passes through it.
fn parts_on_plan(boxes: Model, elevation: Int) -> List<Piece> {
  parts = boxes.pieces.filter(piece => {
    piece.low[2] == elevation and piece.state != "divided"
      or must_be_seen(piece) and piece.low[2] < elevation < piece.high[2]
  })

  parts.sorted_by(part => (part.low[1], part.low[0]))
}

table marking(state: Str) -> (Str, Char) {
  "unresolved" => ("?", '?')
  "refused"    => ("x", 'x')
  "open"       => ("", '·')
  else         => ("", ' ')
}

fn key_of(part: Piece, position: Int) -> Text { "{marking(part.state).0}{position + 1}" }

fn row_of(part: Piece, position: Int, elevation: Int) -> Text {
  state: Text = if part.state == "unresolved" { "UNRESOLVED" } else { part.state }
  origin = if part.low[2] < elevation { " from below" } else { "" }
  figures = "{size_of(part)} {decimal(part.area(), 6)} {place_of(part)}"
  "{key_of(part, position)} {label(part.tier)} {state}{origin} {figures} {chain_of(part)}"
}

// The picture is without its roads, and has the front row first.
data Sheet { elevations: List<Int>, picture: List<List<Char>>, rows: List<Text> }

fn read_sheets(text: Str) -> List<Sheet> {
  text.split_text("\n\n").filter_map(paragraph => {
    lines = paragraph.lines()
    title = if lines[0] == "Ground plan" { "0 m" } else { try lines[0].strip_prefix("Plan at ") }
    heights = title.trim_suffix(" m").split_text(", ").map(metres => millimetres(metres))
    table_at = lines.find_where(line => line.starts_with("Part ")) else panic("a plan has a table")
    drawn = lines[1..table_at].filter(line => not line.contains(" road "))
    some(Sheet {
      elevations: heights,
      picture: drawn.reversed().map(line => line.replace("░", "").trim().char_list()),
      rows: lines[table_at + 1..].map(line => line.words().list().join(" ")),
    })
  })
}

fn millimetres(metres: Str) -> Int {
  (whole, decimals) = metres.cut('.')
  "{whole}{(decimals else "").pad_end(3, '0')}".to_int() else panic("a height is a number")
}

test "the plans and their tables are the model's" (
  sketches: List<Sketch>,
  waivers: Waivers,
  sample: Sample,
) {
  (derivation, boxes) = run_both(sketches, with_and_without(waivers), sample) else return
  sheets = read_sheets(report.describe(derivation, columns: 1))
  var heights = [0] + boxes.pieces.filter(must_be_seen).map(piece => piece.low[2]).sorted()
  heights.dedup()
  expect sheets.flat_map(sheet => sheet.elevations) == heights
  expect sheets[0].elevations == [0]
  for sheet in sheets {
    for elevation in sheet.elevations {
      parts = parts_on_plan(boxes, elevation)
      expect sheet.rows == List.filled_by(parts.size, at => row_of(parts[at], at, elevation))
    }
  }
}

// Gives a report's paragraphs, without their last line ends.
fn paragraphs(text: Str) -> List<Text> { text.trim_end().split_text("\n\n").map(each => "{each}") }

test "one floor's report is the full one, with just the plans where it or an unresolved box begins" (
  sketches: List<Sketch>,
  waivers: Waivers,
  sample: Sample,
  columns: Small,
) {
  (derivation, boxes) = run_both(sketches, with_and_without(waivers), sample) else return
  text = report.describe(derivation, columns)
  (full, sheets) = (paragraphs(text), read_sheets(text))

  // The heights at which each floor begins.
  var starts = Map<Int, Set<Int>>.of_pairs([(0, Set.of([0]))])
  for piece in boxes.pieces {
    if piece.is_indoors {
      starts.get_or_insert(boxes.floors_beneath(piece), Set()).add(piece.low[2])
    }
  }

  unresolved = boxes.pieces.filter(piece => piece.state == "unresolved").map(piece => piece.low[2])

  // The last of these is one that the plot doesn't have.
  for floor in 0..=starts.size {
    var expected: List<Text> = [full[0]]
    if not starts.has(floor) { expected.push("This plot has no floor {floor}.") }
    for height in Set.of(unresolved).union(starts.get(floor) else Set()).keys().sorted() {
      at = sheets.find_where(sheet => sheet.elevations.has(height)) else panic("it has a plan")
      title: Text = if height == 0 { "Ground plan" } else { "Plan at {decimal(height, 3)} m" }
      expected.push(full[1 + at].replace(full[1 + at].lines()[0], title))
    }

    expected.extend(full[1 + sheets.size..])
    expect report.describe(derivation, columns, Integer.from_int(floor))
      == expected.join("\n\n") + "\n"
  }
}

fn is_wall(character: Char) -> Bool { character is '─'..='┼' }

// Finds each part's number, which follows no letter of a label, and gives its column and row.
fn find_numbers(picture: [List<Char>]) -> Map<Int, [Int; 2]> {
  var found = Map<Int, [Int; 2]>()
  for y, row in picture {
    for x in 1..row.size {
      if not row[x].is_digit() or row[x - 1].is_digit() or row[x - 1] == 't' { continue }
      var number = 0
      for character in row[x..] { number = 10 * number + (character.to_digit(10) else break) }
      expect not found.has(number)
      found[number] = [x, y]
    }
  }

  found
}

// Walks from a cell to the first wall.
fn wall_from(picture: [List<Char>], start: [Int; 2], axis: Int, step: Int) -> Int {
  var at = start
  while not is_wall(picture[at[1]][at[0]]) { at[axis] += step }
  at[axis]
}

test "each part is drawn in its place and to scale, with its key and fill, however thin it is" (
  sketches: List<Sketch>,
  waivers: Waivers,
  sample: Sample,
  scale: Small,
) {
  (derivation, boxes) = run_both(sketches, with_and_without(waivers), sample) else return
  columns = scale * scale * scale
  longer_side = max(sample.width.millimetres(), sample.depth.millimetres())
  for sheet in read_sheets(report.describe(derivation, columns)) {
    parts = parts_on_plan(boxes, sheet.elevations[0])
    numbers = find_numbers(sheet.picture)
    expect numbers.size == parts.size

    // For each axis, the edges in millimetres, with where they were drawn.
    var edges: [List<(Int, Int)>; 2] = [
      [(0, 0), (sample.width.millimetres(), sheet.picture[0].size - 1)],
      [(0, 0), (sample.depth.millimetres(), sheet.picture.size - 1)],
    ]

    // For each axis, the far edges of the parts that have only just room for their keys.
    var tight = [Set<Int>(), Set<Int>()]
    for position, part in parts {
      at = numbers.get(position + 1) else panic("part {position + 1} isn't drawn")
      low = [0, 1].map(axis => wall_from(sheet.picture, at, axis, -1))
      high = [0, 1].map(axis => wall_from(sheet.picture, at, axis, 1))
      for axis in 0..2 {
        edges[axis].extend([(part.low[axis], low[axis]), (part.high[axis], high[axis])])
      }

      (key, fill) = (key_of(part, position), marking(part.state).1)
      for axis, key_size in [key.size, 1] {
        if high[axis] - low[axis] - 1 == key_size { tight[axis].add(part.high[axis]) }
      }

      for y in low[1] + 1..high[1] {
        inside = sheet.picture[y][low[0] + 1..high[0]]
        if y == at[1] {
          expect inside.map(character => "{character}").join("").contains(key)
        } else {
          expect inside.all(character => character == fill)
        }
      }
    }

    // An edge is drawn in one place, and edges keep their order.
    for axis, edit along in edges {
      along.sort()
      along.dedup()
      for at in 1..along.size {
        (edge, drawn) = along[at]
        expect along[at - 1].0 < edge and along[at - 1].1 < drawn

        // It's to scale, or as near as a key or the wall before it allows. A row is two columns
        // tall.
        to_scale =
          edge.mul_div(columns, (axis + 1) * longer_side, :half_up) else panic("it's small")
        is_hemmed_in = tight[axis].has(edge) or drawn == along[at - 1].1 + 1
        expect drawn == to_scale or drawn > to_scale and is_hemmed_in
      }
    }
  }
}

test "every unresolved box is reported, and every key in a table is on its plan" (
  sketches: List<Sketch>,
  waivers: Waivers,
  sample: Sample,
  columns: Small,
) {
  (derivation, boxes) = run_both(sketches, with_and_without(waivers), sample) else return
  text = report.describe(derivation, columns * columns)
  var drawn = Set<Text>(), copies = 0, shown = 0
  for line in text.lines() {
    if line.starts_with("Ground plan") or line.starts_with("Plan at") {
      drawn = Set()
      copies = line.count(",") + 1
    } else if line.contains("│") or line.contains("├") {
      drawn.extend(keys_in(line))
    } else if copies > 0 and line.words().first() is some(key) and keys_in(key) == [key] {
      expect drawn.has(key)
      if line.contains("UNRESOLVED") and not line.contains("from below") { shown += copies }
    }
  }

  unresolved = boxes.pieces.count(piece => piece.state == "unresolved")
  listed = (text.cut_text("\nUnresolved\n").1 else "").cut_text("\n\n").0.count("    Rules: ")
  expect shown == unresolved and listed == unresolved
}

// Finds each number that isn't part of a label, with the ? or x before it.
fn keys_in(line: Str) -> List<Text> {
  var keys = List<Text>(), previous = Char(' ')
  for character in line.chars {
    if character.is_digit() {
      if not previous.is_digit() {
        keys.push(if previous is '?' | 'x' | 't' { "{previous}" } else { "" })
      }

      keys[keys.size - 1].push_char(character)
    }

    previous = character
  }

  keys.filter(key => not key.starts_with("t"))
}

fn lines_under(text: Str, title: Str) -> List<Text> {
  section = (text.cut_text("\n{title}\n").1 else "").cut_text("\n\n").0
  section.lines().map(line => "{line.trim().cut_text(" doesn't fit: ").0}")
}

fn entry_for(piece: Piece) -> List<Text> {
  height = if piece.low[2] == 0 { "on the ground" } else { "{decimal(piece.low[2], 3)} m up" }
  [
    "{label(piece.tier)}, {size_of(piece)} m, at ({place_of(piece)}), {height}",
    "Rules: {chain_of(piece)}",
  ]
}

test "each unresolved box and refused floor is listed" (
  sketches: List<Sketch>,
  waivers: Waivers,
  sample: Sample,
) {
  (derivation, boxes) = run_both(sketches, with_and_without(waivers), sample) else return
  var unresolved = List<Text>(), refused = List<Text>()
  for piece in boxes.pieces {
    if piece.state == "unresolved" {
      unresolved.extend(entry_for(piece) + piece.misses.map(miss => "Rule {miss.cut(' ').0}"))
      if piece.misses.is_empty() {
        unresolved.push("There is no rule for the label {label(piece.tier)}.")
      }
    } else if piece.state == "refused" {
      (added, made) = boxes.refusals.get(piece.low) else panic("it was tried")
      [more, total, allowed] = [added, made, sample.allowance()].map(
        area => "{decimal(area, 6)} m²"
      ) else panic("there are three")
      refused.extend(entry_for(piece))
      refused.push("Another {more} would make {total}, and {allowed} is allowed.")
    }
  }

  text = report.describe(derivation, columns: 1)
  expect lines_under(text, "Unresolved") == unresolved
  expect lines_under(text, "Floors not added") == refused
}

type Samples = List<Sample> where 1 <= it.size <= 3

test "the summary names a rule on just the plots whose reports list it as giving way" (
  sketches: List<Sketch>,
  waivers: Waivers,
  samples: Samples,
) {
  exempt = with_and_without(waivers)
  var derivations = List<Derivation>(), listed = List<(Text, Text)>()
  for at, sample in samples {
    // The table's order isn't that of the names.
    name = ["west", "east", "north"][at]
    (derivation, boxes) = run_both(sketches, exempt, sample, name) else continue
    misses =
      boxes.pieces.filter(piece => piece.state != "unresolved").flat_map(piece => piece.misses)
    gave_way = Set.of(
      misses.filter(miss => not miss.ends_with(" condition_false")).map(miss => "{miss.cut(' ').0}")
    )

    text = report.describe(derivation, columns: 1)
    lines = lines_under(text, "Rules that didn't fit, where a later one was used")
    rules = lines.filter_map(line => line.strip_prefix("Rule ").map(rule => "{rule}"))
    expect rules.sorted() == gave_way.keys().sorted()
    for rule in rules { listed.push((rule, name)) }
    derivations.push(derivation)
  }

  draft = model.real_draft(sketches, exempt)
  var expected = ""
  for rule in draft.rules {
    names = listed.filter(pair => pair.0 == rule.name).map(pair => pair.1)
    if names.is_empty() { continue }
    expected.add("Rule {rule.name} didn't fit, and a later one was used, on: {names.join(", ")}\n")
  }

  // No box gets the draft's first rule, so that's always among those never used.
  below_table = summary.of(derivations, draft).lines()[2 + derivations.size..].join("\n")
  expect below_table.starts_with("{expected}Rules never used: x")
}

test "the floor area and each exemption's line are the model's" (
  sketches: List<Sketch>,
  waivers: Waivers,
  sample: Sample,
) {
  (derivation, boxes) = run_both(sketches, waivers, sample) else return
  [built, counted, allowed] = [boxes.built, boxes.counted(), sample.allowance()].map(
    area => decimal(area, 6)
  ) else panic("there are three")
  hundredths = 100 * boxes.counted() / (sample.width.millimetres() * sample.depth.millimetres())
  ratio = "{hundredths / 100}.{(hundredths % 100).zero_pad(2)}"
  var expected =
    "\nFloor area: {built} m² built, {counted} m² counted of {allowed} m² allowed, FAR {ratio}\n"
  for exemption in boxes.exemptions {
    expected.add("Exempt {exemption.labels()}: {decimal(boxes.exempt_under(exemption), 6)} m²")
    expected.add(" of {decimal(boxes.built_under(exemption), 6)} m²")
    if exemption.cap is some(cap) { expected.add(", up to {decimal(sample.cap(cap), 6)} m²") }
    expected.add("\n")
  }

  expect report.describe(derivation, columns: 1).contains("{expected}Height: ")
}
