// Runs generated drafts through the real code, and through a slow, plain model that's written from
// README.md and shares nothing with it.
import ./derive { Derivation }
import ./plots
import ./report
import ./rules
import ./totals

type Small = Int where 1 <= it <= 4
type Wall = front | rear | left | right
type Way = width | depth

// The spare millimetres make shares come out uneven.
data Extent { metres: Metres, spare: Spare }
type Metres = Int where 1 <= it <= 12
type Spare = Int where 0 <= it <= 2
type Limit = allowance(u8) | far(Small)
data Sample { width: Extent, depth: Extent, roads: [Small?; 4], limit: Limit }

fn Extent.millimetres(self) -> Int { @metres * 1000 + @spare }

fn Extent.text(self) -> Text { "{@metres}.00{@spare}" }

fn Sample.text(self) -> Text {
  roads = Wall.all.filter_map(wall => @roads[Int(wall)].map(width => "road {wall} {width}"))
  limit: Text = match @limit {
    :allowance(area) => "allowance {area}"
    :far(ratio) => "far {ratio}"
  }

  "plot a width {@width.text()} depth {@depth.text()} {roads.join(" ")} {limit}"
}

fn Sample.area(self) -> Int { @width.millimetres() * @depth.millimetres() }

fn Sample.allowance(self) -> Int {
  match @limit {
    :allowance(area) => Int(area) * 1_000_000
    :far(ratio) => ratio * @area()
  }
}

// A rule only makes later labels than its own, so every draft ends. Label 0 is the plot.
type Tier = Int where 0 <= it <= 4
type Jump = Int where 1 <= it <= 2

type Measure =
  | number(Small)
  | width
  | depth
  | area
  | level
  | elevation
  | built
  | covered
  | quarters_allowed(Small)
  | plot_width
  | plot_depth
  | plot_area
  | road(Wall)
  | setback(Wall)

table Relation | symbol: Str {
  less         | "<"
  at_most      | "<="
  equal        | "="
  unequal      | "!="
  at_least     | ">="
  greater      | ">"
}

type Test = compare(Measure, Relation, Measure) | on_road(Wall?) | beside(Tier, Wall?) | over(Tier)

type When = always | given(Test) | unless(Test) | both(Test, Test) | either(Test, Test)
type Do = trim(Wall, Small) | split(Way, Small) | repeat(Way) | stack(Small, Small) | open | built
data Sketch { tier: Tier, when: When, action: Do, first: Jump, second: Jump }

fn label(tier: Int) -> Text {
  if tier == 0 { "plot" } else { "t{tier}" }
}

fn Measure.words(self) -> Text {
  match self {
    :number(number) => "{number}"
    :quarters_allowed(quarters) => "{quarters} / 4 * allowance"
    :road(wall) => "road.{wall}"
    :setback(wall) => "setback.{wall}"
    else => "{self}".replace("_", ".")
  }
}

fn at_wall(wall: Wall?) -> Text { wall.map(named => " at {named}") else "" }

fn Test.words(self) -> Text {
  match self {
    :compare(left, relation, right) => "{left.words()} {relation.symbol} {right.words()}"
    :on_road(wall) => "touches road{at_wall(wall)}"
    :beside(tier, wall) => "touches {label(tier + 1)}{at_wall(wall)}"
    :over(tier) => "over {label(tier + 1)}"
  }
}

fn Sketch.text(self, name: Int) -> Text {
  condition: Text = match @when {
    :always => ""
    :given(only) => "when {only.words()}"
    :unless(only) => "when not {only.words()}"
    :both(one, other) => "when {one.words()} and {other.words()}"
    :either(one, other) => "when {one.words()} or {other.words()}"
  }

  (first, second) = (label(@tier + @first), label(@tier + @second))
  action: Text = match @action {
    :trim(wall, size) => "trim {wall} {size} as {first}, rest as {second}"
    :split(way, shares) => "split {way} into 1 share as {first}, {shares} shares as {second}"
    :repeat(way) => "repeat {way} every 3 as {first}, rest as {second}"
    :stack(count, height) => "stack {count} floors of {height} as {first}, rest as {second}"
    :open => "open"
    :built => "built"
  }

  "rule r{name}: {label(@tier)} {condition} -> {action}\n"
}

// Every tier ends with rules that nearly always fit, so that a short list still makes a building.
fn with_fallbacks(sketches: [Sketch]) -> List<Sketch> {
  actions: List<Do> = [:repeat(:width), :split(:depth, 2), :stack(2, 3), :repeat(:depth), :built]
  sketches + List.filled_by(5, tier => Sketch {
    tier,
    when: :always,
    action: actions[tier],
    first: 1,
    second: 1,
  })
}

fn run_real(draft: [Sketch], sample: Sample) -> Derivation {
  // Nothing has the label `spare`. This only lets any condition name any tier.
  var text = "rule x: spare -> split width into 1 as t1, 1 as t2, 1 as t3, 1 as t4, 1 as t5\n"
  for name, sketch in draft { text.add(sketch.text(name)) }
  derive.derive(plots.parse(sample.text())[0], rules.parse(text), max_boxes: 100_000)
}

// The corners are in millimetres, as left to right, front to rear and upward.
data Piece {
  low: [Int; 3],
  high: [Int; 3],
  tier: Int,
  chain: List<Text> = [],
  is_indoors: Bool = false,
  state: Text = "waiting",
  stack: (Sketch, Int)? = none,  // its rule, and how many floors are still to come
}

type Model { sample: Sample, pieces: List<Piece>, built: Int = 0 }

fn wall_axis(wall: Wall) -> Int {
  if wall is :left | :right { 0 } else { 1 }
}

fn Piece.area(self) -> Int { (@high[0] - @low[0]) * (@high[1] - @low[1]) }

// Returns whether this piece's far face on that axis shares some area with the other's near face.
fn Piece.meets(self, other: Piece, axis: Int) -> Bool {
  @high[axis] == other.low[axis]
    and [0, 1, 2].all(i => i == axis or max(@low[i], other.low[i]) < min(@high[i], other.high[i]))
}

fn Model.setback(self, piece: Piece, wall: Wall) -> Int {
  match wall {
    :front => piece.low[1]
    :rear => @sample.depth.millimetres() - piece.high[1]
    :left => piece.low[0]
    :right => @sample.width.millimetres() - piece.high[0]
  }
}

// Counts what's on the ground and indoors, without a running total.
fn Model.covered(self) -> Int {
  ground = @pieces.filter(piece => piece.low[2] == 0 and piece.state != "divided")
  ground.filter(piece => piece.is_indoors).sum(piece => piece.area())
}

fn Model.floors_beneath(self, piece: Piece) -> Int {
  @pieces.count(other => {
    other.is_indoors
      and other.state != "divided"
      and other.high[2] <= piece.low[2]
      and [0, 1].all(i => other.low[i] <= piece.low[i] < other.high[i])
  })
}

// In millionths, so that lengths, areas and plain numbers can all be compared.
fn Model.value(self, piece: Piece, measure: Measure) -> Int {
  match measure {
    :number(number) => number * 1_000_000
    :width => (piece.high[0] - piece.low[0]) * 1000
    :depth => (piece.high[1] - piece.low[1]) * 1000
    :area => piece.area()
    :level => @floors_beneath(piece) * 1_000_000
    :elevation => piece.low[2] * 1000
    :built => @built
    :covered => @covered()
    :quarters_allowed(_) => @sample.allowance()
    :plot_width => @sample.width.millimetres() * 1000
    :plot_depth => @sample.depth.millimetres() * 1000
    :plot_area => @sample.area()
    :road(wall) => (@sample.roads[Int(wall)] else 0) * 1_000_000
    :setback(wall) => @setback(piece, wall) * 1000
  }
}

fn Model.in_quarters(self, piece: Piece, measure: Measure) -> Int {
  @value(piece, measure) * if measure is :quarters_allowed(quarters) { quarters } else { 4 }
}

fn walls(only: Wall?) -> List<Wall> { Wall.all.filter(wall => only is none or only == wall) }

fn Model.passes(self, piece: Piece, question: Test) -> Bool {
  match question {
    :compare(one, relation, other) => {
      (left, right) = (@in_quarters(piece, one), @in_quarters(piece, other))
      match relation {
        :less => left < right
        :at_most => left <= right
        :equal => left == right
        :unequal => left != right
        :at_least => left >= right
        :greater => left > right
      }
    }
    :on_road(only) =>
      walls(only).any(wall => @sample.roads[Int(wall)] is not none and @setback(piece, wall) == 0)
    :over(tier) => @pieces.any(other => other.tier == tier + 1 and other.meets(piece, 2))
    :beside(tier, only) => walls(only).any(wall => @pieces.any(other => {
      (near, far) = if wall is :front | :left { (other, piece) } else { (piece, other) }
      other.tier == tier + 1 and near.meets(far, wall_axis(wall))
    }))
  }
}

fn Model.holds(self, piece: Piece, when: When) -> Bool {
  match when {
    :always => true
    :given(only) => @passes(piece, only)
    :unless(only) => not @passes(piece, only)
    :both(one, other) => @passes(piece, one) and @passes(piece, other)
    :either(one, other) => @passes(piece, one) or @passes(piece, other)
  }
}

fn Piece.slice(self, axis: Int, from: Int, to: Int, tier: Int) -> Piece {
  var piece = Piece { ..self, tier, state: "waiting", stack: none }
  piece.low[axis] = from
  piece.high[axis] = to
  piece
}

// Returns none if the rule doesn't fit.
fn Piece.cut_up(self, sketch: Sketch) -> List<Piece>? {
  (first, second) = (sketch.tier + sketch.first, sketch.tier + sketch.second)
  axis = match sketch.action {
    :trim(wall, _) => wall_axis(wall)
    :split(way, _) | :repeat(way) => if way is :width { 0 } else { 1 }
    else => return none
  }

  (low, high) = (@low[axis], @high[axis])
  var ranges = List<(Int, Int, Int)>()
  if sketch.action is :trim(wall, size) {
    if size * 1000 >= high - low { return none }
    ranges = if wall is :front | :left {
      [(low, low + size * 1000, first), (low + size * 1000, high, second)]
    } else {
      [(high - size * 1000, high, first), (low, high - size * 1000, second)]
    }
  } else if sketch.action is :split(_, shares) {
    at = low + (2 * (high - low) + shares + 1) / (2 * (shares + 1))
    ranges = [(low, at, first), (at, high, second)]
  } else {
    count = (high - low) / 3000
    if count == 0 { return none }
    for i in 0..count { ranges.push((low + i * 3000, low + (i + 1) * 3000, first)) }
    ranges.push((low + count * 3000, high, second))
  }

  ranges.filter(range => range.0 < range.1).map(range => @slice(axis, range.0, range.1, range.2))
}

fn Model.add_floor(edit self, take piece: Piece, sketch: Sketch, count: Int) -> Text {
  :stack(_, height) = sketch.action else panic("only a stack adds floors")
  if @built + piece.area() > @sample.allowance() { return "refused" }
  @built += piece.area()
  top = piece.low[2] + height * 1000
  @pieces.push(Piece {
    ..piece.slice(2, piece.low[2], top, sketch.tier + sketch.first),
    is_indoors: true,
  })

  var above = piece.slice(2, top, piece.high[2], sketch.tier)
  if count > 1 { above.stack = (sketch, count - 1) } else { above.tier += sketch.second }
  @pieces.push(above)
  "divided"
}

// Returns the piece's new state and chain.
fn Model.develop(edit self, take piece: Piece, draft: [Sketch]) -> (Text, List<Text>) {
  if piece.stack is some((sketch, count)) { return (@add_floor(piece, sketch, count), piece.chain) }
  for name, sketch in draft {
    if sketch.tier != piece.tier or not @holds(piece, sketch.when) { continue }
    ruled = Piece { ..piece, chain: piece.chain + ["r{name}"] }
    state: Text = match sketch.action {
      :open if not piece.is_indoors => "open"
      :built if piece.is_indoors => "built"
      :stack(count, _) if not piece.is_indoors => @add_floor(ruled, sketch, count)
      else => {
        @pieces.append(ruled.cut_up(sketch) else continue)
        "divided"
      }
    }

    return (state, ruled.chain)
  }

  ("unresolved", piece.chain)
}

fn run_model(draft: [Sketch], sample: Sample) -> Model {
  high = [sample.width.millimetres(), sample.depth.millimetres(), 1_000_000_000]
  var model = Model { sample, pieces: [Piece { low: [0, 0, 0], high, tier: 0 }] }
  loop {
    at = model.pieces.find_min_by(piece => (piece.state != "waiting", piece.low[2]))
      else return model
    if model.pieces[at].state != "waiting" { return model }
    (state, chain) = model.develop(model.pieces[at], draft)
    model.pieces[at].state = state
    model.pieces[at].chain = chain
  }
}

test "every box, its state and its chain are the model's" (sketches: List<Sketch>, sample: Sample) {
  draft = with_fallbacks(sketches)
  site = run_real(draft, sample).layout
  model = run_model(draft, sample)
  expect site.built == model.built and site.shapes.size == model.pieces.size
  for id, piece in model.pieces {
    shape = site.shapes[id]
    spans = [shape.block.width, shape.block.depth, shape.block.height]
    expect spans.map(span => span.start) == piece.low and spans.map(span => span.end) == piece.high
    expect shape.label == label(piece.tier) and "{shape.fate}".starts_with(piece.state)
    expect shape.level == model.floors_beneath(piece)
    expect site.chain(id).join(" ") == piece.chain.join(" ")
  }
}

test "the totals are the model's" (sketches: List<Sketch>, sample: Sample) {
  draft = with_fallbacks(sketches)
  site = run_real(draft, sample).layout
  sums = totals.of(site)
  parts = run_model(draft, sample).pieces.filter(piece => piece.state != "divided")
  ground = parts.filter(part => part.low[2] == 0)
  expect site.covered == ground.filter(part => part.is_indoors).sum(part => part.area())
  expect sums.open_ground == ground.filter(part => part.state == "open").sum(part => part.area())
  expect site.covered + sums.open_ground + sums.refused_ground + sums.unresolved_ground
    == sample.area()
  expect sums.height == (parts.map(part => part.low[2]).max() else 0)
  expect sums.unresolved == parts.count(part => part.state == "unresolved")
}

test "every unresolved box is reported, and every key in a table is on its plan" (
  sketches: List<Sketch>,
  sample: Sample,
  columns: Small,
) {
  draft = with_fallbacks(sketches)
  text = report.describe(run_real(draft, sample), columns * columns)
  var drawn = Set<Text>(), copies = 0, shown = 0
  for line in text.lines() {
    if line.starts_with("Ground plan") or line.starts_with("Plan at") {
      drawn = Set()
      copies = line.count(",") + 1
    } else if line.contains("│") or line.contains("├") {
      drawn.extend(keys_in(line))
    } else if copies > 0 and line.words().first() is some(key) and keys_in(key) == [key] {
      expect drawn.has(key)
      if line.contains("UNRESOLVED") and not line.contains("from below") { shown += copies }
    }
  }

  unresolved = run_model(draft, sample).pieces.count(piece => piece.state == "unresolved")
  listed = (text.cut_text("\nUnresolved\n").1 else "").cut_text("\n\n").0.count("    Rules: ")
  expect shown == unresolved and listed == unresolved
}

// Finds each number that isn't part of a label, with the ? or x before it.
fn keys_in(line: Str) -> List<Text> {
  var keys = List<Text>(), previous = Char(' ')
  for character in line.chars {
    if character.is_digit() {
      if not previous.is_digit() {
        keys.push(if previous is '?' | 'x' | 't' { "{previous}" } else { "" })
      }

      keys[keys.size - 1].push_char(character)
    }

    previous = character
  }

  keys.filter(key => not key.starts_with("t"))
}
