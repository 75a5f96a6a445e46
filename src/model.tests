// Runs generated drafts through the real code, and through a slow, plain model that's written from
// README.md and shares nothing with it.
import ./derive { Derivation }
import ./plots
import ./report
import ./rules
import ./totals

type Small = Int where 1 <= it <= 4
type Wall = front | rear | left | right
type Way = width | depth

// A rule only makes later labels than its own, so every draft ends. Label 0 is the plot.
type Tier = Int where 0 <= it <= 4
type Jump = Int where 1 <= it <= 2

type When = always | wider(Small) | built_under(Small) | on_road | beside(Tier, Wall) | over(Tier)
type Do = trim(Wall, Small) | split(Way, Small) | repeat(Way) | stack(Small, Small) | open | built
data Sketch { tier: Tier, when: When, action: Do, first: Jump, second: Jump }

fn label(tier: Int) -> Text {
  if tier == 0 { "plot" } else { "t{tier}" }
}

fn Sketch.text(self, name: Int) -> Text {
  condition: Text = match @when {
    :always => "1 = 1"
    :wider(size) => "width > {size}"
    :built_under(quarters) => "built < {quarters} / 4 * allowance"
    :on_road => "touches road"
    :beside(tier, wall) => "touches {label(tier + 1)} at {wall}"
    :over(tier) => "over {label(tier + 1)}"
  }

  (first, second) = (label(@tier + @first), label(@tier + @second))
  action: Text = match @action {
    :trim(wall, size) => "trim {wall} {size} as {first}, rest as {second}"
    :split(way, shares) => "split {way} into 1 share as {first}, {shares} shares as {second}"
    :repeat(way) => "repeat {way} every 3 as {first}, rest as {second}"
    :stack(count, height) => "stack {count} floors of {height} as {first}, rest as {second}"
    :open => "open"
    :built => "built"
  }

  "rule r{name}: {label(@tier)} when {condition} -> {action}\n"
}

// Every tier ends with rules that nearly always fit, so that a short list still makes a building.
fn with_fallbacks(sketches: [Sketch]) -> List<Sketch> {
  actions: List<Do> = [:repeat(:width), :split(:depth, 2), :stack(2, 3), :repeat(:depth), :built]
  sketches + List.filled_by(5, tier => Sketch {
    tier,
    when: :always,
    action: actions[tier],
    first: 1,
    second: 1,
  })
}

fn run_real(draft: [Sketch], allowance: u8) -> Derivation {
  // Nothing has the label `spare`. This only lets any condition name any tier.
  var text = "rule x: spare -> split width into 1 as t1, 1 as t2, 1 as t3, 1 as t4, 1 as t5\n"
  for name, sketch in draft { text.add(sketch.text(name)) }
  plot = plots.parse("plot a width 8 depth 7 road front 9 allowance {allowance}")[0]
  derive.derive(plot, rules.parse(text), max_boxes: 100_000)
}

// The corners are in millimetres, as left to right, front to rear and upward.
data Piece {
  low: [Int; 3],
  high: [Int; 3],
  tier: Int,
  chain: List<Text> = [],
  is_indoors: Bool = false,
  state: Text = "waiting",
  stack: (Sketch, Int)? = none,  // its rule, and how many floors are still to come
}

type Model { pieces: List<Piece>, allowance: Int, built: Int = 0 }

fn wall_axis(wall: Wall) -> Int {
  if wall is :left | :right { 0 } else { 1 }
}

fn Piece.area(self) -> Int { (@high[0] - @low[0]) * (@high[1] - @low[1]) }

// Returns whether this piece's far face on that axis shares some area with the other's near face.
fn Piece.meets(self, other: Piece, axis: Int) -> Bool {
  @high[axis] == other.low[axis]
    and [0, 1, 2].all(i => i == axis or max(@low[i], other.low[i]) < min(@high[i], other.high[i]))
}

fn Model.holds(self, piece: Piece, when: When) -> Bool {
  match when {
    :always => true
    :wider(size) => piece.high[0] - piece.low[0] > size * 1000
    :built_under(quarters) => 4 * @built < quarters * @allowance
    :on_road => piece.low[1] == 0
    :over(tier) => @pieces.any(other => other.tier == tier + 1 and other.meets(piece, 2))
    :beside(tier, wall) => @pieces.any(other => {
      (near, far) = if wall is :front | :left { (other, piece) } else { (piece, other) }
      other.tier == tier + 1 and near.meets(far, wall_axis(wall))
    })
  }
}

fn Piece.slice(self, axis: Int, from: Int, to: Int, tier: Int) -> Piece {
  var piece = Piece { ..self, tier, state: "waiting", stack: none }
  piece.low[axis] = from
  piece.high[axis] = to
  piece
}

// Returns none if the rule doesn't fit.
fn Piece.cut_up(self, sketch: Sketch) -> List<Piece>? {
  (first, second) = (sketch.tier + sketch.first, sketch.tier + sketch.second)
  axis = match sketch.action {
    :trim(wall, _) => wall_axis(wall)
    :split(way, _) | :repeat(way) => if way is :width { 0 } else { 1 }
    else => return none
  }

  (low, high) = (@low[axis], @high[axis])
  var ranges = List<(Int, Int, Int)>()
  if sketch.action is :trim(wall, size) {
    if size * 1000 >= high - low { return none }
    ranges = if wall is :front | :left {
      [(low, low + size * 1000, first), (low + size * 1000, high, second)]
    } else {
      [(high - size * 1000, high, first), (low, high - size * 1000, second)]
    }
  } else if sketch.action is :split(_, shares) {
    at = low + (2 * (high - low) + shares + 1) / (2 * (shares + 1))
    ranges = [(low, at, first), (at, high, second)]
  } else {
    count = (high - low) / 3000
    if count == 0 { return none }
    for i in 0..count { ranges.push((low + i * 3000, low + (i + 1) * 3000, first)) }
    ranges.push((low + count * 3000, high, second))
  }

  ranges.filter(range => range.0 < range.1).map(range => @slice(axis, range.0, range.1, range.2))
}

fn Model.add_floor(edit self, take piece: Piece, sketch: Sketch, count: Int) -> Text {
  :stack(_, height) = sketch.action else panic("only a stack adds floors")
  if @built + piece.area() > @allowance { return "refused" }
  @built += piece.area()
  top = piece.low[2] + height * 1000
  @pieces.push(Piece {
    ..piece.slice(2, piece.low[2], top, sketch.tier + sketch.first),
    is_indoors: true,
  })

  var above = piece.slice(2, top, piece.high[2], sketch.tier)
  if count > 1 { above.stack = (sketch, count - 1) } else { above.tier += sketch.second }
  @pieces.push(above)
  "divided"
}

// Returns the piece's new state and chain.
fn Model.develop(edit self, take piece: Piece, draft: [Sketch]) -> (Text, List<Text>) {
  if piece.stack is some((sketch, count)) { return (@add_floor(piece, sketch, count), piece.chain) }
  for name, sketch in draft {
    if sketch.tier != piece.tier or not @holds(piece, sketch.when) { continue }
    ruled = Piece { ..piece, chain: piece.chain + ["r{name}"] }
    state: Text = match sketch.action {
      :open if not piece.is_indoors => "open"
      :built if piece.is_indoors => "built"
      :stack(count, _) if not piece.is_indoors => @add_floor(ruled, sketch, count)
      else => {
        @pieces.append(ruled.cut_up(sketch) else continue)
        "divided"
      }
    }

    return (state, ruled.chain)
  }

  ("unresolved", piece.chain)
}

fn run_model(draft: [Sketch], allowance: u8) -> Model {
  plot = Piece { low: [0, 0, 0], high: [8000, 7000, 1_000_000_000], tier: 0 }
  var model = Model { pieces: [plot], allowance: Int(allowance) * 1_000_000 }
  loop {
    at = model.pieces.find_min_by(piece => (piece.state != "waiting", piece.low[2]))
      else return model
    if model.pieces[at].state != "waiting" { return model }
    (state, chain) = model.develop(model.pieces[at], draft)
    model.pieces[at].state = state
    model.pieces[at].chain = chain
  }
}

test "every box, its state and its chain are the model's" (sketches: List<Sketch>, allowance: u8) {
  draft = with_fallbacks(sketches)
  site = run_real(draft, allowance).layout
  model = run_model(draft, allowance)
  expect site.built == model.built and site.shapes.size == model.pieces.size
  for id, piece in model.pieces {
    shape = site.shapes[id]
    spans = [shape.block.width, shape.block.depth, shape.block.height]
    expect spans.map(span => span.start) == piece.low and spans.map(span => span.end) == piece.high
    expect shape.label == label(piece.tier) and "{shape.fate}".starts_with(piece.state)
    expect site.chain(id).join(" ") == piece.chain.join(" ")
  }
}

test "the totals are the model's" (sketches: List<Sketch>, allowance: u8) {
  draft = with_fallbacks(sketches)
  site = run_real(draft, allowance).layout
  sums = totals.of(site)
  parts = run_model(draft, allowance).pieces.filter(piece => piece.state != "divided")
  ground = parts.filter(part => part.low[2] == 0)
  expect site.covered == ground.filter(part => part.is_indoors).sum(part => part.area())
  expect sums.open_ground == ground.filter(part => part.state == "open").sum(part => part.area())
  expect site.covered + sums.open_ground + sums.refused_ground + sums.unresolved_ground
    == 56_000_000
  expect sums.height == (parts.map(part => part.low[2]).max() else 0)
  expect sums.unresolved == parts.count(part => part.state == "unresolved")
}

test "every unresolved box is reported, and every key in a table is on its plan" (
  sketches: List<Sketch>,
  allowance: u8,
  columns: Small,
) {
  draft = with_fallbacks(sketches)
  text = report.describe(run_real(draft, allowance), columns * columns)
  var drawn = Set<Text>(), copies = 0, shown = 0
  for line in text.lines() {
    if line.starts_with("Ground plan") or line.starts_with("Plan at") {
      drawn = Set()
      copies = line.count(",") + 1
    } else if line.starts_with("│") or line.starts_with("├") {
      drawn.extend(keys_in(line))
    } else if copies > 0 and line.words().first() is some(key) and keys_in(key) == [key] {
      expect drawn.has(key)
      if line.contains("UNRESOLVED") and not line.contains("from below") { shown += copies }
    }
  }

  unresolved = run_model(draft, allowance).pieces.count(piece => piece.state == "unresolved")
  listed = (text.cut_text("\nUnresolved\n").1 else "").cut_text("\n\n").0.count("    Rules: ")
  expect shown == unresolved and listed == unresolved
}

// Finds each number that isn't part of a label, with the ? or x before it.
fn keys_in(line: Str) -> List<Text> {
  var keys = List<Text>(), previous = Char(' ')
  for character in line.chars {
    if character.is_digit() {
      if not previous.is_digit() {
        keys.push(if previous is '?' | 'x' | 't' { "{previous}" } else { "" })
      }

      keys[keys.size - 1].push_char(character)
    }

    previous = character
  }

  keys.filter(key => not key.starts_with("t"))
}
