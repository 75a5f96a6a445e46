// Runs generated drafts through the real code, and through a slow, plain model that's written from
// README.md and shares nothing with it.
import ./chains { Chains }
import ./derive { Derivation }
import ./plots
import ./rules
import ./totals

pub type Small = Int where 1 <= it <= 4
pub type Wall = front | rear | left | right
pub type Way = width | depth

// The spare millimetres make shares come out uneven.
pub data Extent { metres: Metres, spare: Spare }
pub type Metres = Int where 1 <= it <= 12
pub type Spare = Int where 0 <= it <= 2
pub type Limit = allowance(u8) | far(Small)
pub data Sample { width: Extent, depth: Extent, roads: [Small?; 4], limit: Limit }

pub fn Extent.millimetres(self) -> Int { @metres * 1000 + @spare }

fn Extent.text(self) -> Text { "{@metres}.00{@spare}" }

fn Sample.text(self, name: Str) -> Text {
  roads = Wall.all.filter_map(wall => @roads[Int(wall)].map(width => "road {wall} {width}"))
  limit: Text = match @limit {
    :allowance(area) => "allowance {area}"
    :far(ratio) => "far {ratio}"
  }

  "plot {name} width {@width.text()} depth {@depth.text()} {roads.join(" ")} {limit}"
}

fn Sample.area(self) -> Int { @width.millimetres() * @depth.millimetres() }

pub fn Sample.allowance(self) -> Int {
  match @limit {
    :allowance(area) => Int(area) * 1_000_000
    :far(ratio) => ratio * @area()
  }
}

// Label 0 is the plot. A rule mostly makes later labels than its own, so that most drafts end.
pub type Tier = Int where 0 <= it <= 4

pub table Jump | tiers: Int {
  next         | 1
  onward       | 1
  further      | 1
  skip         | 2
  same         | 0
}

// The model works in ticks, so that it has no fractions. Every size here is a whole number of them.
const ticks_per_mm = 30

pub table Amount | formula: Str | ticks: Int | per_mm_wide: Int | per_mm_deep: Int {
  one            | "1"          | 30_000     | 0                | 0
  two            | "2"          | 60_000     | 0                | 0
  three          | "3"          | 90_000     | 0                | 0
  rounds_up      | "8 / 3"      | 80_000     | 0                | 0
  rounds_off     | "4 / 3"      | 40_000     | 0                | 0
  tie            | "2.5005"     | 75_015     | 0                | 0
  half_width     | "width / 2"  | 0          | 15               | 0
  third_deep     | "depth / 3"  | 0          | 0                | 10
  all_width      | "width"      | 0          | 30               | 0
  speck          | "0.0004"     | 12         | 0                | 0
  zero           | "0"          | 0          | 0                | 0
  may_be_low     | "depth - 3"  | -90_000    | 0                | 30
}

pub type Measure =
  | number(Small)
  | width
  | depth
  | area
  | level
  | elevation
  | built
  | counted
  | covered
  | quarters_allowed(Small)
  | plot_width
  | plot_depth
  | plot_area
  | road(Wall)
  | setback(Wall)

pub table Relation | symbol: Str {
  less             | "<"
  at_most          | "<="
  equal            | "="
  unequal          | "!="
  at_least         | ">="
  greater          | ">"
}

pub type Test =
  | compare(Measure, Relation, Measure)
  | on_road(Wall?)
  | beside(Tier, Wall?)
  | over(Tier)

pub type When = always | given(Test) | unless(Test) | both(Test, Test) | either(Test, Test)
pub data Strip { wall: Wall, size: Amount, jump: Jump }
pub type Strips = List<Strip> where it.size <= 4
pub type Portion = fixed(Amount, Jump) | shares(Small, Jump) | rest(Jump)
pub type Portions = List<Portion> where it.size <= 3

// The count is in halves of a floor.
pub data Stack { halves: Halves?, height: Amount, floor: Jump, rest: Jump? }
pub type Halves = Int where 1 <= it <= 8

pub type Do =
  | trim(Strips, rest: Jump)
  | split(Way, first: Portion, more: Portions)
  | repeat(Way, Amount, Jump, rest: Jump?)
  | stack(Stack)
  | relabel(Jump)
  | open
  | built

pub data Sketch { tier: Tier, when: When, action: Do }

// An exemption, which is for the labels that an earlier one doesn't have.
pub data Waiver { label: Room, more: Rooms, cap: Cap? }
pub type Room = Int where 2 <= it <= 5
pub type Rooms = List<Room> where it.size <= 2
pub type Waivers = List<Waiver> where 1 <= it.size <= 3
pub type Cap = fixed(u8) | sevenths_allowed(Small) | third_of_plot | by_road(Wall)

pub data Exemption { tiers: List<Int>, cap: Cap? }

fn exemptions_of(waivers: [Waiver]) -> List<Exemption> {
  var all = List<Exemption>(), seen = Set<Int>()
  for waiver in waivers {
    var tiers = List<Int>()
    for tier in [waiver.label] + waiver.more {
      if not seen.has(tier) { tiers.push(tier) }
      seen.add(tier)
    }

    if not tiers.is_empty() { all.push(Exemption { tiers, cap: waiver.cap }) }
  }

  all
}

pub fn Exemption.labels(self) -> Text { @tiers.map(tier => label(tier)).join(", ") }

fn Exemption.text(self) -> Text {
  cap: Text = match @cap {
    none => ""
    some(:fixed(area)) => "up to {area}"
    some(:sevenths_allowed(sevenths)) => "up to {sevenths} / 7 * allowance"
    some(:third_of_plot) => "up to plot.width * plot.depth / 3"
    some(:by_road(wall)) => "up to 5 * (road.{wall} - 2)"
  }

  "exempt {@labels()} {cap}\n"
}

pub fn Sample.cap(self, cap: Cap) -> Int {
  match cap {
    :fixed(area) => Int(area) * 1_000_000
    :sevenths_allowed(sevenths) => sevenths * @allowance() / 7
    :third_of_plot => @area() / 3
    :by_road(wall) => max(0, 5_000_000 * ((@roads[Int(wall)] else 0) - 2))
  }
}

const roof_tier = -1

pub table label(tier: Int) -> Text {
  -1   => "roof"
  0    => "plot"
  else => "t{tier}"
}

fn Measure.words(self) -> Text {
  match self {
    :number(number) => "{number}"
    :quarters_allowed(quarters) => "{quarters} / 4 * allowance"
    :road(wall) => "road.{wall}"
    :setback(wall) => "setback.{wall}"
    else => "{self}".replace("_", ".")
  }
}

fn at_wall(wall: Wall?) -> Text { wall.map(named => " at {named}") else "" }

fn Test.words(self) -> Text {
  match self {
    :compare(left, relation, right) => "{left.words()} {relation.symbol} {right.words()}"
    :on_road(wall) => "touches road{at_wall(wall)}"
    :beside(tier, wall) => "touches {label(tier + 1)}{at_wall(wall)}"
    :over(tier) => "over {label(tier + 1)}"
  }
}

fn Sketch.names(self, jump: Jump) -> Text { "as {label(@tier + jump.tiers)}" }

fn Sketch.names_rest(self, rest: Jump?) -> Text {
  rest.map(jump => ", rest {@names(jump)}") else ""
}

fn Sketch.text(self, name: Int) -> Text {
  condition: Text = match @when {
    :always => ""
    :given(only) => "when {only.words()}"
    :unless(only) => "when not {only.words()}"
    :both(one, other) => "when {one.words()} and {other.words()}"
    :either(one, other) => "when {one.words()} or {other.words()}"
  }

  action: Text = match @action {
    :trim(strips, rest) => {
      edges = strips.map(strip => "{strip.wall} {strip.size.formula} {@names(strip.jump)}, ")
      "trim {edges.join("")}rest {@names(rest)}"
    }
    :split(way, first, more) => {
      parts = ([first] + more).map(portion => match portion {
        :fixed(size, jump) => "{size.formula} {@names(jump)}"
        :shares(count, jump) => "{count} shares {@names(jump)}"
        :rest(jump) => "rest {@names(jump)}"
      })

      "split {way} into {parts.join(", ")}"
    }
    :repeat(way, size, jump, rest) =>
      "repeat {way} every {size.formula} {@names(jump)}{@names_rest(rest)}"
    :stack(stack) => {
      count = stack.halves.map(halves => "{halves} / 2") else ""
      floors = "{count} floors of {stack.height.formula}"
      "stack {floors} {@names(stack.floor)}{@names_rest(stack.rest)}"
    }
    :relabel(jump) => "relabel {@names(jump)}"
    :open => "open"
    :built => "built"
  }

  "rule r{name}: {label(@tier)} {condition} -> {action}\n"
}

// Every tier ends with rules that nearly always fit, so that a short list still makes a building.
fn with_fallbacks(sketches: [Sketch]) -> List<Sketch> {
  actions: List<Do> = [
    :repeat(:width, :three, :next, :next),
    :split(:depth, :rest(:next), [:shares(2, :next)]),
    :stack(Stack { halves: 4, height: :three, floor: :next, rest: :next }),
    :repeat(:depth, :three, :next, :next),
    :built,
  ]
  sketches + List.filled_by(5, tier => Sketch { tier, when: :always, action: actions[tier] })
}

// A draft may run away, and then both the real code and the model have to stop it.
const max_boxes = 400

pub fn real_draft(sketches: [Sketch], waivers: [Waiver]) -> rules.Draft {
  // No box gets the label `spare`. This only lets any rule or condition name any tier.
  var text = "rule x: spare -> split width into 1 as spare"
    + ", 1 as t1, 1 as t2, 1 as t3, 1 as t4, 1 as t5\n"
  for name, sketch in with_fallbacks(sketches) { text.add(sketch.text(name)) }
  for exemption in exemptions_of(waivers) { text.add(exemption.text()) }
  rules.parse(text)
}

// The corners are in millimetres, as left to right, front to rear and upward.
pub data Piece {
  low: [Int; 3],
  high: [Int; 3],
  tier: Int,
  chain: List<Text> = [],
  is_indoors: Bool = false,
  state: Text = "untried",
  rise: Rise? = none,
  used: List<Int> = [],     // the rules that have been used on this very box
  misses: List<Text> = [],  // each rule that was tried and didn't fit, with the reason
}

// What's still to come of a stack.
pub data Rise { floors: Int?, height: Int, floor_tier: Int, rest_tier: Int }

data Misfit { reason: Text }

pub data Model {
  sample: Sample,
  exemptions: List<Exemption>,
  pieces: List<Piece>,
  built: Int = 0,
  refusals: Map<[Int; 3], (Int, Int)> = Map(),  // by its corner, what a floor would add and make
}

pub fn Model.built_under(self, exemption: Exemption) -> Int {
  parts = @pieces.filter(piece => piece.state == "built" and exemption.tiers.has(piece.tier))
  parts.sum(part => part.area())
}

pub fn Model.exempt_under(self, exemption: Exemption) -> Int {
  area = @built_under(exemption)
  if exemption.cap is some(cap) { min(area, @sample.cap(cap)) } else { area }
}

pub fn Model.counted(self) -> Int { @built - @exemptions.sum(each => @exempt_under(each)) }

fn wall_axis(wall: Wall) -> Int {
  if wall is :left | :right { 0 } else { 1 }
}

pub fn Piece.area(self) -> Int { (@high[0] - @low[0]) * (@high[1] - @low[1]) }

// Returns whether this piece's far face on that axis shares some area with the other's near face.
fn Piece.meets(self, other: Piece, axis: Int) -> Bool {
  @high[axis] == other.low[axis]
    and [0, 1, 2].all(i => i == axis or max(@low[i], other.low[i]) < min(@high[i], other.high[i]))
}

fn Piece.has_at(self, wall: Wall, other: Piece) -> Bool {
  axis = wall_axis(wall)
  if wall is :front | :left { other.meets(self, axis) } else { @meets(other, axis) }
}

fn Model.setback(self, piece: Piece, wall: Wall) -> Int {
  match wall {
    :front => piece.low[1]
    :rear => @sample.depth.millimetres() - piece.high[1]
    :left => piece.low[0]
    :right => @sample.width.millimetres() - piece.high[0]
  }
}

// Counts what's on the ground and indoors, without a running total.
fn Model.covered(self) -> Int {
  ground = @pieces.filter(piece => piece.low[2] == 0 and piece.state != "divided")
  ground.filter(piece => piece.is_indoors).sum(piece => piece.area())
}

pub fn Model.floors_beneath(self, piece: Piece) -> Int {
  @pieces.count(other => {
    other.is_indoors
      and other.state != "divided"
      and other.high[2] <= piece.low[2]
      and [0, 1].all(i => other.low[i] <= piece.low[i] < other.high[i])
  })
}

// In millionths, so that lengths, areas and plain numbers can all be compared.
fn Model.value(self, piece: Piece, measure: Measure) -> Int {
  match measure {
    :number(number) => number * 1_000_000
    :width => (piece.high[0] - piece.low[0]) * 1000
    :depth => (piece.high[1] - piece.low[1]) * 1000
    :area => piece.area()
    :level => @floors_beneath(piece) * 1_000_000
    :elevation => piece.low[2] * 1000
    :built => @built
    :counted => @counted()
    :covered => @covered()
    :quarters_allowed(_) => @sample.allowance()
    :plot_width => @sample.width.millimetres() * 1000
    :plot_depth => @sample.depth.millimetres() * 1000
    :plot_area => @sample.area()
    :road(wall) => (@sample.roads[Int(wall)] else 0) * 1_000_000
    :setback(wall) => @setback(piece, wall) * 1000
  }
}

fn Model.in_quarters(self, piece: Piece, measure: Measure) -> Int {
  @value(piece, measure) * if measure is :quarters_allowed(quarters) { quarters } else { 4 }
}

fn walls(only: Wall?) -> List<Wall> { Wall.all.filter(wall => only is none or only == wall) }

fn Model.passes(self, piece: Piece, question: Test) -> Bool {
  match question {
    :compare(one, relation, other) => {
      (left, right) = (@in_quarters(piece, one), @in_quarters(piece, other))
      match relation {
        :less => left < right
        :at_most => left <= right
        :equal => left == right
        :unequal => left != right
        :at_least => left >= right
        :greater => left > right
      }
    }
    :on_road(only) =>
      walls(only).any(wall => @sample.roads[Int(wall)] is not none and @setback(piece, wall) == 0)
    :over(tier) => @pieces.any(other => other.tier == tier + 1 and other.meets(piece, 2))
    :beside(tier, only) => @pieces.any(other => {
      other.tier == tier + 1 and walls(only).any(wall => piece.has_at(wall, other))
    })
  }
}

fn Model.holds(self, piece: Piece, when: When) -> Bool {
  match when {
    :always => true
    :given(only) => @passes(piece, only)
    :unless(only) => not @passes(piece, only)
    :both(one, other) => @passes(piece, one) and @passes(piece, other)
    :either(one, other) => @passes(piece, one) or @passes(piece, other)
  }
}

fn When.has_touches_label(self) -> Bool {
  match self {
    :always => false
    :given(only) | :unless(only) => only is :beside(_, _)
    :both(one, other) | :either(one, other) => one is :beside(_, _) or other is :beside(_, _)
  }
}

fn Piece.slice(self, axis: Int, from: Int, to: Int, tier: Int) -> Piece {
  var piece = Piece { ..self, tier, state: "untried", rise: none, misses: [] }
  piece.low[axis] = from
  piece.high[axis] = to
  if piece.low != @low or piece.high != @high { piece.used = [] }
  piece
}

pub fn Piece.size(self, axis: Int) -> Int { @high[axis] - @low[axis] }

fn Piece.ticks(self, amount: Amount) -> Int {
  amount.ticks + amount.per_mm_wide * @size(0) + amount.per_mm_deep * @size(1)
}

// Rounds ticks / divisor to the nearest millimetre.
fn nearest_mm(ticks: Int, divisor: Int = 1) -> Int {
  (2 * ticks + divisor * ticks_per_mm) / (2 * divisor * ticks_per_mm)
}

fn Piece.trimmed(self, strips: [Strip], rest: Jump) -> List<Piece> {
  if strips.any(strip => @ticks(strip.size) < 0) { fail Misfit { reason: "negative_size" } }
  var pieces = List<Piece>(), left = self
  for strip in strips {
    (axis, size) = (wall_axis(strip.wall), nearest_mm(@ticks(strip.size)))
    if size >= left.size(axis) { fail Misfit { reason: "nothing_left" } }
    (low, high, tier) = (left.low[axis], left.high[axis], @tier + strip.jump.tiers)
    if strip.wall is :front | :left {
      pieces.push(left.slice(axis, low, low + size, tier))
      left = left.slice(axis, low + size, high, @tier)
    } else {
      pieces.push(left.slice(axis, high - size, high, tier))
      left = left.slice(axis, low, high - size, @tier)
    }
  }

  pieces + [left.slice(0, left.low[0], left.high[0], @tier + rest.tiers)]
}

// Each piece is given by how far along the box it ends, in millimetres.
fn Piece.row(self, axis: Int, ends: [(Int, Jump)]) -> List<Piece> {
  List.filled_by(ends.size, at => {
    from = if at == 0 { 0 } else { ends[at - 1].0 }
    @slice(axis, @low[axis] + from, @low[axis] + ends[at].0, @tier + ends[at].1.tiers)
  })
}

fn Piece.split(self, axis: Int, portions: [Portion]) -> List<Piece> {
  parts: List<(Int, Int, Jump)> = portions.map(portion => match portion {
    :fixed(size, jump) => (@ticks(size), 0, jump)
    :shares(count, jump) => (0, Int(count), jump)
    :rest(jump) => (0, 1, jump)
  })

  if parts.any(part => part.0 < 0) { fail Misfit { reason: "negative_size" } }
  spare = @size(axis) * ticks_per_mm - parts.sum(part => part.0)
  shares = parts.sum(part => part.1)
  if spare < 0 { fail Misfit { reason: "too_small" } }
  if spare > 0 and shares == 0 { fail Misfit { reason: "not_filled" } }
  divisor = max(shares, 1)
  @row(axis, List.filled_by(parts.size, at => {
    end = parts[..=at].sum(part => part.0 * divisor + part.1 * spare)
    (nearest_mm(end, divisor), parts[at].2)
  }))
}

fn Piece.repeated(self, axis: Int, step: Int, jump: Jump, rest: Jump?) -> List<Piece> {
  if step < ticks_per_mm { fail Misfit { reason: "step_too_small" } }
  whole = @size(axis) * ticks_per_mm
  count = whole / step
  if count == 0 { fail Misfit { reason: "too_small" } }
  @row(axis, match rest {
    some(over) =>
      List.filled_by(count, at => (nearest_mm((at + 1) * step), jump)) + [(@size(axis), over)]
    none => List.filled_by(count, at => (nearest_mm((at + 1) * whole, count), jump))
  })
}

fn Piece.begin_stack(self, stack: Stack) -> Rise {
  if @is_indoors { fail Misfit { reason: "indoors" } }
  if @ticks(stack.height) < ticks_per_mm { fail Misfit { reason: "step_too_small" } }
  if stack.halves == 1 { fail Misfit { reason: "no_floors" } }
  Rise {
    floors: stack.halves.map(halves => halves / 2),
    height: nearest_mm(@ticks(stack.height)),
    floor_tier: @tier + stack.floor.tiers,
    rest_tier: stack.rest.map(jump => @tier + jump.tiers) else roof_tier,
  }
}

// Tries the floor on a copy, so that a refused one can't leave a trace.
fn Model.try_floor(edit self, piece: Piece, rise: Rise, draft: [Sketch]) -> Text {
  var trial = copy self, is_runaway = false
  trial.add_floor(piece, rise)
  if not @exemptions.is_empty() {
    while trial.pieces.size <= max_boxes {
      offset = trial.pieces[@pieces.size..].find_where(
        part => part.is_indoors and part.state == "untried"
      ) else break
      developed = trial.develop(trial.pieces[@pieces.size + offset], draft)
      trial.pieces[@pieces.size + offset] = developed
    }

    is_runaway = trial.pieces.size > max_boxes
  }

  // A floor that runs away is kept, for `run_model` to see.
  if trial.counted() > @sample.allowance() and not is_runaway {
    @refusals[piece.low] = (trial.counted() - @counted(), trial.counted())
    return "refused"
  }

  self = trial
  "divided"
}

fn Model.add_floor(edit self, piece: Piece, rise: Rise) {
  @built += piece.area()
  top = piece.low[2] + rise.height
  @pieces.push(Piece { ..piece.slice(2, piece.low[2], top, rise.floor_tier), is_indoors: true })
  var above = piece.slice(2, top, piece.high[2], piece.tier)
  if rise.floors == 1 {
    above.tier = rise.rest_tier
    if above.tier == roof_tier { above.state = "open" }
  } else {
    above.rise = Rise { ..rise, floors: rise.floors.map(floors => floors - 1) }
  }

  @pieces.push(above)
}

// Returns the piece's new state.
fn Model.act(edit self, piece: Piece, action: Do, draft: [Sketch]) -> Text {
  pieces = match action {
    :open if piece.is_indoors => fail Misfit { reason: "indoors" }
    :built if not piece.is_indoors => fail Misfit { reason: "not_indoors" }
    :open => return "open"
    :built => return "built"
    :stack(stack) => return @try_floor(piece, piece.begin_stack(stack), draft)
    :relabel(jump) => piece.trimmed([], jump)
    :trim(strips, rest) => piece.trimmed(strips, rest)
    :split(way, first, more) => piece.split(Int(way), [first] + more)
    :repeat(way, size, jump, rest) => piece.repeated(Int(way), piece.ticks(size), jump, rest)
  }

  @pieces.append(pieces.filter(part => part.area() > 0))
  "divided"
}

// Returns the piece as it is once it has had its turn, or has begun to wait.
fn Model.develop(edit self, take piece: Piece, draft: [Sketch]) -> Piece {
  if piece.rise is some(rise) {
    return Piece { ..piece, state: @try_floor(piece, rise, draft) }
  }

  for name, sketch in draft {
    if sketch.tier != piece.tier { continue }
    if sketch.when.has_touches_label() and piece.state == "untried" {
      return Piece { ..piece, state: "waiting", misses: [] }
    }

    ruled = Piece { ..piece, chain: piece.chain + ["r{name}"], used: piece.used + [name] }
    state = {
      if not @holds(piece, sketch.when) { fail Misfit { reason: "condition_false" } }
      if piece.used.has(name) { fail Misfit { reason: "already_used" } }
      @act(ruled, sketch.action, draft)
    } catch misfit {
      piece.misses.push("r{name} {misfit.reason}")
      continue
    }

    return Piece { ..ruled, state }
  }

  Piece { ..piece, state: "unresolved" }
}

fn Piece.is_finished(self) -> Bool { @state is not "untried" | "waiting" }

// Returns none if the draft runs away.
fn run_model(draft: [Sketch], exemptions: [Exemption], sample: Sample) -> Model? {
  high = [sample.width.millimetres(), sample.depth.millimetres(), 1_000_000_000]
  var model = Model { sample, exemptions, pieces: [Piece { low: [0, 0, 0], high, tier: 0 }] }
  while model.pieces.size <= max_boxes {
    at = model.pieces.find_min_by(
      piece => (piece.is_finished(), piece.low[2], piece.state == "waiting")
    ) else return model
    if model.pieces[at].is_finished() { return model }
    developed = model.develop(model.pieces[at], draft)
    model.pieces[at] = developed
  }

  none
}

// Makes a test run with the exemptions, and again without them.
pub fn with_and_without(waivers: [Waiver]) -> [Waiver] { waivers[..each(waivers.size, 0)] }

// Runs a draft both ways. Returns none if it runs away, once the real code has been seen to stop
// it.
pub fn run_both(
  sketches: [Sketch],
  waivers: [Waiver],
  sample: Sample,
  name: Str = "a",
) -> (Derivation, Model)? {
  (plot, draft) = (plots.parse(sample.text(name))[0], real_draft(sketches, waivers))
  model = run_model(with_fallbacks(sketches), exemptions_of(waivers), sample) else {
    expect derive.derive(plot, draft, max_boxes) fails derive.Stopped { cause: :too_many_boxes, .. }
    return none
  }

  (derive.derive(plot, draft, max_boxes), model)
}

test "every box, its state and its chain are the model's" (
  sketches: List<Sketch>,
  waivers: Waivers,
  sample: Sample,
) {
  (derivation, model) = run_both(sketches, with_and_without(waivers), sample) else return
  layout = derivation.layout
  expect layout.built == model.built and layout.shapes.size == model.pieces.size
  expect layout.counted == model.counted()
  chains = Chains.of(layout)
  for id, piece in model.pieces {
    shape = layout.shapes[id]
    spans = [shape.block.width, shape.block.depth, shape.block.height]
    expect spans.map(span => span.start) == piece.low and spans.map(span => span.end) == piece.high
    expect shape.label == label(piece.tier) and "{shape.fate}".starts_with(piece.state)
    expect shape.level == model.floors_beneath(piece)
    expect chains.behind(id).flat_map(run => List.filled(run.times, run.rule)) == piece.chain
    misses = derivation.misses.get(id) else []
    expect misses.map(miss => "{miss.rule} {"{miss.reason}".cut('(').0}") == piece.misses
  }
}

// Every box tries a long run of rules, and each of those asks about its neighbours.
test "many rules that relabel in a circle are stopped, as in the model" {
  circle = Sketch { tier: 1, when: :unless(:beside(1, :left)), action: :relabel(:same) }
  sample = Sample {
    width: Extent { metres: 7, spare: 0 },
    depth: Extent { metres: 6, spare: 1 },
    roads: [1, none, none, 2],
    limit: :far(4),
  }

  expect run_both(List.filled(166, circle), [], sample) is none
}

test "the totals are the model's" (sketches: List<Sketch>, waivers: Waivers, sample: Sample) {
  (derivation, model) = run_both(sketches, with_and_without(waivers), sample) else return
  layout = derivation.layout
  sums = totals.of(layout)
  parts = model.pieces.filter(piece => piece.state != "divided")
  ground = parts.filter(part => part.low[2] == 0)
  expect layout.covered == ground.filter(part => part.is_indoors).sum(part => part.area())
  expect sums.open_ground == ground.filter(part => part.state == "open").sum(part => part.area())
  expect layout.covered + sums.open_ground + sums.refused_ground + sums.unresolved_ground
    == sample.area()
  expect sums.height == (parts.map(part => part.low[2]).max() else 0)
  expect sums.floors == (parts.map(part => model.floors_beneath(part)).max() else 0)
  expect sums.unresolved == parts.count(part => part.state == "unresolved")
  expect sums.refused == parts.count(part => part.state == "refused")
  expect sums.refused_ground
    == ground.filter(part => part.state == "refused").sum(part => part.area())
}
