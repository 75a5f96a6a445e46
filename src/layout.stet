// Every box that the rules have made on one plot, as a tree. Only this module can change one, so
// what it claims holds whatever the rules say.
import ./division { Division }
import ./geometry { Axis, Block, Point, covers, is_within }
import ./measure { Area }
import ./tally { Tally, have_same_terms, taken_off }

// A position in a Layout's shapes. A shape comes after its parent.
pub type Id = Size

// A shape is unresolved until a rule says otherwise, so none can be forgotten.
pub type Fate =
  | unresolved
  | divided(Children)
  | open
  | built
  | refused(counted_so_far: Area, more: Area)  // a floor here would have exceeded the allowance

pub data Children { first: Id, end: Id, row: Axis? }

// Only a stack cuts a box by its height. The floor is the first child, and the air is the last.
pub fn Children.are_floor_and_air(self) -> Bool { @row == :height }

// Children fill their parent, so an only child is the same box again, under its own label. That's
// what `relabel` makes, and so does a cut that leaves one piece.
pub fn Children.is_relabelling(self) -> Bool { @end == @first + 1 }

// A labelled box.
pub data Shape {
  block: Block,
  label: Text,
  parent: Id?,
  level: Size = 0,           // how many floors are beneath it
  is_indoors: Bool = false,  // it's a floor or a piece of one. Any other shape is open to the sky.
  fate: Fate = :unresolved,
  rule: Text? = none,  // the rule that was used on it
}

// A part is a shape that hasn't been divided, so it's what the plans show.
pub fn Shape.is_part(self) -> Bool { @fate is not :divided(_) }

pub type Layout {
  pub readonly site: Block,  // the plot, and all the air above it
  pub readonly allowance: Area,
  pub readonly shapes: List<Shape>,
  pub readonly tallies: List<Tally>,  // one for each exemption
  pub readonly built: i128 = 0,       // the area of all the floors. Exempt ones can outgrow an Int.
  pub readonly counted: i128 = 0,     // that, less what's exempt
  pub readonly covered: Area = 0,     // the area of the floors on the ground
}
  // The parts exactly fill the site, with no overlap.
  claim every point: Point {
    parts_at(@shapes, point) == if covers(@site, point) { 1 } else { 0 }
  }

  // What's built is the floor area on the plans.
  claim @built == @shapes.sum(shape => floor_area(shape))

  // Each exemption takes off the area that's built with its labels on the plans, up to its cap.
  claim @counted == @built - @tallies.sum(tally => taken_off(tally))
  claim every tally in @tallies { tally.built == area_built_as(@shapes, tally.labels) }
  claim share_no_label(@tallies)

  // However the exemptions are written, they never free any area for what they don't cover.
  claim @counted >= area_not_built_as(@shapes, @tallies.map(tally => tally.labels))

  // What's covered is the floor area on the ground, and none that's higher.
  claim @covered == @shapes.sum(shape => ground_floor_area(shape, @site))

  // Nothing is built outside a floor, where it wouldn't be counted.
  claim every shape in @shapes {
    if shape.fate is :built { shape.is_indoors }
  }

  // Level 0 is the ground, and nothing is below that.
  claim every shape in @shapes {
    shape.block.height.start >= @site.height.start
      and (shape.level == 0) == (shape.block.height.start == @site.height.start)
  }

  // Nothing hangs in the air, and a level counts the floors beneath.
  claim every shape in @shapes {
    shape.block.height.start == @site.height.start
      or is_supported(shape.block, shape.level, @shapes)
  }

  // Every shape but the root was cut from an earlier one.
  claim @shapes.size > 0 and every id, shape in @shapes {
    if shape.parent is some(parent) { parent < id } else { id == root }
  }

spec fn floor_area(shape: Shape) -> Int {
  if shape.is_part() and shape.is_indoors { shape.block.footprint() } else { 0 }
}

spec fn area_built_as(shapes: [Shape], labels: [Text]) -> Int {
  shapes.sum(shape => if shape.fate is :built and labels.has(shape.label) {
    shape.block.footprint()
  } else {
    0
  })
}

spec fn area_not_built_as(shapes: [Shape], groups: [List<Text>]) -> Int {
  shapes.sum(shape => if shape.fate is :built and groups.any(labels => labels.has(shape.label)) {
    0
  } else {
    floor_area(shape)
  })
}

pub spec fn share_no_label(tallies: [Tally]) -> Bool {
  every i in 0..tallies.size {
    every j in 0..tallies.size {
      i == j or every label in tallies[i].labels { not tallies[j].labels.has(label) }
    }
  }
}

spec fn ground_floor_area(shape: Shape, site: Block) -> Int {
  if shape.block.height.start == site.height.start { floor_area(shape) } else { 0 }
}

spec fn is_supported(block: Block, level: Int, shapes: [Shape]) -> Bool {
  any below in shapes {
    below.is_indoors
      and below.level + 1 == level
      and below.block.height.end == block.height.start
      and is_within(block, below.block)
  }
}

spec fn parts_at(shapes: [Shape], point: Point) -> Int {
  shapes.count(shape => shape.is_part() and covers(shape.block, point))
}

// Two parts never overlap.
pub proof fn parts_are_apart(layout: Layout, one: Id, other: Id) {
  require one < layout.shapes.size and other < layout.shapes.size and one != other
  require layout.shapes[one].is_part() and layout.shapes[other].is_part()
  claim not layout.shapes[one].block.overlaps(layout.shapes[other].block)

  a = layout.shapes[one].block
  b = layout.shapes[other].block
  corner = Point {
    x: max(a.width.start, b.width.start),
    y: max(a.depth.start, b.depth.start),
    z: max(a.height.start, b.height.start),
  }

  prove parts_at(layout.shapes, corner) <= 1
  prove not (covers(a, corner) and covers(b, corner))
}

// One shape has been dealt with by this rule. Any new shapes are its pieces, which no rule has been
// used on yet, and nothing else has changed.
pub spec fn is_step(before: [Shape], after: [Shape], id: Id, rule: Text?) -> Bool {
  id < before.size <= after.size
    and after[id].fate is not :unresolved
    and after[id] == Shape { ..before[id], fate: after[id].fate, rule }
    and (every other in 0..before.size { other == id or after[other] == before[other] })
    and every piece in before.size..after.size {
      after[piece].parent == id and after[piece].fate is :unresolved and after[piece].rule is none
    }
}

pub const root: Id = 0

pub fn Layout.new(site: Block, allowance: Area, label: Str, take tallies: List<Tally>) -> Layout {
  proved require share_no_label(tallies) and every tally in tallies { tally.built == 0 }

  Layout { site, allowance, tallies, shapes: [Shape { block: site, label, parent: none }] }
}

pub fn Layout.divide(edit self, id: Id, rule: Str, division: Division) {
  require id < @shapes.size and @shapes[id].fate is :unresolved
  require division.parent == @shapes[id].block
  claim is_step(old @shapes, @shapes, id, rule)
  claim @shapes.size == old @shapes.size + division.pieces.size
  claim every at, block in division.pieces {
    piece = @shapes[old @shapes.size + at]
    piece.block == block and piece.label == division.labels[at]
  }

  first = @shapes.size
  level = @shapes[id].level
  is_indoors = @shapes[id].is_indoors
  @shapes[id].fate =
    :divided(Children { first, end: first + division.pieces.size, row: division.row })
  @shapes[id].rule = rule
  spec without_pieces = @shapes
  spec groups = @tallies.map(tally => tally.labels)
  spec var area_so_far = 0
  for at, block in division.pieces {
    invariant every point: Point {
      parts_at(@shapes, point)
        == parts_at(without_pieces, point)
          + division.pieces[..at].count(piece => covers(piece, point))
    }

    invariant @shapes.sum(shape => floor_area(shape))
      == without_pieces.sum(shape => floor_area(shape)) + area_so_far
    invariant @shapes.sum(shape => ground_floor_area(shape, @site))
      == without_pieces.sum(shape => ground_floor_area(shape, @site))
        + if level == 0 { area_so_far } else { 0 }
    invariant area_not_built_as(@shapes, groups)
      == area_not_built_as(without_pieces, groups) + area_so_far
    invariant every tally in @tallies { tally.built == area_built_as(@shapes, tally.labels) }
    invariant area_so_far
      == if is_indoors { division.pieces[..at].sum(piece => piece.footprint()) } else { 0 }

    spec area_so_far += if is_indoors { block.footprint() } else { 0 }
    @shapes.push(Shape { block, label: division.labels[at], parent: id, level, is_indoors })
  }
}

// The next floor of a stack.
pub data Floor { height: Int, label: Text, label_above: Text }

// A floor that hasn't been judged yet, and the figures to go back to if it's refused.
pub type Trial {
  pub readonly before: ProofOnly<Layout>,
  pub readonly id: Id,  // the shape that it was cut from
  pub readonly storey: Id,
  tallies: List<Tally>,
  built: i128,
  counted: i128,
  covered: Area,
}
  claim @id < @storey and @storey == @before.shapes.size
  claim @before.shapes[@id].fate is :unresolved and not @before.shapes[@id].is_indoors
  claim @tallies == @before.tallies and @built == @before.built
  claim @counted == @before.counted and @covered == @before.covered

// Of the shapes that were there before the floor, only the one that it was cut from has changed.
pub spec fn Trial.can_be_undone(self, now: Layout) -> Bool {
  now.site == @before.site
    and now.allowance == @before.allowance
    and now.shapes.size > @storey
    and now.shapes[@id]
      == Shape { ..@before.shapes[@id], fate: now.shapes[@id].fate, rule: now.shapes[@id].rule }
    and every other in 0..@storey { other == @id or now.shapes[other] == @before.shapes[other] }
}

pub fn Trial.air(self) -> Id { @storey + 1 }

// Divides a shape into a floor and the air above it. Until `judge_floor`, only that floor and its
// pieces may change.
pub fn Layout.add_floor(edit self, id: Id, rule: Str?, floor: Floor) -> Trial {
  require id < @shapes.size and @shapes[id].fate is :unresolved and not @shapes[id].is_indoors
  require 0 < floor.height < @shapes[id].block.height.size()
  claim @built == old @built + @shapes[id].block.footprint()
  claim @counted == old @counted + @shapes[id].block.footprint()
  claim is_step(old @shapes, @shapes, id, rule)
  claim result.before == old self and result.id == id and @shapes[id].fate is :divided(_)
  claim not @shapes[result.air()].is_indoors
  claim @shapes.size == old @shapes.size + 2 and result.storey == old @shapes.size
  claim @shapes[result.storey].is_indoors
    and @shapes[result.storey].block.height.size() == floor.height

  block = @shapes[id].block
  level = @shapes[id].level
  first = @shapes.size
  trial = Trial {
    before: proof_only(self),
    id,
    storey: first,
    tallies: @tallies,
    built: @built,
    counted: @counted,
    covered: @covered,
  }

  @built += block.footprint()
  @counted += block.footprint()
  if level == 0 { @covered += block.footprint() }
  (storey, air) = block.cut(:height, floor.height)
  @shapes[id].fate = :divided(Children { first, end: first + 2, row: :height })
  @shapes[id].rule = rule
  @shapes.push(Shape { block: storey, label: floor.label, parent: id, level, is_indoors: true })
  @shapes.push(Shape { block: air, label: floor.label_above, parent: id, level: level + 1 })
  trial
}

// Keeps the floor if the counted area is within the allowance. Otherwise takes it away with all its
// pieces, marks its place as refused and returns false.
pub fn Layout.judge_floor(edit self, take trial: Trial) -> Bool {
  proved require trial.can_be_undone(self)
  claim result == (old @counted <= @allowance)
  claim if result { self == old self }

  // A refused floor leaves nothing but that mark.
  claim if not result {
    is_step(trial.before.shapes, @shapes, trial.id, (old @shapes)[trial.id].rule)
      and @shapes.size == trial.storey
      and @shapes[trial.id].fate is :refused(so_far, more)
      and so_far == @counted
      and so_far + more == old @counted
      and @has_figures_of(trial.before)
  }

  if @counted <= @allowance { return true }
  @shapes.truncate(trial.storey)

  // The first figure is within the allowance, and the second is at most the floor's footprint.
  @shapes[trial.id].fate = :refused(Int(trial.counted), Int(@counted - trial.counted))
  @tallies = trial.tallies
  @built = trial.built
  @counted = trial.counted
  @covered = trial.covered
  false
}

pub spec fn Layout.has_figures_of(self, other: Layout) -> Bool {
  @tallies == other.tallies
    and @built == other.built
    and @counted == other.counted
    and @covered == other.covered
}

// Leaves a shape as it is, which is built if it's indoors and otherwise open.
pub fn Layout.finish(edit self, id: Id, rule: Str?) {
  require id < @shapes.size and @shapes[id].fate is :unresolved
  claim is_step(old @shapes, @shapes, id, rule) and @shapes.size == old @shapes.size
  claim @counted <= old @counted and (@shapes[id].is_indoors or @counted == old @counted)
  claim have_same_terms(@tallies, old @tallies)

  @shapes[id].fate = if @shapes[id].is_indoors { :built } else { :open }
  @shapes[id].rule = rule
  shape = @shapes[id]
  if shape.is_indoors and @tallies.find_where(each => each.labels.has(shape.label)) is some(at) {
    exempt_before = @tallies[at].exempt()
    @tallies[at].built += shape.block.footprint()
    @counted -= @tallies[at].exempt() - exempt_before
  }
}

// Returns whether the rule has already been used on this very box, perhaps under another label.
pub fn Layout.has_used(self, id: Id, rule: Str) -> Bool {
  var current = id
  while @shapes[current].parent is some(parent) and @shapes[parent].block == @shapes[id].block {
    if @shapes[parent].rule == rule { return true }
    current = parent
  }

  false
}
