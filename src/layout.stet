// Every box that the rules have made on one plot, as a tree. Only this module can change one, so
// what it claims holds whatever the rules say.
import ./division { Division }
import ./geometry { Axis, Block, Point, covers }

// A position in a Layout's shapes. A shape comes after its parent.
pub type Id = Size

// A shape is unresolved until a rule says otherwise, so none can be forgotten.
pub type Fate = unresolved | divided(Children) | open

pub data Children { first: Id, end: Id, row: Axis? }

// A labelled box.
pub data Shape {
  block: Block,
  label: Text,
  parent: Id?,
  fate: Fate = :unresolved,
  rule: Text? = none,  // the rule that was used on it
}

// A part is a shape that hasn't been divided, so it's what the plans show.
pub fn Shape.is_part(self) -> Bool { @fate is not :divided(_) }

pub type Layout { pub readonly site: Block, pub readonly shapes: List<Shape> }
  // The parts exactly fill the site, with no overlap.
  claim every point: Point {
    parts_at(@shapes, point) == if covers(@site, point) { 1 } else { 0 }
  }

spec fn parts_at(shapes: [Shape], point: Point) -> Int {
  shapes.count(shape => shape.is_part() and covers(shape.block, point))
}

pub const root: Id = 0

pub fn Layout.new(site: Block, label: Str) -> Layout {
  Layout { site, shapes: [Shape { block: site, label, parent: none }] }
}

pub fn Layout.divide(edit self, id: Id, rule: Str, division: Division) {
  require id < @shapes.size and @shapes[id].fate is :unresolved
  require division.parent == @shapes[id].block

  first = @shapes.size
  @shapes[id].fate =
    :divided(Children { first, end: first + division.pieces.size, row: division.row })
  @shapes[id].rule = rule
  for at, block in division.pieces {
    @shapes.push(Shape { block, label: division.labels[at], parent: id })
  }
}

pub fn Layout.leave_open(edit self, id: Id, rule: Str) {
  require id < @shapes.size and @shapes[id].fate is :unresolved

  @shapes[id].fate = :open
  @shapes[id].rule = rule
}

// Returns the rules that led to a shape and then the one used on it, starting from the plot.
pub fn Layout.chain(self, id: Id) -> List<Str> {
  var rules = List<Str>(), next: Id? = id
  while next is some(current) {
    if @shapes[current].rule is some(rule) { rules.push(rule) }
    next = @shapes[current].parent
  }

  rules.reverse()
  rules
}

// Returns whether the rule has already been used on this very box, perhaps under another label.
pub fn Layout.has_used(self, id: Id, rule: Str) -> Bool {
  var current = id
  while @shapes[current].parent is some(parent) and @shapes[parent].block == @shapes[id].block {
    if @shapes[parent].rule == rule { return true }
    current = parent
  }

  false
}
