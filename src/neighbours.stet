// Finds what lies against a box. A box that has since been divided still counts, under the label
// that it had, so a rule needn't know how far its neighbours have got.
import ./geometry { Block, Side }
import ./layout { Children, Id, Layout, Shape, root }

// The open-air shapes on one footprint lie one inside another, so a tall stack is a long branch of
// the tree. This lets a search skip up it.
//
// It has to be told of each floor that its layout keeps, as soon as it's kept. A search takes its
// word for the shapes that it skips, so if a floor is left out or comes late, `touches` can be
// false where it should be true, with no error.
pub type StackIndex { by_footprint: Map<Footprint, Pile> = Map() }

type Footprint = (Int, Int, Int, Int)

// All the floors on one footprint, whichever rules stacked them.
data Pile {
  stacked: List<Id> = [],              // the shapes that its floors were cut from, lowest first
  lowest_with: Map<Text, Id> = Map(),  // for each label that those have or had
}

fn footprint_of(block: Block) -> Footprint {
  (block.width.start, block.width.end, block.depth.start, block.depth.end)
}

pub fn StackIndex.new() -> StackIndex { StackIndex {} }

// Records that a floor was cut from this shape, and kept.
pub fn StackIndex.record(edit self, layout: Layout, id: Id) {
  block = layout.shapes[id].block
  edit pile = @by_footprint.get_or_insert(footprint_of(block), Pile {})
  pile.stacked.push(id)
  var next: Id? = id
  while next is some(current) and layout.shapes[current].block == block {
    label = layout.shapes[current].label
    if not pile.lowest_with.has(label) { pile.lowest_with[label] = current }
    next = layout.shapes[current].parent
  }
}

// Returns the highest of its stacked shapes that begins at this elevation or below.
fn Pile.highest_up_to(self, layout: Layout, elevation: Int) -> Id? {
  @stacked.get(
    @stacked.partition_point(id => layout.shapes[id].block.height.start <= elevation) - 1
  )
}

// Returns whether a shape with this label shares some of that side's wall. A corner isn't enough.
pub fn is_beside(layout: Layout, stacks: StackIndex, id: Id, side: Side, label: Str) -> Bool {
  block = layout.shapes[id].block
  face = block.layer_outside(side.axis, side.is_at_start) else return false
  Search { layout, stacks, block, face, label }.has_neighbour_in(root)
}

// Returns whether a shape with this label is directly under some of this one.
pub fn is_over(layout: Layout, stacks: StackIndex, id: Id, label: Str) -> Bool {
  block = layout.shapes[id].block
  face = block.layer_outside(:height, is_at_start: true) else return false

  // The floor beneath was cut from the nearest ancestor that begins lower.
  var around = id
  while not layout.shapes[around].block.overlaps(face) {
    around = layout.shapes[around].parent else panic("the plot begins on the ground")
  }

  Search { layout, stacks, block, face, label }.has_neighbour_in(around)
}

// A search for a shape with one label, against one face of a block.
type Search {
  layout: read Layout,
  stacks: read StackIndex,
  block: Block,
  face: Block,  // the millimetre of space just outside the block
  label: Str,
}

// Walks down the tree from a shape that has all of the face, and enters only the shapes that reach
// the face.
fn Search.has_neighbour_in(self, around: Id) -> Bool {
  var to_visit: List<Id> = [around]
  while to_visit.pop() is some(current) {
    shape = @layout.shapes[current]
    if not shape.block.overlaps(@face) { continue }
    if @is_neighbour(shape) { return true }
    :divided(children) = shape.fate else continue
    if @skip_up_from(current, children) is some(next) {
      to_visit.push(next)
    } else {
      (first, end) = @within_reach(children)
      for child in first..end { to_visit.push(child) }
    }
  }

  false
}

// A shape that the block was cut from surrounds it, and isn't its neighbour.
fn Search.is_neighbour(self, shape: Shape) -> Bool {
  shape.label == @label and shape.block.overlaps(@face) and not shape.block.overlaps(@block)
}

// Returns the ids of the children that may reach the face, as a first and an end. A repeat can make
// a very long row, so this searches it by halves.
fn Search.within_reach(self, children: Children) -> (Id, Id) {
  axis = children.row else return (children.first, children.end)
  (row, span) = (@layout.shapes[children.first..children.end], @face.span(axis))
  (
    children.first + row.partition_point(shape => shape.block.span(axis).end <= span.start),
    children.first + row.partition_point(shape => shape.block.span(axis).start < span.end),
  )
}

// If the shape is in a pile that goes on up towards the face, this returns the one shape to visit
// in place of its children.
fn Search.skip_up_from(self, id: Id, children: Children) -> Id? {
  // This only saves looking up a pile that plainly ends here, as in a tower that steps back.
  if not children.are_floor_and_air() or not keeps_footprint(@layout.shapes[children.end - 1]) {
    return none
  }

  pile = try @stacks.by_footprint.get(footprint_of(@layout.shapes[id].block))
  higher = try pile.highest_up_to(@layout, @face.height.start)
  if higher <= id { return none }  // A higher shape in a pile is also a later one.

  // The floors that end below the face can't reach it. The air that they were cut from does, but
  // the lowest with a label can answer for the rest.
  if pile.lowest_with.get(@label) is some(air) and @is_neighbour(@layout.shapes[air]) { return air }
  higher
}

// Returns whether the air was stacked on or relabelled, so that its pile may go on.
fn keeps_footprint(air: Shape) -> Bool {
  air.fate is :divided(children) and (children.are_floor_and_air() or children.is_relabelling())
}
