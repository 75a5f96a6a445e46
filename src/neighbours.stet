// Finds what lies against a box. A box that has since been divided still counts, under the label
// that it had, so a rule needn't know how far its neighbours have got.
import ./geometry { Axis, Block, Side }
import ./layout { Id, Layout, Shape }

// The open-air shapes on one footprint lie one inside another, so a tall stack is a long branch of
// the tree. This lets a search skip up it.
pub type Columns { by_footprint: Map<Footprint, Column> = Map() }

type Footprint = (Int, Int, Int, Int)

data Column {
  stacked: List<Id> = [],              // the shapes that its floors were cut from, lowest first
  lowest_with: Map<Text, Id> = Map(),  // for each label that those have or had
}

fn footprint_of(block: Block) -> Footprint {
  (block.width.start, block.width.end, block.depth.start, block.depth.end)
}

pub fn Columns.new() -> Columns { Columns {} }

// Records that a floor was cut from this shape, and kept.
pub fn Columns.add(edit self, site: Layout, id: Id) {
  block = site.shapes[id].block
  edit column = @by_footprint.get_or_insert(footprint_of(block), Column {})
  column.stacked.push(id)
  var next: Id? = id
  while next is some(current) and site.shapes[current].block == block {
    label = site.shapes[current].label
    if not column.lowest_with.has(label) { column.lowest_with[label] = current }
    next = site.shapes[current].parent
  }
}

// Returns whether a shape with this label shares some of that side's wall. A corner isn't enough.
pub fn is_beside(site: Layout, columns: Columns, id: Id, side: Side, label: Str) -> Bool {
  face = site.shapes[id].block.layer_outside(side.axis, side.is_at_start) else return false
  has_neighbour_in(site, columns, layout.root, id, face, label)
}

// Returns whether a shape with this label is directly under some of this one.
pub fn is_over(site: Layout, columns: Columns, id: Id, label: Str) -> Bool {
  face = site.shapes[id].block.layer_outside(:height, is_at_start: true) else return false

  // The floor beneath was cut from the nearest ancestor that begins lower.
  var around = id
  while not site.shapes[around].block.overlaps(face) {
    around = site.shapes[around].parent else panic("the plot begins on the ground")
  }

  has_neighbour_in(site, columns, around, id, face, label)
}

// Walks down the tree from a shape that has all of the face, and enters only the shapes that reach
// the face.
fn has_neighbour_in(
  site: Layout,
  columns: Columns,
  around: Id,
  id: Id,
  face: Block,
  label: Str,
) -> Bool {
  block = site.shapes[id].block
  var to_visit: List<Id> = [around]
  while to_visit.pop() is some(current) {
    shape = site.shapes[current]
    if not shape.block.overlaps(face) { continue }
    if is_neighbour(shape, block, face, label) { return true }
    :divided(children) = shape.fate else continue

    // The floors that end below the face can't reach it. The air that they were cut from does, but
    // the lowest with a label can answer for the rest.
    if children.row == :height
        and keeps_footprint(site.shapes[children.end - 1])
        and columns.by_footprint.get(footprint_of(shape.block)) is some(column)
        and column.highest_up_to(site, face.height.start) is some(higher)
        and higher > current {
      if column.lowest_with.get(label) is some(air)
          and is_neighbour(site.shapes[air], block, face, label) {
        return true
      }

      to_visit.push(higher)
      continue
    }

    (from, to) = match children.row {
      some(axis) => reaching(site.shapes[children.first..children.end], axis, face)
      none => (0, children.end - children.first)
    }

    for offset in from..to { to_visit.push(children.first + offset) }
  }

  false
}

// A shape that the block was cut from surrounds it, and isn't its neighbour.
fn is_neighbour(shape: Shape, block: Block, face: Block, label: Str) -> Bool {
  shape.label == label and shape.block.overlaps(face) and not shape.block.overlaps(block)
}

// Returns whether it was stacked on or relabelled, so that its column may go on.
fn keeps_footprint(air: Shape) -> Bool {
  air.fate is :divided(children) and (children.row == :height or children.end == children.first + 1)
}

// Returns the highest of its stacked shapes that begins at this elevation or below.
fn Column.highest_up_to(self, site: Layout, elevation: Int) -> Id? {
  @stacked.get(@stacked.partition_point(id => site.shapes[id].block.height.start <= elevation) - 1)
}

// A repeat can make a very long row, so this searches it by halves.
fn reaching(row: [Shape], axis: Axis, face: Block) -> (Int, Int) {
  span = face.span(axis)
  (
    row.partition_point(shape => shape.block.span(axis).end <= span.start),
    row.partition_point(shape => shape.block.span(axis).start < span.end),
  )
}
