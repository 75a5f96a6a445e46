// Finds what lies against a box. A box that has since been divided still counts, under the label
// that it had, so a rule needn't know how far its neighbours have got.
import ./geometry { Axis, Block, Side }
import ./layout { Id, Layout }

// Returns whether a shape with this label shares some of that side's wall. A corner isn't enough.
pub fn is_beside(site: Layout, id: Id, side: Side, label: Str) -> Bool {
  face = site.shapes[id].block.layer_outside(side.axis, side.is_at_start) else return false
  has_neighbour_in(site, id, face, label)
}

// Returns whether a shape with this label is directly under some of this one.
pub fn is_over(site: Layout, id: Id, label: Str) -> Bool {
  face = site.shapes[id].block.layer_outside(:height, is_at_start: true) else return false
  has_neighbour_in(site, id, face, label)
}

// Walks down the tree, and enters only the shapes that reach the face.
fn has_neighbour_in(site: Layout, id: Id, face: Block, label: Str) -> Bool {
  var to_visit: List<Id> = [layout.root]
  while to_visit.pop() is some(current) {
    shape = site.shapes[current]
    if not shape.block.overlaps(face) { continue }

    // A shape that this one was cut from surrounds it, and isn't its neighbour.
    if shape.label == label and not shape.block.overlaps(site.shapes[id].block) { return true }
    :divided(children) = shape.fate else continue
    (from, to) = match children.row {
      some(axis) => reaching(site.shapes[children.first..children.end], axis, face)
      none => (0, children.end - children.first)
    }

    for offset in from..to { to_visit.push(children.first + offset) }
  }

  false
}

// A repeat can make a very long row, so this searches it by halves.
fn reaching(row: [layout.Shape], axis: Axis, face: Block) -> (Int, Int) {
  span = face.span(axis)
  (
    row.partition_point(shape => shape.block.span(axis).end <= span.start),
    row.partition_point(shape => shape.block.span(axis).start < span.end),
  )
}
