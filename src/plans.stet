// Chooses the heights at which a layout gets a plan, and the parts that each plan shows.
import big { Integer }
import ./layout { Id, Layout, Shape }

// The parts are in order from the front left corner.
pub data Plan { elevation: Int, parts: List<Id> }

// Floors are numbered by their level. One that's asked for needn't exist, so it can outgrow an Int.
pub type FloorNumber = Integer where it.sign() >= 0, "must be at least 0"

// There's a plan of the ground, and one wherever a floor or an unresolved box begins. Given a
// floor, this returns just that floor's and those where an unresolved box begins.
pub fn plans(layout: Layout, floor: FloorNumber?) -> List<Plan> {
  // Each unresolved box, and each built part that's asked for, is on a plan where it begins.
  claim every id, shape in layout.shapes {
    if must_be_seen(shape, floor) { is_planned(result, id, shape.block.height.start) }
  }

  // A plan shows only parts that are really at its height.
  claim every plan in result {
    every id in plan.parts { is_part_at(layout.shapes, id, plan.elevation) }
  }

  // A plan's parts depend on its height alone, and not on which floor was asked for.
  claim every plan in result { has_its_parts(plan, layout.shapes) }

  // Given a floor, the plans are all at heights where it or an unresolved box begins.
  claim if floor is some(number) {
    every plan in result {
      begins_at(layout.shapes, number.value(), plan.elevation)
        or is_unresolved_from(layout.shapes, plan.elevation)
    }
  }

  // The lowest is first, and no height has two.
  claim every at in 1..result.size { result[at - 1].elevation < result[at].elevation }

  // No part is on a plan twice.
  claim every plan in result { are_distinct(plan.parts) }

  var starting_at = Map<Int, List<Id>>()
  for id, shape in layout.shapes {
    invariant every elevation, ids in starting_at {
      are_distinct(ids) and every part in ids {
        part < id and layout.shapes[part].block.height.start == elevation
      }
    }

    invariant every earlier in 0..id {
      if layout.shapes[earlier].is_part() {
        starting_at.get(layout.shapes[earlier].block.height.start) is some(ids) and ids.has(earlier)
      }
    }

    invariant every elevation, ids in starting_at {
      every part in ids { is_part_at(layout.shapes, part, elevation) }
    }

    if shape.is_part() {
      starting_at.get_or_insert(shape.block.height.start, []).push(id)
    }
  }

  var found = List<Plan>(), rising = List<Id>()
  elevations = starting_at.keys().sorted()
  for at, elevation in elevations {
    invariant are_distinct(rising) and every plan in found { are_distinct(plan.parts) }
    invariant every id, shape in layout.shapes {
      if must_be_seen(shape, floor) and elevations[..at].has(shape.block.height.start) {
        is_planned(found, id, shape.block.height.start)
      }
    }

    invariant every id in rising {
      at > 0
        and id < layout.shapes.size
        and layout.shapes[id].is_part()
        and layout.shapes[id].block.height.start <= elevations[at - 1]
    }

    invariant every id in rising { shows_from_below(layout.shapes[id]) }
    invariant every id, shape in layout.shapes {
      if at > 0
          and shape.is_part()
          and shows_from_below(shape)
          and shape.block.height.start <= elevations[at - 1] < shape.block.height.end {
        rising.has(id)
      }
    }

    prove at == 0 or elevations[at - 1] < elevation
    starting = starting_at.get(elevation) else panic("it's one of the keys")
    rising.retain(id => layout.shapes[id].block.height.end > elevation)
    if starting.any(id => gets_a_plan(layout.shapes[id], floor)) {
      parts = (rising + starting).sorted_by(id => {
        (layout.shapes[id].block.depth.start, layout.shapes[id].block.width.start)
      })

      prove are_distinct(rising + starting)
      prove are_distinct(parts)
      prove every shape in layout.shapes {
        if shape.is_part() and shape.block.height.start < elevation {
          at > 0 and shape.block.height.start <= elevations[at - 1]
        }
      }

      prove every id, shape in layout.shapes { parts.has(id) == belongs_at(shape, elevation) }
      found.push(Plan { elevation, parts })
    }

    rising.extend(starting.filter(id => shows_from_below(layout.shapes[id])))
  }

  found
}

// Returns whether there's to be a plan at the height where this part begins.
fn gets_a_plan(part: Shape, floor: FloorNumber?) -> Bool {
  if part.fate is :unresolved { return true }
  if floor is some(number) { is_of_floor(part, number) } else { is_of_any_floor(part) }
}

// Returns whether this part is also on each higher plan that it passes through.
fn shows_from_below(part: Shape) -> Bool { part.is_indoors or part.fate is :unresolved }

// Floor 0 is all the ground, so every plot has it.
pub fn has_floor(layout: Layout, number: FloorNumber) -> Bool {
  layout.shapes.any(shape => is_of_floor(shape, number))
}

fn is_of_floor(shape: Shape, number: FloorNumber) -> Bool {
  number.to_int() == shape.level and is_of_any_floor(shape)
}

// The ground counts as a floor even where it's bare.
fn is_of_any_floor(shape: Shape) -> Bool { shape.block.height.start == 0 or shape.is_indoors }

// Asking for one floor never hides an unresolved box.
pub spec fn must_be_seen(shape: Shape, floor: FloorNumber?) -> Bool {
  shape.fate is :unresolved
    or (shape.fate is :built
      and if floor is some(number) { shape.level == number.value() } else { true })
}

spec fn has_its_parts(plan: Plan, shapes: [Shape]) -> Bool {
  every id, shape in shapes { plan.parts.has(id) == belongs_at(shape, plan.elevation) }
}

// A plan has what begins at its height, and the floors and unresolved boxes that pass through it.
spec fn belongs_at(shape: Shape, elevation: Int) -> Bool {
  height = shape.block.height
  shape.is_part()
    and (height.start == elevation
      or (shape.is_indoors or shape.fate is :unresolved) and height.start < elevation < height.end)
}

spec fn begins_at(shapes: [Shape], floor: Int, elevation: Int) -> Bool {
  floor == 0 and elevation == 0 or any shape in shapes {
    shape.is_indoors and shape.level == floor and shape.block.height.start == elevation
  }
}

spec fn is_unresolved_from(shapes: [Shape], elevation: Int) -> Bool {
  any shape in shapes {
    shape.fate is :unresolved and shape.block.height.start == elevation
  }
}

pub spec fn is_planned(all: [Plan], id: Id, elevation: Int) -> Bool {
  any plan in all { plan.elevation == elevation and plan.parts.has(id) }
}

spec fn is_part_at(shapes: [Shape], id: Id, elevation: Int) -> Bool {
  shape = shapes.get(id) else return false
  shape.is_part() and shape.block.height.start <= elevation < shape.block.height.end
}

pub spec fn are_distinct(ids: [Id]) -> Bool {
  every i in 0..ids.size {
    every j in 0..i { ids[i] != ids[j] }
  }
}
