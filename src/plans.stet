// Chooses the heights at which a layout gets a plan, and the parts that each plan shows.
import ./layout { Id, Layout, Shape }

// The parts are in order from the front left corner.
pub data Plan { elevation: Int, parts: List<Id> }

// There's a plan of the ground, and one wherever a floor or an unresolved box begins.
pub fn plans(site: Layout) -> List<Plan> {
  var starting_at = Map<Int, List<Id>>()
  for id, shape in site.shapes {
    if shape.is_part() {
      starting_at.get_or_insert(shape.block.height.start, []).push(id)
    }
  }

  var found = List<Plan>(), rising = List<Id>()
  for elevation in starting_at.keys().sorted() {
    starting = starting_at.get(elevation) else panic("it's one of the keys")
    rising.retain(id => site.shapes[id].block.height.end > elevation)
    if elevation == 0 or starting.any(id => needs_plan(site.shapes[id])) {
      parts = (rising + starting).sorted_by(id => {
        (site.shapes[id].block.depth.start, site.shapes[id].block.width.start)
      })

      found.push(Plan { elevation, parts })
    }

    // These also show on each higher plan that they pass through.
    rising.extend(starting.filter(id => needs_plan(site.shapes[id])))
  }

  found
}

fn needs_plan(part: Shape) -> Bool { part.is_indoors or part.fate is :unresolved }
