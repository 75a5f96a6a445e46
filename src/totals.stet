// The figures by which planners compare one plot or draft with another.
import ./layout { Layout }

// The ground areas, with the layout's `covered`, add up to the plot.
pub data Totals {
  floors: Int = 0,  // in the tallest stack
  height: Int = 0,
  open_ground: Int = 0,
  refused_ground: Int = 0,
  unresolved_ground: Int = 0,
  refused: Int = 0,
  unresolved: Int = 0,
}

pub fn of(layout: Layout) -> Totals {
  var totals = Totals {}
  for shape in layout.shapes {
    if shape.is_indoors {
      totals.floors = max(totals.floors, shape.level + 1)
      totals.height = max(totals.height, shape.block.height.end)
    }

    bare_ground = if shape.level == 0 and not shape.is_indoors {
      shape.block.footprint()
    } else {
      0
    }

    match shape.fate {
      :open => totals.open_ground += bare_ground
      :refused(_, _) => {
        totals.refused += 1
        totals.refused_ground += bare_ground
      }
      :unresolved => {
        totals.unresolved += 1
        totals.unresolved_ground += bare_ground
      }
      :built | :divided(_) => {}
    }
  }

  totals
}
