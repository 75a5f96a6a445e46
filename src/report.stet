// What's printed for a plot.
import ./measure { metres, square_metres }
import ./plots { Plot }

pub fn heading(plot: Plot) -> Text {
  roads = plot.roads.map((side, width) => "{side.name} {metres(width)} m")
  """
    PLOT {plot.name}
    {metres(plot.width)} m wide, {metres(plot.depth)} m deep, {square_metres(plot.area())} m²
    Roads: {if roads.is_empty() { "none" } else { roads.join(", ") }}

    """
}
