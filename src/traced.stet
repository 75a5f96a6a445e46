// How a report names a box: by its size, its place and the chain of rules behind it.
import ./chains { Chains }
import ./derive { Derivation }
import ./layout { Id, Shape }
import ./measure { metres }

// A finished derivation, with the chains of its own boxes.
pub type Traced { pub readonly derivation: read Derivation, chains: Chains }
  claim @chains.shapes == @derivation.layout.shapes

pub fn Traced.of(derivation: Derivation) -> Traced {
  Traced { derivation, chains: Chains.of(derivation.layout) }
}

// Returns the lines that begin a box's entry in a list.
pub fn Traced.identify(self, id: Id) -> List<Text> {
  shape = @derivation.layout.shapes[id]
  start = shape.block.height.start
  elevation = if start == 0 { "on the ground" } else { "{metres(start)} m up" }
  ["{shape.label}, {size(shape)} m, at ({place(shape)}), {elevation}", "  Rules: {@chain(id)}"]
}

// Only what's indoors has a height.
pub fn size(shape: Shape) -> Text {
  ground = "{metres(shape.block.width.size())} × {metres(shape.block.depth.size())}"
  if shape.is_indoors { "{ground} × {metres(shape.block.height.size())}" } else { ground }
}

pub fn place(shape: Shape) -> Text {
  "{metres(shape.block.width.start)}, {metres(shape.block.depth.start)}"
}

// A rule that was used several times in a row is named once, with the count.
pub fn Traced.chain(self, id: Id) -> Text {
  runs = @chains.behind(id)
  if runs.is_empty() { return "(none)" }
  runs.map(run => if run.times == 1 { run.rule } else { "{run.rule} ×{run.times}" }).join(" > ")
}
