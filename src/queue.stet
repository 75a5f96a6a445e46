// The order in which boxes are tried.
import ./layout { Id }

// A box's place in the queue. Turns are compared field by field, so the lowest box goes first. At
// one height, those that wait for their neighbours go last, and otherwise the oldest goes first.
pub data Turn { height: Int, has_waited: Bool, id: Id }

Turn is Ordered

fn goes_before(one: Turn, other: Turn) -> Bool { one < other }

pub type Queue { heap: Heap<Turn> }
  claim is_heap(@heap.items(), goes_before)

pub fn Queue.new() -> Queue { Queue { heap: Heap<Turn>() } }

pub spec fn Queue.turns(self) -> [Turn] { @heap.items() }

pub fn Queue.add(edit self, turns: [Turn]) {
  claim every turn in (old self).turns() { @turns().has(turn) }
  claim every turn in turns { @turns().has(turn) }
  claim every turn in @turns() { (old self).turns().has(turn) or turns.has(turn) }

  for turn in turns { @heap.push(turn, goes_before) }
}

pub fn Queue.take_first(edit self) -> Turn? {
  claim (result is none) == (old self).turns().is_empty()
  claim if result is some(first) {
    (old self).turns().has(first) and every turn in (old self).turns() { first <= turn }
  }

  // The others stay.
  claim every turn in (old self).turns() { result == turn or @turns().has(turn) }
  claim every turn in @turns() { (old self).turns().has(turn) }

  @heap.pop(goes_before)
}
