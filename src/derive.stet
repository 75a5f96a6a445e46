// Applies the rules to a plot until no box is left to try.
import ./conditions { Contact }
import ./division { Division, Misfit, TooManyPieces }
import ./formulas { DivisionByZero, Formula, PlotQuantity, Quantity }
import ./fraction { Fraction }
import ./layout { Floor, Id, Layout, Shape, Trial }
import ./measure { area_places, length_places }
import ./neighbours { StackIndex }
import ./plots { Plot }
import ./queue { Queue, Turn }
import ./rules { Draft, Rule, Stack }
import ./tally { Cap, Tally, have_same_terms }

// A rule that was for a box's label, and wasn't used on it.
pub data Miss { rule: Text, reason: Misfit }

pub fn Miss.explanation(self) -> Text { "Rule {@rule} doesn't fit: {@reason.explanation()}." }

pub type Derivation {
  pub readonly plot: Plot,
  pub readonly layout: Layout,
  pub readonly misses: Map<Id, List<Miss>> = Map(),
  growing: Map<Id, Growth> = Map(),  // the shapes that are the top of an unfinished stack
  pub readonly stacks: StackIndex = StackIndex.new(),  // of the floors that were kept
}
  claim @layout.allowance == @plot.allowance and @layout.site == @plot.block()
  claim every id, _ in @misses { id < @layout.shapes.size }

// A stack rises one floor at a time, so that the first wing can't take the whole allowance.
data Growth {
  rule: Size,  // its position in the draft
  is_first: Bool = true,
  floors_left: Int?,
  height: Int,
  label: Text,
  rest: Text?,
}

// What a rule that fits a box would do to it.
type Step = divide(Division) | stack(Growth) | finish

// The first rule that fits a box, by its position in the draft, and those that were tried before
// it.
data Choice { misses: List<Miss>, fit: (Size, Step)? }

// What became of a box when it was tried. One that stacks has yet to try its floor.
type Outcome = used(rule: Size) | stacks(Growth) | unresolved | waits

// The draft is at fault, and there's no result for this plot.
pub data Stopped {
  rule: Text?,  // none if it was an exemption's cap
  line: Int,
  cause: Cause,
}

pub type Cause = division_by_zero | too_many_boxes | too_high

// A stack would reach beyond the longest Length.
data TooHigh {}

// Gives the boxes their turns, in the queue's order. Each turn leads to a list of later ones, and
// that's the only way for a box after the plot itself to join the queue.
pub fn derive(plot: Plot, draft: Draft, max_boxes: Int) -> Derivation {
  // No draft can count more than the plot allows.
  claim if succeeds {
    result.plot == plot and result.layout.counted <= plot.allowance
  }

  // What's taken off is for the draft's own exemptions, whose caps never change.
  claim if succeeds {
    any tallies_for(_, _) returned unused { have_same_terms(result.layout.tallies, unused) }
  }

  // No box is left unresolved without every rule for its label having been tried on it.
  claim if succeeds {
    every id in 0..result.layout.shapes.size { has_had_its_turn(result, id, draft) }
  }

  // A box that has waited goes only when all the lower boxes have had their turn, and each one at
  // its height has either had its turn or waited too.
  claim before Derivation.develop(so_far, id, _, _, has_waited) {
    if has_waited {
      every other in 0..so_far.layout.shapes.size {
        has_had_its_turn(so_far, other, draft)
          or elevation(so_far, other) > elevation(so_far, id)
          or (elevation(so_far, other) == elevation(so_far, id) and came_to_wait(so_far, other))
      }
    }
  }

  // The search for neighbours is told of every floor that's kept.
  claim after Layout.judge_floor(_, trial) returned true { StackIndex.record(id: trial.id) called }

  start = Layout.new(plot.block(), plot.allowance, rules.plot_label, tallies_for(plot, draft))
  spec unused = start.tallies
  var derivation = Derivation { plot, layout: start }, queue = Queue.new()
  queue.add(derivation.turns_from(layout.root))
  loop {
    invariant derivation.plot == plot and derivation.layout.counted <= plot.allowance
    invariant have_same_terms(derivation.layout.tallies, unused)
    invariant every turn in queue.turns() { is_turn_of(derivation, turn) }
    invariant every id in 0..derivation.layout.shapes.size {
      has_had_its_turn(derivation, id, draft) or is_queued(queue.turns(), id)
    }

    Turn { id, has_waited, .. } = queue.take_first() else return derivation

    // Only this box has left the queue.
    prove every other in 0..derivation.layout.shapes.size {
      other == id or has_had_its_turn(derivation, other, draft) or is_queued(queue.turns(), other)
    }

    first_piece = derivation.layout.shapes.size
    later_turns: List<Turn> = match derivation.develop(id, draft, max_boxes, has_waited) {
      :used(rule) => {
        derivation.limit_boxes(draft.rules[rule], max_boxes)
        derivation.turns_from(first_piece)
      }
      :stacks(growth) => derivation.grow(id, growth, draft, max_boxes)
      :waits => [derivation.turn(id, has_waited: true)]
      :unresolved => []
    }

    // This box and its pieces have each had their turn, or are about to join the queue.
    prove every other in 0..derivation.layout.shapes.size {
      has_had_its_turn(derivation, other, draft)
        or is_queued(queue.turns(), other)
        or is_queued(later_turns, other)
    }

    queue.add(later_turns)
  }
}

fn Derivation.turn(self, id: Id, has_waited: Bool) -> Turn {
  Turn { height: @layout.shapes[id].block.height.start, has_waited, id }
}

// Returns a first turn for this box and each younger one.
fn Derivation.turns_from(self, first: Id) -> List<Turn> {
  claim every id in first..@layout.shapes.size { is_queued(result, id) }
  claim every turn in result { is_turn_of(self, turn) and not turn.has_waited }

  List.filled_by(@layout.shapes.size - first, at => @turn(first + at, has_waited: false))
}

fn Derivation.limit_boxes(self, last_used: Rule, max_boxes: Int) {
  if @layout.shapes.size > max_boxes { fail stopped(last_used, :too_many_boxes) }
}

// Works out the caps on the bare plot.
fn tallies_for(plot: Plot, draft: Draft) -> List<Tally> {
  claim if succeeds {
    result.size == draft.exemptions.size and every at, each in result {
      each.labels == draft.exemptions[at].labels and each.built == 0
    }
  }

  draft.exemptions.map(exemption => {
    cap = exemption.cap.map(formula => cap_on(plot, formula)) catch DivisionByZero(_) {
      fail Stopped { rule: none, line: exemption.line, cause: :division_by_zero }
    }

    Tally { labels: exemption.labels, cap }
  })
}

fn cap_on(plot: Plot, formula: Formula) -> Cap {
  tally.cap_of(formula.value(quantity => {
    :of_plot(of_plot) = quantity else panic("a draft is refused if a cap has any other measure")
    look_up_on(plot, of_plot)
  }))
}

// The box has been dealt with, or else there's a reason on record for each rule that's for it.
pub spec fn has_had_its_turn(derivation: Derivation, id: Int, draft: Draft) -> Bool {
  shape = derivation.layout.shapes.get(id) else return false
  shape.fate is not :unresolved
    or explains(derivation.misses.get(id) else [], draft.rules, shape.label)
}

spec fn explains(misses: [Miss], tried: [Rule], label: Str) -> Bool {
  every rule in tried {
    if rule.labels.has(label) {
      any miss in misses { miss.rule == rule.name }
    }
  }
}

spec fn elevation(derivation: Derivation, id: Int) -> Int {
  derivation.layout.shapes[id].block.height.start
}

// A refused floor's ids are used again, so this checks that it was the very same box.
spec fn came_to_wait(derivation: Derivation, id: Int) -> Bool {
  any Derivation.develop(then, tried, _, _, _) returned :waits {
    tried == id and then.layout.shapes.get(id)?.block == derivation.layout.shapes.get(id)?.block
  }
}

spec fn is_turn_of(derivation: Derivation, turn: Turn) -> Bool {
  turn.id < derivation.layout.shapes.size
    and turn.height == elevation(derivation, turn.id)
    and if turn.has_waited { came_to_wait(derivation, turn.id) } else { true }
}

spec fn is_queued(turns: [Turn], id: Int) -> Bool {
  any turn in turns { turn.id == id }
}

pub fn Derivation.has_unresolved(self) -> Bool {
  @layout.shapes.any(shape => shape.fate is :unresolved)
}

// Goes on with the shape's stack, or else uses the first rule that fits it, unless it has to wait.
// Either way, a floor is left to `grow`.
fn Derivation.develop(
  edit self,
  id: Id,
  draft: Draft,
  max_boxes: Int,
  has_waited: Bool,
) -> Outcome {
  require id < @layout.shapes.size and @layout.shapes[id].fate is :unresolved

  // A box waits only once, and that changes nothing.
  claim if succeeds and result is :waits {
    not has_waited and @layout.shapes == old @layout.shapes and @misses == old @misses
  }

  // It waits just when it comes to a rule that has `touches LABEL`.
  claim if succeeds and not has_waited and not (old @growing).has(id) {
    (result is :waits) == comes_to_look_beside(old self, id, draft, max_boxes)
  }

  // Otherwise it stays unresolved just when no rule fits it, or until its floor is tried.
  claim if succeeds {
    (@layout.shapes[id].fate is :unresolved) == (result is not :used(_))
  }

  claim if succeeds and result is :unresolved {
    are_all_misfits(old self, id, draft.rules, max_boxes)
  }

  claim if succeeds and not (old @growing).has(id) and result is :used(position) {
    is_first_fit(old self, id, draft, position, max_boxes)
      and @layout.shapes[id].rule == draft.rules[position].name
  }

  claim if succeeds and not (old @growing).has(id) and result is :stacks(growth) {
    is_first_fit(old self, id, draft, growth.rule, max_boxes) and growth.is_first
  }

  claim if succeeds and result is not :waits | :stacks(_) { has_had_its_turn(self, id, draft) }
  claim if succeeds and result is not :used(_) { @layout == old @layout }
  claim @layout.counted <= old @layout.counted
  claim have_same_terms(@layout.tallies, old @layout.tallies)
  claim @plot == old @plot and @layout.shapes.size >= old @layout.shapes.size
  claim @layout.shapes[id].block == (old @layout.shapes)[id].block
  claim every other in 0..old @layout.shapes.size {
    other == id
      or (@layout.shapes[other] == (old @layout.shapes)[other]
        and @misses.get(other) == (old @misses).get(other))
  }

  if @growing.swap_remove(id) is some(growth) { return :stacks(growth) }

  Choice { misses, fit } = @choose(id, draft, max_boxes, has_waited) else return :waits
  if not misses.is_empty() { @misses[id] = misses }
  (position, step) = fit else return :unresolved
  rule = draft.rules[position]
  match step {
    :divide(pieces) => @layout.divide(id, rule.name, pieces)
    :stack(growth) => return :stacks(growth)
    :finish => @layout.finish(id, rule.name)
  }

  :used(position)
}

// Each of these rules is either for other labels, or doesn't fit the box.
spec fn are_all_misfits(derivation: Derivation, id: Id, tried: [Rule], max_boxes: Int) -> Bool {
  every position, rule in tried {
    if rule.labels.has(derivation.layout.shapes[id].label) {
      derivation.step_for(id, rule, position, max_boxes) fails Misfit
    }
  }
}

spec fn is_first_fit(
  derivation: Derivation,
  id: Id,
  draft: Draft,
  position: Size,
  max_boxes: Int,
) -> Bool {
  position < draft.rules.size
    and draft.rules[position].labels.has(derivation.layout.shapes[id].label)
    and derivation.step_for(id, draft.rules[position], position, max_boxes) succeeds
    and are_all_misfits(derivation, id, draft.rules[..position], max_boxes)
}

spec fn comes_to_look_beside(derivation: Derivation, id: Id, draft: Draft, max_boxes: Int) -> Bool {
  any position, rule in draft.rules {
    rule.labels.has(derivation.layout.shapes[id].label)
      and rule.looks_beside()
      and are_all_misfits(derivation, id, draft.rules[..position], max_boxes)
  }
}

// Returns none if the box has to wait.
fn Derivation.choose(self, id: Id, draft: Draft, max_boxes: Int, has_waited: Bool) -> Choice? {
  require id < @layout.shapes.size
  claim if succeeds {
    (result is none) == (not has_waited and comes_to_look_beside(self, id, draft, max_boxes))
  }

  claim if succeeds and result is some(choice) and choice.fit is some((position, _)) {
    is_first_fit(self, id, draft, position, max_boxes)
  }

  claim if succeeds and result is some(choice) and choice.fit is some((position, :stack(growth))) {
    growth.rule == position and growth.is_first
  }

  claim if succeeds and result is some(choice) and choice.fit is none {
    are_all_misfits(self, id, draft.rules, max_boxes)
      and explains(choice.misses, draft.rules, @layout.shapes[id].label)
  }

  var misses = List<Miss>()
  for position, rule in draft.rules {
    invariant are_all_misfits(self, id, draft.rules[..position], max_boxes)
    invariant has_waited or every earlier in draft.rules[..position] {
      if earlier.labels.has(@layout.shapes[id].label) { not earlier.looks_beside() }
    }

    if not rule.labels.has(@layout.shapes[id].label) { continue }
    if not has_waited and rule.looks_beside() { return none }
    step = @step_for(id, rule, position, max_boxes) catch e {
      match e {
        Misfit(reason) => misses.push(Miss { rule: rule.name, reason })
        DivisionByZero(_) => fail stopped(rule, :division_by_zero)
        TooManyPieces(_) => fail stopped(rule, :too_many_boxes)
        TooHigh(_) => fail stopped(rule, :too_high)
      }

      continue
    }

    return Choice { misses, fit: (position, step) }
  }

  Choice { misses, fit: none }
}

fn stopped(rule: Rule, cause: Cause) -> Stopped {
  Stopped { rule: rule.name, line: rule.line, cause }
}

// Fails with a Misfit if the rule doesn't fit.
fn Derivation.step_for(self, id: Id, rule: Rule, position: Size, max_boxes: Int) -> Step {
  if rule.condition is some(condition)
      and not condition.holds(quantity => @look_up(id, quantity), contact => @has(id, contact)) {
    fail Misfit.condition_false
  }

  if @layout.has_used(id, rule.name) { fail Misfit.already_used }

  block = @layout.shapes[id].block
  pieces = match rule.action {
    :trim(edges, rest) => {
      sized = edges.map(edge => division.Edge {
        side: edge.side,
        size: @value(id, edge.size),
        label: edge.label,
      })

      division.trim(block, sized, rest)
    }
    :split(axis, parts) => {
      sized = parts.map(part => division.Part {
        amount: @value(id, part.amount),
        is_share: part.is_share,
        label: part.label,
      })

      division.split(block, axis, sized)
    }
    :repeat(axis, size, label, rest) =>
      division.repeat(block, axis, @value(id, size), label, rest, max_boxes)
    :relabel(label) => division.relabel(block, label)
    :stack(stack) => return :stack(@plan_growth(id, stack, position))
    :open if @layout.shapes[id].is_indoors => fail Misfit.indoors
    :built if not @layout.shapes[id].is_indoors => fail Misfit.not_indoors
    :open | :built => return :finish
  }

  :divide(pieces)
}

fn Derivation.plan_growth(self, id: Id, stack: Stack, rule: Size) -> Growth {
  // A floor's height is its formula's, to the nearest millimetre.
  claim if succeeds { @value(id, stack.height).rounds_to(result.height, 1000) }

  // Before any floor is tried, a stack is too high only if one floor alone is over 1,000 km.
  claim if fails TooHigh {
    @value(id, stack.height).top() > 1_000_000 * @value(id, stack.height).bottom()
  }

  if @layout.shapes[id].is_indoors { fail Misfit.indoors }
  height = @value(id, stack.height)
  if height.compare(Fraction.of(1, length_places)) < 0 { fail Misfit.step_too_small }

  var floors_left: Int? = none
  if stack.count is some(formula) {
    count = @value(id, formula)
    if count.compare(Fraction.of(1)) < 0 { fail Misfit.no_floors }

    // No stack could reach a count that's too large for an Int, so that's the same as having none.
    floors_left = count.to_units(0, :down)
  }

  millimetres = height.to_units(length_places, :half_up) else fail TooHigh {}
  Growth { rule, floors_left, height: millimetres, label: stack.label, rest: stack.rest }
}

// Tries a stack's next floor: adds it, carves it, keeps or refuses it, and plans what's above it.
// Returns the turns that the new boxes still have to take.
fn Derivation.grow(edit self, id: Id, growth: Growth, draft: Draft, max_boxes: Int) -> List<Turn> {
  require id < @layout.shapes.size

  // The floor is as high as the stack's rule said.
  spec storey = old @layout.shapes.size
  claim if succeeds and @layout.shapes[id].fate is not :refused(_, _) {
    storey < @layout.shapes.size and @layout.shapes[storey].block.height.size() == growth.height
  }

  // In a draft with exemptions, it's judged only once each of its pieces has had its turn or waits.
  claim before Layout.judge_floor(carved, trial) {
    draft.exemptions.is_empty() or every piece in storey..carved.shapes.size {
      piece == trial.air()
        or carved.shapes[piece].fate is not :unresolved
        or Derivation.develop(id: piece) returned _
    }
  }

  // It's refused just when it's judged to take the counted area over the allowance.
  claim if succeeds {
    any Layout.judge_floor(judged, _) returned is_kept {
      is_kept == (@layout.shapes[id].fate is not :refused(_, _))
        and @layout.counted == judged.counted
    }
  }

  // A refused floor leaves no boxes, misses or area behind.
  claim if succeeds and @layout.shapes[id].fate is :refused(_, _) {
    @layout.shapes.size == storey
      and @layout.has_figures_of(old @layout)
      and every other: Id { @misses.get(other) == (old @misses).get(other) }
  }

  claim if succeeds { @layout.counted <= max(old @layout.counted, @plot.allowance) }
  claim if succeeds { have_same_terms(@layout.tallies, old @layout.tallies) }
  claim if succeeds and growth.is_first { @layout.shapes[id].rule == draft.rules[growth.rule].name }
  claim if succeeds {
    @plot == old @plot
      and @layout.shapes.size >= storey
      and @layout.shapes[id].fate is not :unresolved
      and @layout.shapes[id].block == (old @layout.shapes)[id].block
      and every other in 0..storey {
        other == id
          or (@layout.shapes[other] == (old @layout.shapes)[other]
            and @misses.get(other) == (old @misses).get(other))
      }
  }

  // No new box is lost.
  claim if succeeds {
    every piece in storey..@layout.shapes.size {
      has_had_its_turn(self, piece, draft) or is_queued(result, piece)
    }
  }

  claim if succeeds {
    every turn in result { is_turn_of(self, turn) }
  }

  claim before Derivation.develop(_, _, _, _, has_waited) { not has_waited }

  rule = draft.rules[growth.rule]
  floor = growth.next_floor(@layout.shapes[id], rule)

  // A chain names a stack's rule only once.
  trial = @layout.add_floor(id, if growth.is_first { rule.name } else { none }, floor)
  air = trial.air()

  // Only an exemption can make a floor count for less than its footprint. Without one, the floor
  // can be judged as it is, and takes its turn like any other box.
  var turns: List<Turn> = if draft.exemptions.is_empty() {
    [@turn(trial.storey, has_waited: false)]
  } else {
    @limit_boxes(rule, max_boxes)
    @carve(trial.storey, air, draft, max_boxes)
  }

  if not @keep_or_refuse(trial) { return [] }
  @limit_boxes(rule, max_boxes)
  if @plan_above(air, growth) is some(turn) { turns.push(turn) }
  turns
}

fn Growth.next_floor(self, top: Shape, rule: Rule) -> Floor {
  // The draft is stopped just when this very floor would reach the top of the sky.
  claim fails == (@height >= top.block.height.size())

  if @height >= top.block.height.size() { fail stopped(rule, :too_high) }
  label_above: Text = if @floors_left == 1 { @rest else rules.roof_label } else { top.label }
  Floor { height: @height, label: @label, label_above }
}

// Gives a new floor and its pieces their first try, oldest first. Returns the turns of those that
// wait.
fn Derivation.carve(edit self, storey: Id, air: Id, draft: Draft, max_boxes: Int) -> List<Turn> {
  require storey < air < @layout.shapes.size
  claim if succeeds { @has_only_carved(old self, storey, air) }
  claim if succeeds {
    every piece in storey..@layout.shapes.size {
      piece == air
        or (Derivation.develop(id: piece) returned _
          and (has_had_its_turn(self, piece, draft) or is_queued(result, piece)))
    }
  }

  claim if succeeds {
    every turn in result { is_turn_of(self, turn) }
  }

  claim before Derivation.develop(_, _, _, _, has_waited) { not has_waited }

  var waiting = List<Turn>(), next = storey
  while next < @layout.shapes.size {
    invariant storey <= next <= @layout.shapes.size and @has_only_carved(old self, storey, air)

    if next != air {
      match @develop(next, draft, max_boxes, has_waited: false) {
        :used(rule) => @limit_boxes(draft.rules[rule], max_boxes)
        :stacks(_) => panic("no stack fits indoors")
        :waits => waiting.push(@turn(next, has_waited: true))
        :unresolved => {}
      }
    }

    next += 1
  }

  waiting
}

spec fn Derivation.has_only_carved(self, before: Derivation, storey: Id, air: Id) -> Bool {
  @plot == before.plot
    and have_same_terms(@layout.tallies, before.layout.tallies)
    and storey < air < before.layout.shapes.size <= @layout.shapes.size
    and @layout.shapes[storey].block == before.layout.shapes[storey].block
    and @layout.shapes[air] == before.layout.shapes[air]
    and every other in 0..storey {
      @layout.shapes[other] == before.layout.shapes[other]
        and @misses.get(other) == before.misses.get(other)
    }
}

// Has the layout judge a floor, and brings the records that are kept beside the layout into step
// with it. Returns whether the floor was kept.
fn Derivation.keep_or_refuse(edit self, take trial: Trial) -> Bool {
  proved require trial.can_be_undone(@layout)

  (cut_from, first, end) = (trial.id, trial.storey, @layout.shapes.size)
  if @layout.judge_floor(trial) {
    @stacks.record(@layout, cut_from)
    return true
  }

  // The floor's ids will be used again. Its misses are the latest, so removing them keeps the
  // others in order.
  spec carved = @misses
  for piece in first..end {
    invariant every other: Id {
      @misses.get(other) == if first <= other < piece { none } else { carved.get(other) }
    }

    _ = @misses.swap_remove(piece)
  }

  false
}

// The air above a floor that was kept gets the stack's next floor, or goes on to other rules, or is
// left open as a roof. Returns its turn, unless it's a roof.
fn Derivation.plan_above(edit self, air: Id, growth: Growth) -> Turn? {
  if growth.floors_left != 1 {
    floors_left = growth.floors_left.map(count => count - 1)
    @growing[air] = Growth { ..growth, is_first: false, floors_left }
  } else if growth.rest is none {
    @layout.finish(air, none)
    return none
  }

  @turn(air, has_waited: false)
}

fn Derivation.value(self, id: Id, formula: Formula) -> Fraction {
  formula.value(quantity => @look_up(id, quantity))
}

fn Derivation.look_up(self, id: Id, quantity: Quantity) -> Fraction {
  // A formula reads the very figures that Layout's claims are about.
  claim if quantity is :covered { result.equals(@layout.covered, 1_000_000) }
  claim if quantity is :built { result.equals(@layout.built, 1_000_000) }
  claim if quantity is :counted { result.equals(@layout.counted, 1_000_000) }
  claim if quantity is :level { result.equals(@layout.shapes[id].level, 1) }

  block = @layout.shapes[id].block
  match quantity {
    :width => Fraction.of(block.width.size(), length_places)
    :depth => Fraction.of(block.depth.size(), length_places)
    :area => Fraction.of(block.footprint(), area_places)
    :level => Fraction.of(@layout.shapes[id].level)
    :elevation => Fraction.of(block.height.start, length_places)
    :built => Fraction.of(@layout.built, area_places)
    :counted => Fraction.of(@layout.counted, area_places)
    :covered => Fraction.of(@layout.covered, area_places)
    :setback(side) => Fraction.of(@plot.setback(block, side), length_places)
    :of_plot(of_plot) => look_up_on(@plot, of_plot)
  }
}

fn look_up_on(plot: Plot, quantity: PlotQuantity) -> Fraction {
  match quantity {
    :allowance => Fraction.of(plot.allowance, area_places)
    :width => Fraction.of(plot.width, length_places)
    :depth => Fraction.of(plot.depth, length_places)
    :area => Fraction.of(plot.area(), area_places)
    :road(side) => Fraction.of(plot.roads.get(side) else 0, length_places)
  }
}

fn Derivation.has(self, id: Id, contact: Contact) -> Bool {
  block = @layout.shapes[id].block
  match contact {
    :road(sides) => sides.any(side => @plot.roads.has(side) and @plot.setback(block, side) == 0)
    :beside(label, sides) =>
      sides.any(side => neighbours.is_beside(@layout, @stacks, id, side, label))
    :over(label) => neighbours.is_over(@layout, @stacks, id, label)
  }
}
