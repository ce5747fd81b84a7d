// Searches a trained table's rivals for one that loses less at the coder's allowance. A loss here
// is `Trial.loss`, which is the last column of the report's starred row.

import ./rivals { Boundaries }
import ./tables { Bit, Table }
import ./training
import ./trials { Trial }

// Returns a table to use in place of the plain one, or none to keep that.
pub fn fit(plain: Table, trial: Trial) -> Table? {
  claim if result is some(fitted) { trial.loss(fitted) < trial.loss(plain) }
  claim if trial.deliver(plain).cut_count == 0 { result is none }

  if trial.deliver(plain).cut_count == 0 { return none }

  var search = Search(plain.boundaries, plain.low_bit, trial)
  _ = search.take_best_of([rivals.widest(plain.boundaries)] + grow_rivals(plain, trial))

  // This has to come last, since it only ends when no move of one boundary helps.
  while search.move_each_boundary() { search.nudge() }

  found = training.table_with(trial.tallies, plain.low_bit, search.best)
  if trial.loss(found) < trial.loss(plain) { found } else { none }
}

// The loss jumps once pages are cut, so moving boundaries in from the plain table's soon gets
// stuck. This starts with narrow levels, and lets them grow to fill the room. It does so for each
// number of levels, since a few wide ones can be better than many narrow ones.
fn grow_rivals(plain: Table, trial: Trial) -> List<Boundaries> {
  var grown = List<Boundaries>()
  var with_fewer = Search(rivals.widest(plain.boundaries), plain.low_bit, trial).least
  for count in 1..=plain.top_confidence() {
    start = rivals.narrowest(plain.boundaries, count, trial.tallies)
    var search = Search(start, plain.low_bit, trial)

    // If one more level loses more even at its narrowest, there's no room for it to grow in.
    if search.least > with_fewer { break }
    with_fewer = search.least
    search.nudge()
    grown.push(search.best)
  }

  grown
}

data Search {
  trial: read Trial,
  low_bit: Bit,
  best: Boundaries,
  least: F64,                      // the best's loss
  tried: Set<Boundaries> = Set(),  // None of these loses less than the best.
}

fn Search.new(take start: Boundaries, low_bit: Bit, trial: Trial) -> Search {
  least = trial.loss(training.table_with(trial.tallies, low_bit, start))
  Search { trial, low_bit, best: start, least }
}

// Returns whether any of these rivals lost less than the best did. A tie goes to the earlier one.
fn Search.take_best_of(edit self, candidates: [Boundaries]) -> Bool {
  before = @least
  for candidate in candidates {
    boundaries = rivals.spread_out(candidate, @trial.tallies)
    if @tried.has(boundaries) { continue }
    @tried.add(boundaries)

    table = training.table_with(@trial.tallies, @low_bit, boundaries)
    if @trial.least_possible_loss(table) >= @least { continue }
    loss = @trial.loss(table)
    if loss < @least { (@best, @least) = (boundaries, loss) }
  }

  @least < before
}

// Takes small steps until none helps. Once the room is full, one level can only grow if another
// shrinks, so that takes two steps at once.
fn Search.nudge(edit self) {
  loop {
    near = rivals.by_nudging(@best, @trial.tallies)
    if @take_best_of(near) { continue }
    farther = near.flat_map(rival => rivals.by_nudging(rival, @trial.tallies))
    if not @take_best_of(farther) { return }
  }
}

// Puts each boundary in turn in the best place between its neighbors. Returns whether any moved.
fn Search.move_each_boundary(edit self) -> Bool {
  before = @least
  for at in rivals.movable(@best) { _ = @take_best_of(rivals.by_moving(@best, at)) }
  @least < before
}
