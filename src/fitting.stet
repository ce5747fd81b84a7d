// Searches a trained table's rivals for one that loses less at the coder's allowance.
//
// A loss here is the report's figure at the table's odds, measured by really packing the samples.
// It's rounded as the report's is, so that rounding error can't decide between equal tables.

import ./coders { Sizes }
import ./evidence { Histogram }
import ./losses { Delivery }
import ./rivals { Boundaries }
import ./tables { Bit, Table }
import ./training

// A stage's samples with their histogram, and the sizes that they're packed at.
pub data Trial { readings: [u8], tallies: Histogram, sizes: Sizes }

// Returns a table to use in place of the plain one, or none to keep that.
pub fn fit(plain: Table, trial: Trial) -> Table? {
  claim if result is some(fitted) { trial.loss(fitted) < trial.loss(plain) }

  if trial.deliver(plain).cut_count == 0 { return none }

  plain_loss = trial.loss(plain)
  var search = Search { trial, low_bit: plain.low_bit, best: plain.boundaries, least: plain_loss }
  _ = search.take_best_of([rivals.widest(plain.boundaries)])
  while search.move_each_boundary() {}

  found = training.table_with(trial.tallies, plain.low_bit, search.best)
  if trial.loss(found) < plain_loss { found } else { none }
}

fn Trial.deliver(self, table: Table) -> Delivery {
  losses.deliver(@readings, table, @sizes.page_bytes, @sizes.allowance)
}

fn Trial.loss(self, table: Table) -> F64 { @loss_of(@deliver(table).bits_at_odds(table, @tallies)) }

// Returns a figure that the table's loss can't be under. It needs no packing, so it's quick.
fn Trial.least_possible_loss(self, table: Table) -> F64 {
  @loss_of(losses.least_bits_at_odds(table, @tallies))
}

fn Trial.loss_of(self, bits_at_odds: F64) -> F64 {
  losses.figure(bits_at_odds - evidence.unknown_bits(@tallies), @readings.size)
}

data Search {
  trial: Trial,
  low_bit: Bit,
  best: Boundaries,
  least: F64,                      // the best's loss
  tried: Set<Boundaries> = Set(),  // None of these loses less than the best.
}

// Returns whether any of these rivals lost less than the best did. A tie goes to the earlier one.
fn Search.take_best_of(edit self, candidates: [Boundaries]) -> Bool {
  before = @least
  for candidate in candidates {
    boundaries = rivals.spread_out(candidate, @trial.tallies)
    if @tried.has(boundaries) { continue }
    @tried.add(boundaries)

    table = training.table_with(@trial.tallies, @low_bit, boundaries)
    if @trial.least_possible_loss(table) >= @least { continue }
    loss = @trial.loss(table)
    if loss < @least { (@best, @least) = (boundaries, loss) }
  }

  @least < before
}

// Puts each boundary in turn in the best place between its neighbors. Returns whether any moved.
fn Search.move_each_boundary(edit self) -> Bool {
  before = @least
  for at in rivals.movable(@best) { _ = @take_best_of(rivals.by_moving(@best, at)) }
  @least < before
}
