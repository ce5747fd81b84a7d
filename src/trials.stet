// Tries tables on one stage's samples, by really packing them. The report and --fit both get their
// losses from here, so they agree.
//
// A loss is in bits for each million cells, against the fine readings. It's rounded as it's
// printed, so that rounding error can't decide between equal tables.

import ./coders { Sizes }
import ./evidence { Histogram, Samples }
import ./losses { Delivery }
import ./tables { Table }

// A stage's samples, counted once, and the sizes that they're packed at.
pub type Trial {
  samples: Samples,
  pub readonly tallies: Histogram,
  pub readonly fine_bits: F64,  // what even the fine readings leave unknown
  pub readonly sizes: Sizes,
}

pub fn Trial.new(take samples: Samples, sizes: Sizes) -> Trial {
  tallies = evidence.histogram(samples)
  Trial { samples, tallies, fine_bits: evidence.unknown_bits(tallies), sizes }
}

pub fn Trial.cell_count(self) -> Size { @samples.readings.size }

// Packs and unpacks the samples at the coder's own allowance.
pub fn Trial.deliver(self, table: Table) -> Delivery { @deliver_at(table, @sizes.allowance) }

// With no allowance, every page keeps all of its detail.
pub fn Trial.deliver_at(self, table: Table, allowance: Size?) -> Delivery {
  losses.deliver(@samples.readings, table, @sizes.page_bytes, allowance)
}

// Returns the loss of a decoder to which the samples cost this many bits in all.
pub fn Trial.loss_of(self, bits: F64) -> F64 {
  (1e6 * (bits - @fine_bits) / F64(@cell_count())).round_to(1)
}

// Returns the loss of a decoder that takes the table's odds for the cells that were delivered.
pub fn Trial.loss_at_odds(self, table: Table, delivery: Delivery) -> F64 {
  @loss_of(delivery.bits_at_odds(table, @tallies))
}

// Returns that loss at the coder's own allowance, which is what --fit lowers.
pub fn Trial.loss(self, table: Table) -> F64 { @loss_at_odds(table, @deliver(table)) }

// Returns a figure that `loss` can't be under. It needs no packing, so it's quick.
pub fn Trial.least_possible_loss(self, table: Table) -> F64 {
  @loss_of(losses.least_bits_at_odds(table, @tallies))
}
