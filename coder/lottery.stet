// Picks a patch by a number from 0 to 1. Each patch holds a whole number of tickets, so its chance
// is exactly known. Every patch holds some, so none is ever ruled out.

import ./patches { Fraction, Patch, patch_count }

// About a twentieth of the tickets are dealt evenly, for any shine that the shares have missed.
const shared_tickets = 1_000_000
const least_tickets = 100

// A patch holds the tickets from its own start up to the next one.
pub type Lottery { starts: [u32; patch_count + 1] }
  claim @starts[0] == 0
  claim every late in 0..=patch_count {
    every early in 0..late { @starts[early] < @starts[late] }
  }

// The shares should add up to 1 at most.
pub fn Lottery.new(shares: [F64; patch_count]) -> Lottery {
  var starts = [u32(0); patch_count + 1]
  for patch, share in shares {
    won = (share * F64(shared_tickets)).to_int_clamped(0, shared_tickets)
    starts[patch + 1] = starts[patch] + u32(least_tickets + won)
  }

  Lottery { starts }
}

pub fn Lottery.pick(self, number: Fraction) -> Patch {
  // The number 1 gets the last ticket.
  @holder_of((number * F64(@total())).to_int_clamped(0, @total() - 1))
}

// The share of all numbers that pick a patch.
pub fn Lottery.chance_of(self, patch: Patch) -> F64 {
  claim 1e-10 <= result <= 1e10

  F64(@starts[patch + 1] - @starts[patch]) / F64(@total())
}

fn Lottery.total(self) -> Int { @starts[patch_count] }

fn Lottery.holder_of(self, ticket: Int) -> Patch {
  require 0 <= ticket < @total()

  claim every patch in 0..patch_count {
    (result == patch) == (@starts[patch] <= ticket < @starts[patch + 1])
  }

  @starts.partition_point(start => start <= ticket) - 1
}
