// A press's curves in the form that the search reads, for amounts that needn't be whole.

import ./curve { Curve }
import ./press { InkIndex }
import ./tuning

pub data Guide {
  // Every amount covers its own number, so the tables needn't be read.
  is_straight: Bool,

  // For each ink and whole amount, the percentage of the paper that it covers.
  percents: [[F32; 101]; 4],

  // How fast the search takes that to rise, between each whole amount and the next.
  rates: [[F32; 100]; 4],

  // The smallest amount of each ink that covers all of the paper.
  ceilings: [F32; 4],

  // For each whole percentage of the paper, the last amount that covers under a half more than it.
  amounts: [[F32; 100]; 4],
}

pub const straight = Guide.of([curve.straight; 4])

pub fn Guide.of(curves: [Curve; 4]) -> Guide {
  var percents = [[F32(0); 101]; 4], rates = [[F32(0); 100]; 4], ceilings = [F32(0); 4]
  var amounts = [[F32(0); 100]; 4]
  for ink, own in curves {
    for amount in 0..101 { percents[ink][amount] = F32(own.percents[amount]) }
    for amount in 0..100 { rates[ink][amount] = rate_around(own, amount) }
    ceilings[ink] = F32(own.thinnest[100])
    for whole in 0..100 {
      amounts[ink][whole] = F32(own.percents.partition_point(x => x < F64(whole) + 0.5) - 1)
    }
  }

  is_straight = curves.all(own => own == curve.straight)
  Guide { is_straight, percents, rates, ceilings, amounts }
}

// The curve's own slope would stall the search on a flat, and shake it where tints are noisy.
fn rate_around(own: Curve, amount: Int) -> F32 {
  require 0 <= amount < 100

  ceiling = max(own.thinnest[100], 1)
  from = max(min(amount, ceiling - 1) - tuning.rate_reach, 0)
  to = min(amount + 1 + tuning.rate_reach, ceiling)
  max(F32((own.percents[to] - own.percents[from]) / F64(to - from)), tuning.least_rate)
}

pub inline fn Guide.percent(self, ink: InkIndex, amount: F32) -> F32 {
  if @is_straight { return amount }
  whole = amount.to_int_clamped(0, 99)
  (low, high) = (@percents[ink][whole], @percents[ink][whole + 1])
  (high - low).mul_add(amount - F32(whole), low)
}

pub inline fn Guide.rate(self, ink: InkIndex, amount: F32) -> F32 {
  if @is_straight { 1.0 } else { @rates[ink][amount.to_int_clamped(0, 99)] }
}

pub fn Guide.percents_for(self, amounts: [F32; 4]) -> [F32; 4] {
  [
    @percent(0, amounts[0]),
    @percent(1, amounts[1]),
    @percent(2, amounts[2]),
    @percent(3, amounts[3]),
  ]
}

// The amount that covers about this percentage of the paper, rounded down.
pub inline fn Guide.amount_for(self, ink: InkIndex, percent: F32) -> F32 {
  @amounts[ink][percent.to_int_clamped(0, 99)]
}

// A start for the search, given as a percentage of each ink's ceiling.
pub fn Guide.amounts_at(self, start: [F32; 4]) -> [F32; 4] {
  var amounts = copy start
  for ink in 0..4 { amounts[ink] *= @ceilings[ink] / 100.0 }
  amounts
}
