// How much of the paper each amount of one ink covers.

import ./press { Percent, SmallestDot }

// For each amount, the percentage of the paper that it covers.
pub type Percents = [F64; 101]

// The shares of the paper that are without an ink, and with it.
pub type Areas = [F64; 2]

pub type Curve {
  pub readonly percents: Percents,
  pub readonly areas: [Areas; 101],

  // For each amount, the smallest one that covers as much.
  pub readonly thinnest: [Percent; 101],

  // No amount covers more than this many points over its own number.
  pub readonly most_gain: Percent,
}
  claim rises_to(@percents, 100), @percents[100] == 100.0
  claim every amount in 0..=100 { identical(@areas[amount], areas_for(@percents[amount])) }
  claim every amount in 0..=100 { is_thinnest_for(@thinnest[amount], amount, @percents) }
  claim every amount in 0..=100 { @percents[amount] <= F64(amount + @most_gain) }

Curve is Equal

// The curve of an ink with no tints.
pub const straight = Curve.of(own_numbers())

fn own_numbers() -> Percents {
  var percents = [0.0; 101]
  for amount in 0..101 { percents[amount] = F64(amount) }
  percents
}

pub fn Curve.of(percents: Percents) -> Curve {
  proved require rises_to(percents, 100), percents[100] == 100.0
  claim identical(result.percents, percents)

  var areas = [[0.0; 2]; 101]
  for amount in 0..101 { areas[amount] = areas_for(percents[amount]) }

  var thinnest: [Percent; 101] = [0; 101], most_gain: Percent = 0
  for amount in 1..101 {
    is_more = share(percents[amount]) > share(percents[amount - 1])
    thinnest[amount] = if is_more { amount } else { thinnest[amount - 1] }
    while percents[amount] > F64(amount + most_gain) { most_gain += 1 }
  }

  Curve { percents, areas, thinnest, most_gain }
}

// From 0 to 1.
pub fn Curve.coverage(self, amount: Percent) -> F64 { share(@percents[amount]) }

// The first amount from `dot` on that covers more than every smaller one, or else 100.
pub inline fn Curve.floor_for(self, dot: SmallestDot) -> Percent {
  var amount: Percent = dot
  while amount < 100 and @thinnest[amount] < amount { amount += 1 }
  amount
}

// Takes the coverage that's halfway between two amounts', and returns the thinnest amounts that
// come nearest to it from below and from above. They're the same if one covers exactly that.
pub inline fn Curve.around_middle(self, low: Percent, high: Percent) -> (Percent, Percent) {
  middle = 0.5 * (@percents[low] + @percents[high])
  var above: Percent = (low + high + 1) / 2
  while above < high and @percents[above] < middle { above += 1 }
  while above > low and @percents[above - 1] >= middle { above -= 1 }
  (if above > low and @percents[above] > middle { @thinnest[above - 1] } else { above }, above)
}

pub fn areas_for(percent: F64) -> Areas { [share(100.0 - percent), share(percent)] }

fn share(percent: F64) -> F64 { percent / 100.0 }

// Up to that amount, they start at 0, never fall and never pass 100.
pub spec fn rises_to(percents: Percents, last: Percent) -> Bool {
  percents[0] == 0.0 and every more in 0..=last {
    0.0 <= percents[more] <= 100.0 and every less in 0..more { percents[less] <= percents[more] }
  }
}

spec fn is_thinnest_for(thinnest: Int, amount: Percent, percents: Percents) -> Bool {
  0 <= thinnest <= amount
    and share(percents[thinnest]) == share(percents[amount])
    and every less in 0..thinnest { share(percents[less]) < share(percents[thinnest]) }
}
