// The small sums of frequencies that are tested for beats. A sum is a list with a Weight for each
// ink.

pub const max_order = 8

// The most weights that `tested` should be asked to list, which take up to about a gigabyte.
const max_weights = 20_000_000

// How many frequencies a sum may add up. Two inks beat at order 2, and three inks at order 3.
pub type Order = Int where 2 <= it <= max_order

// How much of a sum's order is left for some of its inks.
pub type OrderLeft = Int where 0 <= it <= max_order

pub type Multiple = Int where -max_order <= it <= max_order

// How many times a sum counts a screen's frequency along its step, and the one across it.
pub data Weight { along: Multiple, across: Multiple }

pub fn Weight.order(self) -> Size {
  // The claims about which sums are tested all count by this, so a slip here would change them too.
  claim result == max(@along, -@along) + max(@across, -@across)

  @along.abs() + @across.abs()
}

pub fn order_of(weights: [Weight]) -> Int { weights.sum(weight => weight.order()) }

// Returns the positions of the inks that take part in a sum.
pub fn inks_in(weights: [Weight]) -> List<Int> {
  List.filled_by(weights.size, at => at).filter(at => weights[at].order() > 0)
}

// A sum is tested if it's small and has two inks or more. One ink's frequencies are just its dots.
pub spec fn is_tested(weights: [Weight], ink_count: Int, order: Int) -> Bool {
  weights.size == ink_count
    and weights.sum(weight => weight.order()) <= order
    and weights.count(weight => weight.order() > 0) >= 2
}

pub fn tested(ink_count: Size, order: Order) -> List<List<Weight>> {
  claim every weights: List<Weight> {
    if is_tested(weights, ink_count, order) { result.has(weights) }
  }

  claim every weights in result { is_tested(weights, ink_count, order) }

  sums_up_to(ink_count, order).filter(weights => weights.count(weight => weight.order() > 0) >= 2)
}

// The number of sums grows so fast with the order that a modest request could use up all memory.
pub fn are_too_many(ink_count: Size, order: Order) -> Bool {
  // counts[n] is how many sums of order n the inks so far have. One ink has 4n weights of order n.
  var counts = List.filled_by(order + 1, n => if n == 0 { 1 } else { 0 })
  for _ in 0..ink_count {
    for n in reverse 1..order + 1 {
      for own in 1..=n { counts[n] += 4 * own * counts[n - own] }
    }

    if counts.sum() > max_weights / ink_count { return true }
  }

  false
}

// Turning each weight by a quarter turns the beat and keeps its period, so sums come in fours.
// This is true of one of each four, which stands for them in reports.
pub fn is_first_turn(weights: [Weight]) -> Bool {
  weights.first_where(weight => weight.order() > 0) is some(first)
    and first.along > 0
    and first.across >= 0
}

// Returns each weight of at most this order, including the one that leaves its ink out.
pub fn weights_up_to(order: OrderLeft) -> List<Weight> {
  claim every weight: Weight { result.has(weight) == (weight.order() <= order) }

  var weights = List<Weight>()
  for along in -order..order + 1 {
    for across in -order..order + 1 {
      invariant every weight: Weight {
        weights.has(weight)
          == (weight.order() <= order and (weight.along, weight.across) < (along, across))
      }

      next = Weight { along, across }
      if next.order() <= order { weights.push(next) }
    }
  }

  weights
}

fn sums_up_to(ink_count: Size, order: OrderLeft) -> List<List<Weight>> {
  claim every weights: List<Weight> {
    if weights.size == ink_count and weights.sum(weight => weight.order()) <= order {
      result.has(weights)
    }
  }

  claim every weights in result {
    weights.size == ink_count and weights.sum(weight => weight.order()) <= order
  }

  if ink_count == 0 { return [[]] }

  var found = List<List<Weight>>()
  lasts = weights_up_to(order)
  for at, last in lasts {
    invariant every weights: List<Weight> {
      if weights.size == ink_count
          and weights.sum(weight => weight.order()) <= order
          and lasts[..at].has(weights[ink_count - 1]) {
        found.has(weights)
      }
    }

    starts = sums_up_to(ink_count - 1, order - last.order())
    ended = starts.map(start => start + [last])

    found.append(ended)
  }

  found
}
