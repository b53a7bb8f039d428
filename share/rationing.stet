// The rule that shares out a week's supply. The server closes a week with it, and the page uses it
// for previews.

// The limit is far above any factory's week. It keeps a carried need from growing without end.
pub const max_cases = 1_000_000_000

pub type Cases = Int
  where 0 <= it <= max_cases, "Enter a whole number of cases, from 0 to 1,000,000,000."

// How many cases everyone has been raised by, above their minimum.
type Level = Int where 0 <= it <= max_cases + 1

pub data Order { need: Cases, minimum: Cases = 0 }

fn Order.filled_to(self, level: Level) -> Cases { min(@need, @minimum + level) }

spec fn total_at(orders: [Order], level: Level) -> Int {
  orders.sum(order => order.filled_to(level))
}

// What's left of the supply at this level, or none if it can't raise everyone that far.
fn stock_left(supply: Cases, orders: [Order], level: Level) -> Cases? {
  claim (result is none) == (total_at(orders, level) > supply)
  claim if result is some(left) { left == supply - total_at(orders, level) }

  var stock = supply
  for at, order in orders {
    invariant stock == supply - total_at(orders[..at], level)

    stock = try Cases.of(stock - order.filled_to(level))
  }

  stock
}

// Says what a fair split is, without saying how to find one. `allotted` has a number for each
// order.
pub spec fn is_fair(supply: Int, orders: [Order], allotted: [Cases]) -> Bool {
  allotted.size == orders.size and allotted.sum() <= supply and every i in 0..orders.size {
    min(orders[i].minimum, orders[i].need) <= allotted[i] <= orders[i].need
      and (allotted[i] == orders[i].need or is_fairly_short(supply, orders, allotted, i))
  }
}

// Someone may only go short if the stock has run out, and nobody has been raised further above
// their minimum. Those who are earlier in line may be one case ahead.
spec fn is_fairly_short(supply: Int, orders: [Order], allotted: [Cases], short: Int) -> Bool {
  allotted.sum() == supply and every other in 0..orders.size {
    lead = if other < short { 1 } else { 0 }
    allotted[other] - orders[other].minimum <= allotted[short] - orders[short].minimum + lead
  }
}

// Meets the minimums, and then raises everyone evenly until each is satisfied or the stock runs
// out. The odd cases, which are too few to go round once more, go to the first orders that are
// short.
pub fn ration(supply: Cases, orders: [Order]) -> List<Cases> {
  require orders.sum(order => order.minimum) <= supply
  claim is_fair(supply, orders, result)
  claim never panics
  claim terminates

  level = highest_level(supply, orders)
  var odd_cases = stock_left(supply, orders, level) else panic("the supply reaches that level")
  var allotted = List<Cases>()
  for at, order in orders {
    invariant allotted.size == at and odd_cases >= 0
    invariant allotted.sum() + odd_cases + total_at(orders, level)
      == supply + total_at(orders[..at], level)
    invariant every i in 0..at {
      orders[i].filled_to(level) <= allotted[i] <= orders[i].filled_to(level + 1)
    }

    // Nobody is passed over while there are odd cases left.
    invariant if odd_cases > 0 { allotted.sum() == total_at(orders[..at], level + 1) }
    invariant every i in 0..at {
      allotted[i] == orders[i].filled_to(level + 1)
        or (odd_cases == 0
          and every later in i..at { allotted[later] == orders[later].filled_to(level) })
    }

    even = order.filled_to(level)
    if odd_cases > 0 and even < order.need {
      allotted.push(even + 1)
      odd_cases -= 1
    } else {
      allotted.push(even)
    }
  }

  allotted
}

// The furthest that the supply can raise everyone, by a binary search.
fn highest_level(supply: Cases, orders: [Order]) -> Cases {
  proved require total_at(orders, 0) <= supply
  claim total_at(orders, result) <= supply
  claim result == max_cases or total_at(orders, result + 1) > supply

  var low: Cases = 0, high: Cases = max_cases
  while low < high {
    middle = (low + high + 1) / 2
    if stock_left(supply, orders, middle) is not none { low = middle } else { high = middle - 1 }
  }

  low
}

// ## Why inflating an order gains nothing

// Whatever a rationed buyer asks for instead, they get no more. If they ask for more, nobody's
// allotment changes at all.
pub proof fn inflating_gains_nothing(supply: Cases, orders: [Order], changed: [Order], buyer: Int) {
  require orders.sum(order => order.minimum) <= supply
  require 0 <= buyer < orders.size and changed.size == orders.size
  require every i in 0..orders.size {
    changed[i].minimum == orders[i].minimum and (i == buyer or changed[i].need == orders[i].need)
  }

  require changed.sum(order => order.minimum) <= supply
  require ration(supply, orders)[buyer] < orders[buyer].need
  claim ration(supply, changed)[buyer] <= ration(supply, orders)[buyer]
  claim if changed[buyer].need >= orders[buyer].need {
    ration(supply, changed) == ration(supply, orders)
  }

  // The first split is still fair, as long as the buyer asks for at least what it gave them.
  honest = ration(supply, orders)
  if changed[buyer].need >= honest[buyer] {
    prove is_fair(supply, changed, honest)
    only_one_split_is_fair(supply, changed, honest, ration(supply, changed))
  }
}

// So `is_fair` leaves the code no choice.
pub proof fn only_one_split_is_fair(supply: Int, orders: [Order], first: [Cases], second: [Cases]) {
  require is_fair(supply, orders, first) and is_fair(supply, orders, second)
  claim first == second

  prove every i in 0..orders.size { first[i] == second[i] } by {
    gives_no_less(supply, orders, first, second, i)
    gives_no_less(supply, orders, second, first, i)
  }
}

// If the first split gave one order less than the second does, it would give no order more. It
// would then have stock left while that order is short.
proof fn gives_no_less(supply: Int, orders: [Order], first: [Cases], second: [Cases], at: Int) {
  require is_fair(supply, orders, first) and is_fair(supply, orders, second)
  require 0 <= at < orders.size
  claim first[at] >= second[at]

  if first[at] < second[at] {
    prove every i in 0..orders.size { first[i] <= second[i] }
    sums_grow(first, second, at)
  }
}

proof fn sums_grow(smaller: [Cases], larger: [Cases], at: Int) {
  require 0 <= at < smaller.size and smaller.size == larger.size
  require every i in 0..smaller.size { smaller[i] <= larger[i] }
  claim larger.sum() - smaller.sum() >= larger[at] - smaller[at]

  if smaller.size > 1 { sums_grow(smaller[1..], larger[1..], max(0, at - 1)) }
}
