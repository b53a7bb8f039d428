fn needing(needs: [Cases]) -> List<Order> { needs.map(need => Order { need }) }

test "everyone is satisfied when there's enough" {
  expect ration(each(60, 61, max_cases), needing([10, 20, 30])) == [10, 20, 30]
  expect ration(100, needing([])).is_empty()
}

test "a small order is filled, and the large ones share the rest evenly" {
  expect ration(100, needing([10, 50, 500])) == [10, 45, 45]
  expect ration(0, needing([10, 50])) == [0, 0]
}

test "the even share comes on top of a minimum" {
  expect ration(100, [Order { need: 90, minimum: 20 }, Order { need: 90 }]) == [60, 40]
}

test "a minimum that isn't asked for goes to the others" {
  expect ration(100, [Order { need: 5, minimum: 80 }, Order { need: 200 }]) == [5, 95]
}

test "odd cases go to the first in line who are still short" {
  expect ration(13, needing([2, 9, 9, 9])) == [2, 4, 4, 3]
}

test "the largest orders don't overflow" {
  expect ration(max_cases, needing([max_cases, max_cases, max_cases]))
    == [333_333_334, 333_333_333, 333_333_333]
}

// The brief's rule, followed literally: meet the minimums, and then deal out one case at a time.
fn dealt_by_hand(supply: Int, orders: [Order]) -> List<Int> {
  var hands: List<Int> = orders.map(order => Int(min(order.minimum, order.need)))
  var stock = supply - hands.sum()
  for _ in 0..supply {
    for i, order in orders {
      if stock > 0 and hands[i] < order.need {
        hands[i] += 1
        stock -= 1
      }
    }
  }

  hands
}

test "matches dealing the cases out one at a time" (spare: u8, drawn: List<(u8, u8)>) {
  orders = drawn.map(((need, minimum)) => Order { need, minimum: minimum % 16 })
  supply = orders.sum(order => order.minimum) + spare
  expect ration(supply, orders).map(cases => Int(cases)) == dealt_by_hand(supply, orders)
}
