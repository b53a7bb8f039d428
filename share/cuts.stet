// The cuts that a planner is offered when the standing minimums come to more than the output. This
// module is never told what anyone asked for, so padding an order can't soften a cut.
import ./rationing { Cases }

// A cut for each standing minimum, in proportion to it and rounded down.
pub fn to_fit(supply: Cases, standing: [Cases]) -> List<Cases> {
  require standing.sum() > supply
  claim result.size == standing.size
  claim every i in 0..standing.size {
    result[i] * standing.sum() <= standing[i] * supply < (result[i] + 1) * standing.sum()
  }

  // So the plan can be saved.
  claim every i in 0..standing.size { result[i] <= standing[i] }
  claim result.sum() <= supply

  total = standing.sum()
  standing.map(minimum => Cases(minimum * supply / total))
}

expect to_fit(0, [60, 30]) == [0, 0]
expect to_fit(50, [60, 30]) == [33, 16]
expect to_fit(2, [1, 1, 1]) == [0, 0, 0]
expect to_fit(999_999_999, [1_000_000_000, 1_000_000_000]) == [499_999_999, 499_999_999]
