// The line for odd cases. It's worked out from what each distributor got, and this module is never
// told what anyone asked for, so padding that brings no case can't change it.
import ./rationing { max_cases }

// How far a distributor was raised above its minimum. That's negative if it needed less.
pub data Served { distributor_id: Text, rise: Int } where -max_cases <= rise <= max_cases

// Whether this distributor got a case in a round that the stock didn't finish. Whoever was next
// needn't have been short, or one who had just enough could send others back by padding.
pub spec fn had_turn(served: [Served], is_sold_out: Bool, at: Int) -> Bool {
  top = served[at].rise
  is_sold_out
    and top > 0
    and served.all(other => other.rise <= top)
    and any next in 0..served.size {
      served[next].rise == top - 1 and every later in next..served.size { served[later].rise < top }
    }
}

// Lower ranks stand further forward: first those who are still waiting, then those who have just
// had their turn, and then newcomers. The first two groups each keep the order that they had.
pub spec fn rank(served: [Served], is_sold_out: Bool, distributor_id: Str) -> Int {
  at = served.find_last_where(it => it.distributor_id == distributor_id) else return 2 * served.size
  if had_turn(served, is_sold_out, at) { served.size + at } else { at }
}

// Next week's line. `served` is in the order of this week's.
pub fn next_in_line(served: [Served], is_sold_out: Bool, distributor_ids: [Text]) -> List<Text> {
  claim is_permutation(result, distributor_ids)
  claim if served.is_empty() { result == distributor_ids }
  claim every behind in 0..result.size {
    every ahead in 0..behind {
      rank(served, is_sold_out, result[ahead]) <= rank(served, is_sold_out, result[behind])
    }
  }

  claim never panics
  claim terminates

  round = if is_sold_out { unfinished_round(served) } else { none }
  var places = Map<Text, Int>()
  for place, it in served {
    invariant every id: Text {
      if served[..place].find_last_where(other => other.distributor_id == id) is some(at) {
        places.get(id) == if had_turn(served, is_sold_out, at) { served.size + at } else { at }
      } else {
        not places.has(id)
      }
    }

    places[it.distributor_id] = if round == it.rise { served.size + place } else { place }
  }

  distributor_ids.sorted_by(id => places.get(id) else (2 * served.size))
}

// The rise of those whom the last round reached, if it stopped before someone else's turn.
fn unfinished_round(served: [Served]) -> Int? {
  claim every at in 0..served.size { (result == served[at].rise) == had_turn(served, true, at) }

  top = try served.map(it => it.rise).max()
  last_reached = try served.find_last_where(it => it.rise == top)
  if top > 0 and served[last_reached + 1..].any(it => it.rise == top - 1) { top } else { none }
}
