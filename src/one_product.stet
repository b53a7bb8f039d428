// What was saved before there were products. It's all read as the first product's.
import time
import server/store
import ../share/rationing { Cases }
import ../share/sheet { Sheet }
import ./state { Notice, first_product_id, total_after_cuts }

pub data Plan {
  supply: Cases? = none,
  minimums: Map<Text, Cases> = Map(),
  closes_on: time.Date? = none,
  notice: Notice = "",
  cuts: Map<Text, Cases> = Map(),
}
  where cuts.all((id, cut) => cut <= (minimums.get(id) else 0))
    and (supply is not some(cases) or total_after_cuts(minimums, cuts) <= cases)

pub Plan is store.Row

pub data Closing { split: Sheet, planner_id: Text, at: Moment }

pub Closing is store.Row

pub fn as_first<T: Copy + Owned>(take value: T) -> Map<Text, T> {
  Map.of_pairs([(Text(first_product_id), value)])
}

// The key was a week and a distributor.
pub fn request_key(old: (Int, Text)) -> (Int, Text, Text)? {
  (old.0, old.1, Text(first_product_id))
}
