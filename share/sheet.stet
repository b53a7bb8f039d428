// A week's figures: what each distributor needs, what it gets, and what it carries on.
import ./rationing { Cases, Order, max_cases }
import ./turns { Served }

// `kept_cases` is how many of the cases that it carried over the distributor still needs.
pub data Request { new_cases: Cases, kept_cases: Cases }
  where new_cases + kept_cases <= max_cases, "A week's need can't be over 1,000,000,000 cases."

// A distributor's part in a week, before the supply is split.
pub data Entry { distributor_id: Text, carried: Cases, request: Request?, minimum: Cases }

// A distributor that has stated nothing still needs what it carried over.
pub fn Entry.stated(self) -> Request {
  @request else Request { new_cases: 0, kept_cases: @carried }
}

// The rule sees only this sum, so a carried case has no priority over a new one.
pub fn Entry.need(self) -> Cases {
  claim if @request is some(request) {
    result == request.new_cases + request.kept_cases
  } else {
    result == @carried
  }

  @stated().new_cases + @stated().kept_cases
}

// Nobody gets more than they asked for, or less than they were guaranteed.
pub data Line { entry: Entry, allotted: Cases }
  where min(entry.minimum, entry.need()) <= allotted <= entry.need()

pub fn Line.unmet(self) -> Cases { @entry.need() - @allotted }
pub fn Line.from_minimum(self) -> Cases { min(@entry.minimum, @allotted) }
pub fn Line.from_even_share(self) -> Cases { @allotted - @from_minimum() }

// A week's split, with the lines in the order that they stood in for odd cases.
pub data Sheet { supply: Cases, lines: List<Line>, left_over: Cases }
  where lines.sum(line => line.allotted) + left_over == supply

// `entries` are in line for odd cases.
pub fn split(supply: Cases, entries: [Entry]) -> Sheet {
  require entries.sum(entry => entry.minimum) <= supply
  claim result.supply == supply and result.lines.map(line => line.entry) == entries
  claim result.lines.map(line => line.allotted)
    == rationing.ration(supply, entries.map(it => Order { need: it.need(), minimum: it.minimum }))
  claim result.lines.sum(line => line.allotted) + result.left_over == supply
  claim every line in result.lines { line.unmet() == 0 or result.left_over == 0 }
  claim never panics
  claim terminates

  orders = entries.map(entry => Order { need: entry.need(), minimum: entry.minimum })
  allotted = rationing.ration(supply, orders)
  lines = List.filled_by(entries.size, i => Line { entry: entries[i], allotted: allotted[i] })
  Sheet { supply, lines, left_over: supply - allotted.sum() }
}

pub fn Sheet.line_for(self, distributor_id: Str) -> Line? {
  claim if result is some(line) { line.entry.distributor_id == distributor_id }

  @lines.first_where(line => line.entry.distributor_id == distributor_id)
}

pub fn Sheet.need(self) -> Int { @lines.sum(line => line.entry.need()) }
pub fn Sheet.allotted(self) -> Int { @supply - @left_over }
pub fn Sheet.unmet(self) -> Int { @lines.sum(line => line.unmet()) }

// How far above their minimum everyone who is short was raised, or none if nobody is short.
pub fn Sheet.even_share(self) -> Cases? {
  @lines.filter(line => line.unmet() > 0).map(line => line.from_even_share()).min()
}

pub fn Line.has_odd_case(self, even_share: Cases?) -> Bool {
  even_share is some(share) and @from_even_share() > share
}

// All that next week's line may depend on. It leaves out the need.
pub fn Line.served(self) -> Served {
  Served { distributor_id: @entry.distributor_id, rise: @allotted - @entry.minimum }
}

// Next week's line for odd cases. Whoever has just had one goes to the back, and newcomers stand
// behind them.
pub fn Sheet.next_in_line(self, distributor_ids: [Text]) -> List<Text> {
  claim is_permutation(result, distributor_ids)
  claim never panics
  claim terminates

  turns.next_in_line(@lines.map(line => line.served()), @left_over == 0, distributor_ids)
}
