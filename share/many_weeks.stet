// What holds from one week to the next. Nothing calls this code: `stet prove` proves it.
import ./rationing { Cases, Order }
import ./sheet { Line, Sheet }
import ./turns

spec fn orders(week: Sheet) -> [Order] {
  week.lines.map(line => Order { need: line.entry.need(), minimum: line.entry.minimum })
}

spec fn allotments(week: Sheet) -> [Cases] { week.lines.map(line => line.allotted) }

// A fair split, in which each distributor has one line.
pub spec fn is_fair(week: Sheet) -> Bool {
  rationing.is_fair(week.supply, orders(week), allotments(week))
    and week.lines.all_distinct(line => line.entry.distributor_id)
}

pub proof fn a_split_is_fair(week: Sheet) {
  require week.lines.all_distinct(line => line.entry.distributor_id)
  require week.lines.map(line => line.entry).sum(entry => entry.minimum) <= week.supply
  require week == sheet.split(week.supply, week.lines.map(line => line.entry))
  claim is_fair(week)
}

// If one distributor gets an odd case while another goes short without one, the second stands
// ahead of the first next week.
pub proof fn odd_cases_go_round(week: Sheet, next_ids: [Text], lucky: Int, passed_over: Int) {
  require is_fair(week)
  require 0 <= lucky < week.lines.size and 0 <= passed_over < week.lines.size
  require week.lines[passed_over].unmet() > 0
  require week.lines[lucky].from_even_share() > week.lines[passed_over].from_even_share()

  spec line = week.next_in_line(next_ids)
  claim every i in 0..line.size {
    every j in 0..line.size {
      if line[i] == week.lines[passed_over].entry.distributor_id
          and line[j] == week.lines[lucky].entry.distributor_id {
        i < j
      }
    }
  }
}

spec fn raised(line: Line) -> Int { line.allotted - line.entry.minimum }

// Nobody is overtaken by a distributor that was raised as far as they were, or by a newcomer.
pub proof fn nobody_jumps_the_line(week: Sheet, next_ids: [Text], waiting: Int) {
  require is_fair(week) and 0 <= waiting < week.lines.size

  spec line = week.next_in_line(next_ids)
  claim every i in 0..line.size {
    every j in 0..i {
      if line[i] == week.lines[waiting].entry.distributor_id {
        any other in 0..week.lines.size {
          week.lines[other].entry.distributor_id == line[j]
            and (other <= waiting or raised(week.lines[other]) < raised(week.lines[waiting]))
        }
      }
    }
  }
}

// ## Why padding gains nothing later either

pub spec fn ids(week: Sheet) -> [Text] { week.lines.map(line => line.entry.distributor_id) }

// A fair week, which takes its line and its carried need from the week before.
pub spec fn follows(week: Sheet, previous: Sheet, taking_part: [Text]) -> Bool {
  is_fair(week) and ids(week) == previous.next_in_line(taking_part) and every line in week.lines {
    line.entry.carried == (previous.line_for(line.entry.distributor_id)?.unmet() else 0)
  }
}

// Two versions of a week, in which the planner and the rivals did the same. The buyer's whole need
// is at least as large in the second, whether by new cases or by padding that it has carried over.
spec fn is_padding_of(padded: Sheet, honest: Sheet, buyer: Str) -> Bool {
  padded.supply == honest.supply and every was in honest.lines {
    every now in padded.lines {
      if now.entry.distributor_id == was.entry.distributor_id {
        now.entry.minimum == was.entry.minimum
          and if was.entry.distributor_id == buyer {
            now.entry.need() >= was.entry.need()
          } else {
            now.entry.request == was.entry.request
          }
      }
    }
  }
}

// The honest order would have been filled, and some of the padding was delivered on top of it.
spec fn is_oversupplied(padded: Sheet, honest: Sheet, buyer: Str) -> Bool {
  any was in honest.lines {
    was.entry.distributor_id == buyer and was.unmet() == 0 and any now in padded.lines {
      now.entry.distributor_id == buyer and now.allotted > was.entry.need()
    }
  }
}

// Takes two runs of weeks from the same start. However a buyer pads its orders, and whether it
// keeps the padding or gives it up, nobody's allotment or place in line changes in any week. That
// lasts until a week in which it wouldn't have been rationed, and is sent cases that it doesn't
// need.
pub proof fn padding_never_pays(
  honest: [Sheet],
  padded: [Sheet],
  taking_part: [List<Text>],
  buyer: Str,
  last: Int,
) {
  require 0 <= last < honest.size and honest.size == padded.size == taking_part.size
  require identical(padded[0], honest[0])
  require every week in 1..=last {
    follows(honest[week], honest[week - 1], taking_part[week])
      and follows(padded[week], padded[week - 1], taking_part[week])
      and is_padding_of(padded[week], honest[week], buyer)
      and not is_oversupplied(padded[week], honest[week], buyer)
  }

  claim ids(padded[last]) == ids(honest[last])
  claim allotments(padded[last]) == allotments(honest[last])
  claim have_same_outcome(padded[last], honest[last], buyer)  // for the induction

  if last > 0 {
    padding_never_pays(honest, padded, taking_part, buyer, last - 1)
    same_line_follows(padded[last - 1], honest[last - 1], taking_part[last], buyer)
    same_needs_follow(
      padded[last - 1],
      honest[last - 1],
      padded[last],
      honest[last],
      taking_part[last],
      buyer,
    )
    same_split_follows(padded[last], honest[last], buyer)
  }
}

spec fn have_same_outcome(padded: Sheet, honest: Sheet, buyer: Str) -> Bool {
  have_same_orders(padded, honest, buyer)
    and allotments(padded) == allotments(honest)
    and padded.left_over == honest.left_over
}

// The same line, supply and minimums, and the same needs but for the buyer's padding.
spec fn have_same_orders(padded: Sheet, honest: Sheet, buyer: Str) -> Bool {
  padded.supply == honest.supply
    and padded.lines.size == honest.lines.size
    and every i in 0..honest.lines.size {
      (now, was) = (padded.lines[i].entry, honest.lines[i].entry)
      now.distributor_id == was.distributor_id
        and now.minimum == was.minimum
        and now.need() >= was.need()
        and (was.distributor_id == buyer or now.need() == was.need())
    }
}

proof fn same_line_follows(padded: Sheet, honest: Sheet, taking_part: [Text], buyer: Str) {
  require have_same_outcome(padded, honest, buyer)
  claim padded.next_in_line(taking_part) == honest.next_in_line(taking_part)

  // The line is only told who got what, which is the same in both.
  prove padded.lines.map(line => line.served()) == honest.lines.map(line => line.served())
}

proof fn same_needs_follow(
  padded_before: Sheet,
  honest_before: Sheet,
  padded: Sheet,
  honest: Sheet,
  taking_part: [Text],
  buyer: Str,
) {
  require have_same_outcome(padded_before, honest_before, buyer)
  require follows(padded, padded_before, taking_part)
    and follows(honest, honest_before, taking_part)
  require ids(padded) == ids(honest) and is_padding_of(padded, honest, buyer)
  claim have_same_orders(padded, honest, buyer)
}

// One of the two splits is fair for both sets of orders, and only one split is ever fair.
proof fn same_split_follows(padded: Sheet, honest: Sheet, buyer: Str) {
  require is_fair(padded) and is_fair(honest) and have_same_orders(padded, honest, buyer)
  require not is_oversupplied(padded, honest, buyer)
  claim have_same_outcome(padded, honest, buyer)

  if honest.lines.any(line => line.entry.distributor_id == buyer and line.unmet() > 0) {
    rationing.only_one_split_is_fair(
      honest.supply,
      orders(padded),
      allotments(honest),
      allotments(padded),
    )
  } else {
    rationing.only_one_split_is_fair(
      honest.supply,
      orders(honest),
      allotments(honest),
      allotments(padded),
    )
  }
}
