// What holds from one week to the next. Nothing calls this code: `stet prove` proves it.
import ./rationing { Cases, Order }
import ./sheet { Line, Sheet }
import ./turns

spec fn orders(week: Sheet) -> [Order] {
  week.lines.map(line => Order { need: line.entry.need(), minimum: line.entry.minimum })
}

spec fn allotments(week: Sheet) -> [Cases] { week.lines.map(line => line.allotted) }

// A fair split, in which each distributor has one line.
spec fn is_fair(week: Sheet) -> Bool {
  rationing.is_fair(week.supply, orders(week), allotments(week))
    and week.lines.all_distinct(line => line.entry.distributor_id)
}

// If one distributor gets an odd case while another goes short without one, the second stands
// ahead of the first next week.
pub proof fn odd_cases_go_round(week: Sheet, next_ids: [Text], lucky: Int, passed_over: Int) {
  require is_fair(week)
  require 0 <= lucky < week.lines.size and 0 <= passed_over < week.lines.size
  require week.lines[passed_over].unmet() > 0
  require week.lines[lucky].from_even_share() > week.lines[passed_over].from_even_share()

  spec line = week.next_in_line(next_ids)
  claim every i in 0..line.size {
    every j in 0..line.size {
      if line[i] == week.lines[passed_over].entry.distributor_id
          and line[j] == week.lines[lucky].entry.distributor_id {
        i < j
      }
    }
  }
}

// Nobody is overtaken by a distributor that was raised as far as they were, or by a newcomer.
pub proof fn nobody_jumps_the_line(week: Sheet, next_ids: [Text], waiting: Int) {
  require is_fair(week) and 0 <= waiting < week.lines.size

  spec line = week.next_in_line(next_ids)
  claim every i in 0..line.size {
    every j in 0..i {
      if line[i] == week.lines[waiting].entry.distributor_id {
        any other in 0..week.lines.size {
          week.lines[other].entry.distributor_id == line[j]
            and (other <= waiting
              or week.lines[other].served().rise < week.lines[waiting].served().rise)
        }
      }
    }
  }
}
