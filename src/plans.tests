import server/scenarios { wait }
import ./account { signed_in }
import ./factory { add_firm, planning, set_plan }
import ./main { play }

test "minimums that the output can't meet are refused, even if nobody has asked for them"
    with scenarios {
  play(() => {
    (alder, birch) = (add_firm("Alder", "ann"), add_firm("Birch", "bo"))
    expect set_plan(99, [(alder.id, 60), (birch.id, 40)]) fails e
      and e.message == "The minimums come to 100, which is more than the output of 99."
    set_plan(100, [(alder.id, 60), (birch.id, 40)])
    expect (alder.week().entry.minimum, birch.week().entry.minimum) == (60, 40)
  })
}

test "a buyer can't see or change the plan" with scenarios {
  play(() => {
    alder = add_firm("Alder", "ann")
    expect alder.buyer.send(Server.plans.this_week()) fails e and e.kind is :forbidden
    expect alder.buyer.send(planning(50, [(alder.id, 50)])) fails e and e.kind is :forbidden
  })
}

test "one planner doesn't overwrite another's plan" with scenarios {
  play(() => {
    from_an_old_screen = planning(50)
    set_plan(70)
    expect signed_in("admin").send(from_an_old_screen) fails e and e.code == "changed_elsewhere"
  })
}

fn edit_plan(make_edit: fn(edit Details)) {
  planner = signed_in("admin")
  week = planner.send(Server.plans.this_week())
  var edited = copy week.plan
  make_edit(edit edited)
  _ = planner.send(Server.plans.save(week.number, Edit.of(week.plan, edited)))
}

test "the closing day can't be moved into the past, but passing it locks nothing" with scenarios {
  play(() => {
    alder = add_firm("Alder", "ann")
    expect edit_plan(plan => plan.closes_on = time.Date.of(2027, 2, 27)) fails e
      and e.message == "That closing day has already passed."
    edit_plan(plan => plan.closes_on = time.Date.of(2027, 3, 1))
    wait(72h)
    set_plan(10)
    alder.ask(5)
    expect alder.week().closes_on == time.Date.of(2027, 3, 1)
  })
}

test "retiring a distributor ends its minimum, and leaves it out of the week" with scenarios {
  play(() => {
    (planner, alder) = (signed_in("admin"), add_firm("Alder", "ann"))
    set_plan(100, [(alder.id, 60)])
    planner.send(Server.distributors.set_retired(alder.id, true))
    expect planner.send(Server.plans.this_week()).entries.is_empty()
    planner.send(Server.distributors.set_retired(alder.id, false))
    expect alder.week().entry.minimum == 0
  })
}
