import calls { Edit }
import server/access_test { Customer }
import server/scenarios { TestClient, anonymous }
import server/two_worlds
import ../share/rationing { Cases }
import ./factory {
  Firm, add_firm, close_week, id_of, invited, joined, planning, play, retiring, set_plan, signed_in,
}
import ./requests
import ./history
import ./distributors
import ./products
import ./people

// This fails if a user can see or change what's another's, or use what's only for staff. It finds
// each export by itself.
test "each route keeps users apart" with scenarios {
  set_time_limit(5m)
  access_test.run(play_after_a_closing, set_up_users, [
    :shared("/_calls/account/join"),
    :shared("/_calls/reset/*"),
  ])
}

// The test above lets a `:shared` route send anything. This one plays a scene twice, changing only
// a secret, and fails if any route then sends an outsider something different.
test "an outsider can't tell what a member's email address is" with scenarios {
  set_time_limit(5m)
  two_worlds.run(play, worlds => {
    (admin, (bo, _)) = (signed_in("admin"), invited("bo"))
    _ = worlds.secretly_either(
      owner: admin,
      outsiders: [bo, anonymous()],
      () => admin.post_call(Server.people.invite("Ann", "ann@example.com", :buyer)),
      () => admin.post_call(Server.people.invite("Ann", "amy@example.com", :buyer)),
    )

    try_to_close([bo, anonymous()])
  })
}

// two_worlds can't make up a Decision, so each scene has its outsiders send the true one.
fn try_to_close(outsiders: [TestClient]) {
  close = factory.closing()
  for outsider in outsiders {
    expect outsider.send(close) fails e and e.kind is :forbidden | :signed_out
  }
}

// Alder is short in both worlds, so Birch's own allotment is the same in each.
test "a buyer can't tell what another distributor asked for, before or after the closing"
    with scenarios {
  set_time_limit(5m)
  two_worlds.run(play, worlds => {
    (alder, birch, stranger) = (add_firm("Alder", "ann"), add_firm("Birch", "bo"), joined("mal"))
    birch.ask(80)
    set_plan(100)
    (honest, padded, close) = (alder.asking(70), alder.asking(700), factory.closing())
    outsiders = [copy birch.buyer, stranger, anonymous()]
    _ = worlds.secretly_either(
      owner: alder.buyer,
      outsiders: outsiders,
      () => alder.buyer.post_call(honest),
      () => alder.buyer.post_call(padded),
    )

    for outsider in outsiders { expect outsider.send(close) fails _ }
    expect birch.product().entry.need() == 80
    close_week()
  })
}

// Birch's need is met in both worlds.
test "a buyer can't tell the output, or another distributor's minimum or allotment" with scenarios {
  set_time_limit(5m)
  two_worlds.run(play, worlds => {
    (planner, alder, birch) =
      (signed_in("admin"), add_firm("Alder", "ann"), add_firm("Birch", "bo"))
    alder.ask(500)
    birch.ask(10)
    (lean, ample) = (planning(100, [(alder.id, 20)]), planning(900, [(alder.id, 60)]))
    _ = worlds.secretly_either(
      owner: planner,
      outsiders: [copy birch.buyer],
      () => planner.post_call(lean),
      () => planner.post_call(ample),
    )

    expect birch.product().entry.minimum == 0
    expect birch.buyer.send(factory.closing()) fails e and e.kind is :forbidden
    close_week()
  })
}

test "a buyer can't tell whether another distributor's minimum is cut" with scenarios {
  set_time_limit(5m)
  two_worlds.run(play, worlds => {
    (planner, alder, birch) =
      (signed_in("admin"), add_firm("Alder", "ann"), add_firm("Birch", "bo"))
    alder.ask(500)
    birch.ask(10)
    minimums: List<(Text, Cases)> = [(alder.id, 60), (birch.id, 30)]
    (whole, cut) = (planning(120, minimums), planning(70, minimums, [(alder.id, 40)]))
    _ = worlds.secretly_either(
      owner: planner,
      outsiders: [copy birch.buyer],
      () => planner.post_call(whole),
      () => planner.post_call(cut),
    )

    expect birch.product().entry.minimum == 30
    try_to_close([birch.buyer])
    close_week()
  })
}

// Birch and a stranger are the outsiders, and the output always covers Birch's need. It's played on
// through two closings, since a secret could come out a week later.
fn play_on(birch: Firm, outsiders: [TestClient]) {
  for _ in 0..2 {
    birch.ask(10)
    set_plan(25)
    try_to_close(outsiders)
    for outsider in outsiders { _ = outsider.post_call(Server.requests.this_week()) }
    close_week()
  }
}

test "a buyer can't tell whether another distributor has stated anything" with scenarios {
  set_time_limit(5m)
  two_worlds.run(play, worlds => {
    (alder, birch) = (add_firm("Alder", "ann"), add_firm("Birch", "bo"))
    (outsiders, asking) = ([copy birch.buyer, joined("mal")], alder.asking(70))
    _ = worlds.secretly(
      owner: alder.buyer,
      outsiders: outsiders,
      () => alder.buyer.post_call(asking),
    )
    expect birch.buyer.send(asking) fails e and e.kind is :forbidden
    play_on(birch, outsiders)
  })
}

test "a buyer can't tell who saved another distributor's request" with scenarios {
  set_time_limit(5m)
  two_worlds.run(play, worlds => {
    (alder, birch) = (add_firm("Alder", "ann"), add_firm("Birch", "bo"))
    ((al, _), asking) = (invited("al", distributor_id: alder.id), alder.asking(70))
    outsiders = [copy birch.buyer, joined("mal")]
    _ = worlds.secretly_either(
      owner: alder.buyer,
      outsiders: outsiders,
      () => alder.buyer.post_call(asking),
      () => al.post_call(asking),
    )

    expect alder.product().receipt is not none
    expect birch.buyer.send(asking) fails e and e.kind is :forbidden
    play_on(birch, outsiders)
  })
}

test "a buyer can't tell what another distributor carried over, or gave up" with scenarios {
  set_time_limit(5m)
  two_worlds.run(play, worlds => {
    (alder, birch) = (add_firm("Alder", "ann"), add_firm("Birch", "bo"))
    alder.ask(70)
    set_plan(20)
    close_week()
    outsiders = [copy birch.buyer, joined("mal")]
    (keeping_all, keeping_none) = (alder.asking(0), alder.asking(0, keeping: 0))
    _ = worlds.secretly_either(
      owner: alder.buyer,
      outsiders: outsiders,
      () => alder.buyer.post_call(keeping_all),
      () => alder.buyer.post_call(keeping_none),
    )

    // Nor does the refusal say whether a guess at the carried cases was too high.
    for guess in [50, 51] {
      expect birch.buyer.send(alder.asking(0, keeping: guess)) fails e and e.kind is :forbidden
    }

    play_on(birch, outsiders)
  })
}

test "a buyer can't tell whether another distributor is retired" with scenarios {
  set_time_limit(5m)
  two_worlds.run(play, worlds => {
    (planner, alder, birch) =
      (signed_in("admin"), add_firm("Alder", "ann"), add_firm("Birch", "bo"))
    alder.ask(70)
    set_plan(25, [(alder.id, 5)])
    (outsiders, asking) = ([copy birch.buyer, joined("mal")], alder.asking(1))
    _ = worlds.secretly(
      owner: planner,
      outsiders: outsiders,
      () => planner.post_call(retiring(alder.id)),
    )

    expect birch.buyer.send(asking) fails e and e.kind is :forbidden
    play_on(birch, outsiders)
  })
}

// Birch is added afterward, so its own id mustn't count those that came before it either.
test "a buyer can't tell whether another distributor is there" with scenarios {
  set_time_limit(5m)
  two_worlds.run(play, worlds => {
    (planner, (bo, bo_id)) = (signed_in("admin"), invited("bo"))
    _ = worlds.secretly(
      owner: planner,
      outsiders: [copy bo],
      () => planner.post_call(Server.distributors.add("Alder")),
    )

    id = planner.send(Server.distributors.add("Birch"))
    _ = planner.send(Server.people.set_distributor(bo_id, Edit<Text?>.of(none, id)))
    play_on(Firm { id, buyer: copy bo }, [bo])
  })
}

// Oats is added afterward, so its id mustn't count the products that came before it either.
test "a buyer can't tell whether another distributor has its own brand" with scenarios {
  set_time_limit(5m)
  two_worlds.run(play, worlds => {
    (planner, alder, birch) =
      (signed_in("admin"), add_firm("Alder", "ann"), add_firm("Birch", "bo"))
    outsiders = [copy birch.buyer, joined("mal")]
    _ = worlds.secretly(
      owner: planner,
      outsiders: outsiders,
      () => planner.post_call(Server.products.add("Alder Gold", :only([alder.id]))),
    )

    birch.ask(10, product: factory.add_product("Oats"))
    for product in alder.week().products {
      alder.ask(30, product: product.id)
      set_plan(50, product: product.id)
    }

    try_to_close(outsiders)
    expect birch.week().products.size == 2
    close_week()
  })
}

test "a buyer can't tell who else is offered their product" with scenarios {
  set_time_limit(5m)
  two_worlds.run(play, worlds => {
    (planner, alder, birch) =
      (signed_in("admin"), add_firm("Alder", "ann"), add_firm("Birch", "bo"))
    alder.ask(70)
    narrowing = factory.offering(state.first_product_id, :only([birch.id]))
    _ = worlds.secretly(
      owner: planner,
      outsiders: [copy birch.buyer],
      () => planner.post_call(narrowing),
    )
    play_on(birch, [birch.buyer])
  })
}

test "a buyer who is moved to another distributor loses the first at once" with scenarios {
  play(() => {
    (planner, birch) = (signed_in("admin"), add_firm("Birch", "bo"))
    alder = add_firm("Alder", "ann")
    alder.ask(70)
    set_plan(50)
    close_week()
    from_an_old_screen = alder.asking(5)
    _ = planner.send(
      Server.people.set_distributor(id_of(planner, "ann"), Edit<Text?>.of(alder.id, birch.id))
    )

    expect alder.buyer.send(from_an_old_screen) fails e and e.kind is :forbidden
    expect alder.buyer.send(Server.history.own()).weeks.map(own => own.line.entry.distributor_id)
      == [birch.id]
    expect birch.product().entry.request is none
  })
}

// List what a lower role may use after `except`, so that a route that's added later is refused too.
const only_for_admins = """
  /_calls/people/* except /_calls/people/list /_calls/people/invite /_calls/people/withdraw
  /_calls/people/send_again /_calls/people/set_disabled /_calls/people/set_distributor
  """

// Both users' distributors are rationed in week 1, so that each has an allotment to hide.
fn play_after_a_closing(scene: fn()) {
  play(() => {
    for name in access_test.names { add_firm(name, name).ask(7) }
    set_plan(5)
    close_week()
    scene()
  })
}

// This is called for each of two users, on one server. If the test can't make an export work, it
// prints a line to add here, and a release waits for that.
fn set_up_users(name: Str) -> Customer {
  (buyer, signed_out, admin) = (signed_in(name), joined("old-{name}"), signed_in("admin"))
  own_week = buyer.send(Server.requests.this_week()) else panic("they buy for a distributor")
  expect signed_out.post("/_calls/sign_out", "").status() == 204
  ((clerk, _), (leaver, leaver_id)) =
    (invited("clerk-{name}", :planner), invited("left-{name}", :planner))
  id = own_week.distributor_id
  (_, spare_id) = invited("spare-{name}")
  _ = admin.send(Server.people.set_distributor(spare_id, Edit<Text?>.of(none, id)))

  // If it kept its carried cases, the test would take their number for an id.
  Firm { id, buyer }.ask(3, keeping: 0)
  Customer {
    people: [buyer],
    staff: [copy admin, copy clerk],  // They may see every user's data.
    staff_only: [
      "/_calls/people/*", "/_calls/distributors/*", "/_calls/plans/*", "/_calls/weeks/*",
      "/weeks/*", "/_calls/history/totals", "/_calls/products/*", "/_calls/overview/*",
      "/_calls/repeating/*",
    ],
    refused: [(signed_out, "/_calls/account/profile"), (clerk, only_for_admins)],
    leavers: [(leaver, admin.new_call(Server.people.set_disabled(leaver_id, true)))],
  }
}
