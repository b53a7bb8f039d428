import tasks
import test_tabs { css }
import server/scenarios { anonymous, checkpoint, wait }
import ./factory { id_of, invited, joined, mailed_code, play, signed_in }
import ./people
import ./reset
import ./roles { Role }
import ./distributors

test "an admin invites someone as a planner, demotes them, and disables them"
    with scenarios, test_tabs {
  play(() => {
    (office, since) = (signed_in("admin").open_tab("/"), checkpoint())
    office.click("People")
    office.click("Invite someone")
    office.type("Their name", "ann")
    office.type("Their email", "ann@example.com")
    office.type("Their role", "planner")
    office.click("Send invitation")
    anonymous().send(Server.reset.set_password(mailed_code("ann", since), "a-password"))

    ann = signed_in("ann")
    expect ann.send(Server.people.list()).size == 2
    office.click("Change ann@example.com")
    office.click("Make buyer")
    expect ann.send(Server.people.list()) fails e and e.kind is :forbidden
    office.click("Change ann@example.com")
    office.click("Disable")
    expect ann.send(Server.people.list()) fails e and e.kind is :signed_out
  })
}

test "a planner can't give a role, or change their equals or an admin" with scenarios {
  play(() => {
    ((ann, _), _) = (invited("ann", :planner), invited("bo", :planner))
    inviting = Server.people.invite("cy", "cy@example.com", :planner)
    expect ann.send(inviting) fails e and e.kind is :forbidden
    for person in ann.send(Server.people.list()) {
      expect ann.send(Server.people.set_disabled(person.id, true)) fails e and e.kind is :forbidden
    }
  })
}

test "an admin can disable another, even the first, but not themselves" with scenarios {
  play(() => {
    ((ann, ann_id), first) = (invited("ann", :admin), signed_in("admin"))
    ann.send(Server.people.set_disabled(id_of(ann, "admin"), true))
    expect first.send(Server.people.list()) fails e and e.kind is :signed_out
    expect ann.send(Server.people.set_disabled(ann_id, true)) fails e and e.kind is :forbidden
  })
}

test "a planner invites one buyer, and gives a distributor to another who joined"
    with scenarios, test_tabs {
  play(() => {
    (planner, _) = invited("pat", :planner)
    _ = planner.send(Server.distributors.add("Alder"))
    _ = planner.send(Server.distributors.add("Birch"))
    _ = joined("bo")
    tab = planner.open_tab("/people")
    tab.click("Invite someone")
    tab.type("Their name", "ann")
    tab.type("Their email", "ann@example.com")
    tab.type("Buys for", "Alder")
    tab.click("Send invitation")
    tab.click("Choose a distributor for bo@example.com")
    tab.type("Buys for", "Birch")
    tab.click("Save")

    expect tab.texts(css("td strong")) == ["Admin", "ann", "bo", "pat"]
    expect tab.texts(css("td .buys-for")) == ["Alder", "Birch"]
  })
}

test "a planner can't also buy for a distributor" with scenarios {
  play(() => {
    admin = signed_in("admin")
    alder = admin.send(Server.distributors.add("Alder"))
    (_, ann_id) = invited("ann", distributor_id: alder)
    admin.send(Server.people.set_role(ann_id, :planner))
    expect admin.send(Server.people.list()).all(person => person.distributor_id is none)

    refusal = "A planner sees everyone's requests, so can't buy for a distributor."
    expect admin.send(Server.people.set_distributor(ann_id, Edit<Text?>.of(none, alder))) fails e
      and e.message == refusal
    expect admin.send(Server.people.invite("bo", "bo@example.com", :planner, alder)) fails e
      and e.message == refusal
  })
}

test "when two admins remove each other at once, one of them is left" with scenarios {
  play(() => {
    ((ann, ann_id), first) = (invited("ann", :admin), signed_in("admin"))
    first_id = id_of(ann, "admin")
    by_ann = if each(true, false) {
      Server.people.set_disabled(first_id, true)
    } else {
      Server.people.set_role(first_id, :buyer)
    }

    statuses = simulate(only: [], () => tasks.map_index(2, i => match i {
      0 => ann.post_call(by_ann).status()
      else => first.post_call(Server.people.set_role(ann_id, :planner)).status()
    }))

    expect statuses.count(status => status == 200) == 1
    winner = if statuses[0] == 200 { ann } else { first }
    expect winner.send(Server.people.list()).count(it => it.role is :admin and not it.is_disabled)
      == 1
  })
}

test "an invitation that's withdrawn as it's accepted leaves a whole buyer, or none"
    with scenarios {
  play(() => {
    (admin, since) = (signed_in("admin"), checkpoint())
    alder = admin.send(Server.distributors.add("Alder"))
    admin.send(Server.people.invite("Ann", "ann@example.com", :buyer, alder))
    accepting = Server.reset.set_password(mailed_code("ann", since), "a-password")
    withdrawing = Server.people.withdraw(id_of(admin, "ann"))
    statuses = simulate(only: [], () => tasks.map_index(2, i => match i {
      0 => anonymous().post_call(accepting).status()
      else => admin.post_call(withdrawing).status()
    }))

    expect statuses.count(status => status == 200) == 1
    ann = admin.send(Server.people.list()).first_where(it => it.email == "ann@example.com")
    if statuses[0] == 200 {
      expect ann?.name == "Ann" and ann?.distributor_id == alder and ann?.is_invited == false
    } else {
      expect ann is none
      expect anonymous().send(Server.account.sign_in("ann@example.com", "a-password")) fails _
    }
  })
}

test "inviting someone again doesn't take their distributor away" with scenarios, test_tabs {
  play(() => {
    admin = signed_in("admin")
    cedar = admin.send(Server.distributors.add("Cedar"))
    admin.send(Server.people.invite("Dee", "dee@example.com", :buyer, cedar))
    tab = admin.open_tab("/people")
    tab.click("Invite someone")
    tab.type("Their name", "Dee")
    tab.type("Their email", "dee@example.com")
    tab.click("Send invitation")
    expect admin.send(Server.people.list()).filter_map(it => it.distributor_id) == [cedar]
  })
}

type Stage = waiting | expired | accepted | disabled

test "an invitation changes nobody who is already listed, whatever its form says" (
  stage: Stage,
  first_role: Role,
  second_role: Role,
  has_distributor: Bool,
) with scenarios {
  play(() => {
    (admin, since) = (signed_in("admin"), checkpoint())
    [birch, cedar] = ["Birch", "Cedar"].map(name => admin.send(Server.distributors.add(name)))
      else panic("two were added")
    first: Text? = if first_role is :buyer { cedar } else { none }
    admin.send(Server.people.invite("Dee", "dee@example.com", first_role, first))
    accepting = Server.reset.set_password(mailed_code("dee", since), "a-password")
    match stage {
      :waiting => {}
      :expired => wait(200h)
      :accepted => anonymous().send(accepting)
      :disabled => admin.send(Server.people.set_disabled(id_of(admin, "dee"), true))
    }

    before = admin.send(Server.people.list())
    second: Text? = if second_role is :buyer and has_distributor { birch } else { none }
    for email in ["dee@example.com", "DEE@Example.com", " dee@example.com ", "dee@example.com."] {
      _ = admin.post_call(Server.people.invite("Di", email, second_role, second))
      expect admin.send(Server.people.list()) == before
    }

    if stage is :waiting { anonymous().send(accepting) }
  })
}

test "the form refuses an invited address, and Send again replaces just the link"
    with scenarios, test_tabs {
  play(() => {
    ((planner, _), since) = (invited("pat", :planner), checkpoint())
    cedar = planner.send(Server.distributors.add("Cedar"))
    planner.send(Server.people.invite("Dee", "dee@example.com", :buyer, cedar))
    (first_code, before) = (mailed_code("dee", since), planner.send(Server.people.list()))
    tab = planner.open_tab("/people")
    tab.click("Invite someone")
    tab.type("Their name", "Di")
    tab.type("Their email", each("dee@example.com", "Dee@Example.com"))
    tab.click("Send invitation")
    expect tab.is_visible(
      "That address has already been invited. For a new link, use Send again under People."
    )

    tab.click("Cancel")
    since_refusal = checkpoint()
    tab.click("Change dee@example.com")
    tab.click("Send again")
    expect tab.is_visible("A new link is on its way.")
    expect planner.send(Server.people.list()) == before
    expect anonymous().send(Server.reset.set_password(first_code, "a-password")) fails e
      and e.message == "This link has been used or has expired."
    anonymous().send(Server.reset.set_password(mailed_code("dee", since_refusal), "a-password"))
    expect signed_in("dee").open_tab("/").texts(css("hgroup > *")) == ["Week 1", "Cedar"]

    tab.reload()
    tab.click("Change dee@example.com")
    expect tab.is_visible("Disable") and not tab.is_visible("Send again")
  })
}

test "whoever may withdraw an invitation may send it again, and its role stays" with scenarios {
  play(() => {
    (own_role, role) = (each(Role.buyer, :planner, :admin), each(Role.buyer, :planner, :admin))
    ((sender, _), admin, since) = (invited("pat", own_role), signed_in("admin"), checkpoint())
    admin.send(Server.people.invite("Dee", "dee@example.com", role))
    _ = mailed_code("dee", since)
    (id, before) = (id_of(admin, "dee"), admin.send(Server.people.list()))
    status = sender.post_call(Server.people.send_again(id)).status()
    expect status == if own_role is :admin or own_role.rank() > role.rank() { 200 } else { 403 }
    expect admin.send(Server.people.list()) == before
    expect sender.post_call(Server.people.withdraw(id)).status() == status
  })
}

test "an invited planner whose link expired accepts by a new one, as a planner" with scenarios {
  play(() => {
    admin = signed_in("admin")
    admin.send(Server.people.invite("Dee", "dee@example.com", :planner))
    wait(200h)
    (sending, since) = (Server.people.send_again(id_of(admin, "dee")), checkpoint())
    admin.send(sending)
    anonymous().send(Server.reset.set_password(mailed_code("dee", since), "a-password"))
    expect signed_in("dee").send(Server.account.profile()).role is :planner
    expect admin.send(sending) fails e and e.message == "They've already accepted their invitation."
  })
}

test "an invitation stays good after its sender is disabled" with scenarios {
  play(() => {
    ((pat, pat_id), since) = (invited("pat", :planner), checkpoint())
    pat.send(Server.people.invite("Dee", "dee@example.com", :buyer))
    signed_in("admin").send(Server.people.set_disabled(pat_id, true))
    anonymous().send(Server.reset.set_password(mailed_code("dee", since), "a-password"))
    expect signed_in("dee").send(Server.account.profile()).role is :buyer
  })
}

test "Send again doesn't bring back someone who was disabled or withdrawn" with scenarios {
  play(() => {
    admin = signed_in("admin")
    admin.send(Server.people.invite("Dee", "dee@example.com", :buyer))
    id = id_of(admin, "dee")
    admin.send(Server.people.set_disabled(id, true))
    expect admin.send(Server.people.send_again(id)) fails e
      and e.message == "Enable them first, or the link wouldn't work."
    admin.send(Server.people.set_disabled(id, false))
    admin.send(Server.people.send_again(id))
    admin.send(Server.people.withdraw(id))
    expect admin.send(Server.people.send_again(id)) fails e and e.kind is :not_found
  })
}

test "when two planners invite one address at once, the first invitation stands" with scenarios {
  play(() => {
    planners = [signed_in("admin"), invited("pat", :planner).0]
    ids = ["Birch", "Cedar"].map(name => planners[0].send(Server.distributors.add(name)))
    statuses = simulate(only: [], () => tasks.map_index(2, i => {
      planners[i].post_call(Server.people.invite("Dee", "dee@example.com", :buyer, ids[i])).status()
    }))

    expect statuses.count(status => status == 200) == 1
    expect planners[0].send(Server.people.list()).filter_map(it => it.distributor_id)
      == [ids[if statuses[0] == 200 { 0 } else { 1 }]]
  })
}
