import tasks
import test_tabs { css }
import server/scenarios { anonymous, as_user, becomes_true, checkpoint, kill, start, wait }
import ./factory {
  Firm, add_distributor, add_firm, bar_widths, close_week, code_mailed_to, flour_and_oats, invited,
  item, joined, play, press_save, set_plan, set_retired, signed_in,
}
import ./reset
import ./people

test "a buyer states a request, mends a mistake, and finds it after a restart"
    with scenarios, test_tabs {
  play(() => {
    alder = add_firm("Alder", "ann")
    tab = alder.buyer.open_tab("/")
    expect tab.is_visible("Not stated yet")
    tab.type("New cases needed of Product 1", each("-4", "2.5", "1000000001"))
    tab.click("Save request")
    expect tab.has_text(css("form"), "whole number") and alder.product().receipt is none

    tab.type("New cases needed of Product 1", "1200")
    expect tab.is_visible("Unsaved changes")
    tab.click("Save request")
    kill()
    start([])
    tab.reload()
    expect tab.value("New cases needed of Product 1") == "1200"
      and tab.texts(css("output")) == ["1,200 cases"]
    expect tab.has_text(css("form"), "Saved by ann (ann@example.com)")
      and not tab.is_visible("Not stated yet")
  })
}

test "a request is saved once, whatever the network does" with scenarios, test_tabs {
  play(() => {
    alder = add_firm("Alder", "ann")
    tab = alder.buyer.open_tab("/")
    tab.type("New cases needed of Product 1", "40")
    tab.set_network(each(:lost_request(1), :lost_reply(1), :repeat(5s)))
    tab.click("Save request")
    wait(45s)
    expect alder.product().entry.need() == 40 and not tab.has_text(css("body"), "changed")
  })
}

test "two buyers share one request, and can't overwrite each other unawares"
    with scenarios, test_tabs {
  play(() => {
    alder = add_firm("Alder", "ann")
    tab = invited("al", distributor_id: alder.id).0.open_tab("/")
    tab.type("New cases needed of Product 1", "70")
    alder.ask(50)
    tab.click("Save request")
    expect tab.has_text(css("form"), "while you were editing")
      and alder.product().entry.need() == 50

    tab.click("Keep mine")
    tab.click("Save request")
    expect alder.product().entry.need() == 70 and alder.product().receipt?.name == "al"
  })
}

// A buyer called Ann, at this address.
fn invite_ann(email: Str, distributor_id: Text) -> Firm {
  since = checkpoint()
  signed_in("admin").send(Server.people.invite("Ann", email, :buyer, distributor_id))
  anonymous().send(Server.reset.set_password(code_mailed_to(email, since), "a-password"))
  login = anonymous().post_call(Server.account.sign_in(email, "a-password"))
  Firm { id: distributor_id, buyer: as_user(email).with_login(login) }
}

test "a buyer is told the address of a namesake who changed their request, and a rival isn't"
    with scenarios, test_tabs {
  play(() => {
    (id, birch) = (add_distributor("Alder"), add_firm("Birch", "bo"))
    (ann, outsider) = (invite_ann("ann@alder.example", id), invite_ann("ann@other.example", id))
    ann.ask(500)
    birch.ask(500)
    (anns, bos) = (ann.buyer.open_tab("/"), birch.buyer.open_tab("/"))
    expect anns.has_text(css("form"), "Saved by Ann (ann@alder.example)")

    outsider.ask(5)
    expect becomes_true(15s, () => anns.has_text(css("form"), "Saved by Ann (ann@other.example)"))
    admin = signed_in("admin")
    listed = admin.send(Server.people.list()).first_where(it => it.email == "ann@other.example")
    admin.send(Server.people.set_disabled(listed?.id else panic("she was invited"), true))
    expect ann.product().receipt?.email == "ann@other.example"

    set_plan(100)
    close_week()
    bos.click("History")
    expect bos.received_text().contains("bo@example.com")
      and not bos.received_text().contains("ann@")
  })
}

test "only its own buyers can change a distributor's request" with scenarios {
  play(() => {
    (alder, birch) = (add_firm("Alder", "ann"), add_firm("Birch", "bo"))
    for outsider in [copy birch.buyer, joined("mal"), signed_in("admin")] {
      expect outsider.send(alder.asking(1)) fails e and e.kind is :forbidden
    }

    expect anonymous().send(alder.asking(1)) fails e and e.kind is :signed_out
    expect alder.product().entry.request is none
  })
}

test "a retired distributor can't ask for anything" with scenarios, test_tabs {
  play(() => {
    alder = add_firm("Alder", "ann")
    set_retired(alder.id, true)
    expect not alder.buyer.open_tab("/").is_visible("Save request")
    expect alder.ask(5) fails e and e.message.contains("isn't taking requests")
  })
}

test "someone who has only joined is told what to wait for" with scenarios, test_tabs {
  play(() => {
    tab = joined("mal").open_tab("/")
    expect tab.has_text(css("main"), "which distributor you buy for")
  })
}

test "a buyer's screen shows their allotment as the week closes, and what carries over"
    with scenarios, test_tabs {
  play(() => {
    (alder, birch) = (add_firm("Alder", "ann"), add_firm("Birch", "bo"))
    alder.ask(200)
    birch.ask(30)
    set_plan(100, [(alder.id, 20)])
    tab = alder.buyer.open_tab("/")
    expect tab.has_text(css("main"), "your allotment will appear here")
    close_week()
    expect becomes_true(
      15s,
      () => tab.texts(css(".headline")) == ["70 cases of the 200 that you needed"],
    )
    expect tab.texts(css(".parts dd")) == ["20", "50", "130"]
    expect bar_widths(tab, ".allotment") == ["width: 10%;", "width: 25%;", "width: 65%;"]
    expect tab.has_text(css(".allotment"), "exactly the same 70 cases")
    expect birch.buyer.open_tab("/").is_visible("Your need was met in full.")

    expect tab.value("New cases needed of Product 1") == "0"
      and tab.texts(css("output")) == ["130 cases"]
    tab.type("New cases needed of Product 1", "40")
    tab.type("Carried cases still needed of Product 1", "131")
    tab.click("Save request")
    expect tab.is_visible("You carried over 130 cases of Product 1, so can't keep more than that.")
    tab.type("Carried cases still needed of Product 1", "100")
    tab.click("Save request")
    expect tab.texts(css("output")) == ["140 cases"] and alder.product().entry.need() == 140
  })
}

test "a buyer whose request is overtaken by the closing is told so" with scenarios, test_tabs {
  play(() => {
    alder = add_firm("Alder", "ann")
    set_plan(100)
    tab = alder.buyer.open_tab("/")
    tab.type("New cases needed of Product 1", "40")
    tab.set_network(:late_request(5s))
    tab.click("Save request")
    close_week()
    wait(30s)
    expect tab.has_text(css("body"), "Week 1 has closed, so it can't be changed.")
    expect alder.allotted() == 0 and alder.product().entry.request is none
  })
}

test "what a buyer had typed for a week that has closed isn't taken for the next"
    with scenarios, test_tabs {
  play(() => {
    alder = add_firm("Alder", "ann")
    set_plan(100)
    tab = alder.buyer.open_tab("/")
    tab.type("New cases needed of Product 1", "40")
    close_week()
    expect becomes_true(15s, () => tab.is_visible("Your request for week 2"))
    expect tab.value("New cases needed of Product 1") == "0"
      and tab.is_visible("You needed no cases that week.")
  })
}

test "the largest need carries over, and nothing can be added to it" with scenarios, test_tabs {
  play(() => {
    alder = add_firm("Alder", "ann")
    alder.ask(1_000_000_000)
    set_plan(0)
    close_week()
    tab = alder.buyer.open_tab("/")
    tab.type("New cases needed of Product 1", "1")
    tab.click("Save request")
    expect tab.is_visible("A week's need can't be over 1,000,000,000 cases.")
    set_plan(1_000_000_000)
    close_week()
    expect alder.allotted() == 1_000_000_000
  })
}

// ## Several products

// Ann and Al buy for Alder, and Ann has saved 100 each of Flour and Oats.
fn ann_and_al() -> (Firm, Firm, Text, Text) {
  (ann, (flour, oats)) = (add_firm("Alder", "ann"), flour_and_oats())
  for product in [flour, oats] { ann.ask(100, product: product) }
  (copy ann, Firm { id: ann.id, buyer: invited("al", distributor_id: ann.id).0 }, flour, oats)
}

fn needs_and_savers(firm: Firm) -> List<Text> {
  firm.week().products.map(it => "{it.name} {it.entry.need()} {it.receipt?.name else "unstated"}")
}

test "one save states every product on the form, and none that came later"
    with scenarios, test_tabs {
  play(() => {
    (alder, _) = (add_firm("Alder", "ann"), flour_and_oats())
    tab = alder.buyer.open_tab("/")
    tab.type("New cases needed of Oats", "40")
    expect tab.texts(css(".request .badge")) == ["Not stated yet", "Unsaved changes"]
    _ = factory.add_product("Barley")
    tab.click("Save request")
    expect needs_and_savers(alder) == ["Barley 0 unstated", "Flour 0 ann", "Oats 40 ann"]
    expect tab.texts(css(".request .badge")) == ["Not stated yet", "Stated", "Stated"]
  })
}

type Arrival = before_typing | while_typing | after_saving

test "two buyers who change different products don't undo each other" with scenarios, test_tabs {
  play(() => {
    (ann, al, flour, oats) = ann_and_al()
    (anns, als, first_receipt) =
      (ann.buyer.open_tab("/"), al.buyer.open_tab("/"), ann.product(flour).receipt)
    als.type("New cases needed of Oats", "40")
    als.click("Save request")
    expect ann.product(flour).receipt == first_receipt
    als_receipt = ann.product(oats).receipt

    // This is when Al's change reaches Ann's form.
    arrival = each(Arrival.before_typing, :while_typing, :after_saving)
    if arrival is :before_typing { wait(5s) }
    anns.type("New cases needed of Flour", "70")
    if arrival is :while_typing {
      wait(5s)
      expect press_save(anns, "Save request") == :stopped
    }

    expect press_save(anns, "Save request") == :saved
    expect needs_and_savers(ann) == ["Flour 70 ann", "Oats 40 al"]
      and ann.product(oats).receipt == als_receipt
    expect anns.texts(css("output")) == ["70 cases", "40 cases"]
    expect anns.texts(css(".receipt")).map(it => Text(it.cut(',').0))
      == ["Saved by ann (ann@example.com)", "Saved by al (al@example.com)"]
  })
}

test "of two orders at the same time, both stand unless they change the same product"
    with scenarios {
  play(() => {
    (ann, al, flour, oats) = ann_and_al()
    seen: List<Item> = [item(flour, 100), item(oats, 100)]
    als_flour: Cases = each(100, 5)
    orders: List<List<Item>> = [
      [item(flour, 70), item(oats, 100)],
      [item(flour, als_flour), item(oats, 40)],
    ]
    buyers = [copy ann.buyer, copy al.buyer]
    replies = simulate(only: [], () => tasks.map_index(2, i => {
      buyers[i].post_call(Server.requests.save(ann.id, 1, Edit.of(seen, orders[i])))
    }))

    if als_flour == 100 {
      expect needs_and_savers(ann) == ["Flour 70 ann", "Oats 40 al"]
    } else if replies[0].status() == 200 {
      expect replies[1].contains("request for Flour")
        and needs_and_savers(ann) == ["Flour 70 ann", "Oats 100 ann"]
    } else {
      expect replies[0].contains("request for Flour")
        and needs_and_savers(ann) == ["Flour 5 al", "Oats 40 al"]
    }
  })
}

test "if one product is refused, nothing is saved, and the message names it"
    with scenarios, test_tabs {
  play(() => {
    (ann, _, flour, oats) = ann_and_al()
    ann.ask(70, product: flour)
    change = Edit<List<Item>>.of(
      [item(flour, 70), item(oats, 100)],
      [item(flour, 80), item(oats, 100, kept_cases: 1)],
    )
    expect ann.buyer.send(Server.requests.save(ann.id, 1, change)) fails e
      and e.message == "You carried over 0 cases of Oats, so can't keep more than that."

    tab = ann.buyer.open_tab("/")
    tab.type("New cases needed of Flour", "80")
    tab.type("New cases needed of Oats", each("4o", ""))
    tab.click("Save request")
    expect tab.is_visible("Nothing can be saved until you mend Oats.")
    expect needs_and_savers(ann) == ["Flour 70 ann", "Oats 100 ann"]
  })
}

test "a buyer sees each product's own allotment, carried cases and minimum"
    with scenarios, test_tabs {
  play(() => {
    (ann, _, flour, oats) = ann_and_al()
    set_plan(500, [(ann.id, 7)], product: flour)
    set_plan(30, [(ann.id, 20)], product: oats)
    close_week()
    set_plan(5, [(ann.id, 20)], [(ann.id, 5)], product: oats)
    tab = ann.buyer.open_tab("/")
    expect tab.texts(css(".allotments h3")) == ["Flour", "Oats"]
    expect tab.texts(css(".parts dd")) == ["7", "93", "0", "20", "10", "70"]
    expect tab.texts(css("output")) == ["0 cases", "70 cases"]
    expect tab.value("Carried cases still needed of Oats") == "70"
      and not tab.is_visible("Carried cases still needed of Flour")
    expect tab.texts(css(".request .status")) == [
      "This week's plan guarantees you up to 7 cases.",
      "Your minimum is cut to 5 cases for this week. Your standing minimum is 20 cases.",
    ]
  })
}
