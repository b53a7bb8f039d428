// Plays drawn steps on the server and on a plain model of NOTES.md, and compares them after each.
// The model uses no code from share/: it deals out one case at a time.
import calls { Edit }
import server/scenarios { kill, start }
import ../share/rationing { Cases }
import ./factory {
  Firm, add_firm, amend_plan, close_week, flour_and_oats, item, open_week, play, press_repeat,
  set_discontinued, set_offer, set_plan, set_retired, signed_in,
}
import ./requests { Item }
import ./overview
import ./weeks

// With small numbers, the stock often runs out right at someone's need.
type Few = Int where 0 <= it <= 5
type Who = Int where 0 <= it <= 2

type Which = Int where 0 <= it <= 1

type Step =
  | ask(Which, Who, new_cases: Few, giving_up: Few)
  | ask_for_both(Who, new_cases: Few)
  | set_minimum(Which, Who, Few)
  | set_cut(Which, Who, Few?)
  | clear_output(Which)
  | repeat_outputs
  | offer(Which, to_all_but: Who?)
  | set_discontinued(Which, Bool)
  | retire(Who)
  | restore(Who)
  | crash

type Steps = List<Step> where it.size <= 8
data Week { steps: Steps, spare: [Few; 2] }

// One distributor's figures for one product.
data Account {
  is_retired: Bool = false,
  is_picked: Bool = true,
  carried: Int = 0,
  stated: Int? = none,
  standing: Int = 0,
  cut: Int? = none,
  allotted: Int? = none,
}

fn Account.need(self) -> Int { @stated else @carried }
fn Account.minimum(self) -> Int { @cut else @standing }

// One product, which knows nothing of the other.
data Model {
  id: Text,
  is_discontinued: Bool = false,
  accounts: List<Account> = List.filled(3, Account {}),
  line: List<Int> = [],
  supply: Int? = none,
  is_copied: Bool = false,
  last_supply: Int? = none,
}

fn Model.is_offered_to(self, who: Int) -> Bool { not @is_discontinued and @accounts[who].is_picked }

fn Model.takes_part(self, who: Int) -> Bool {
  @is_offered_to(who) and not @accounts[who].is_retired
}

fn Model.end_lost_minimums(edit self) {
  for who in 0..3 {
    if not @takes_part(who) { (@accounts[who].standing, @accounts[who].cut) = (0, none) }
  }
}

fn Model.can_repeat(self) -> Bool {
  not @is_discontinued
    and @supply is none
    and @last_supply is some(last)
    and last >= @accounts.sum(it => it.minimum())
}

// Returns the cases that are left over.
fn Model.close(edit self) -> Int {
  @last_supply = if @is_discontinued { none } else { @supply }
  (@supply, @is_copied) = (none, false)
  supply = @last_supply else 0
  newcomers = [0, 1, 2].filter(who => not @line.has(who))
  @line = (@line + newcomers).filter(who => @takes_part(who))
  var hands = @accounts.map(it => min(it.minimum(), it.need()))
  var stock = supply - hands.sum(), to_the_back = List<Int>()
  for round in 0..supply {
    var reached = List<Int>()
    for who in @line {
      has_turn = hands[who] == @accounts[who].minimum() + round
      if has_turn and stock == 0 and not reached.is_empty() { to_the_back = reached }
      if has_turn and stock > 0 and hands[who] < @accounts[who].need() {
        hands[who] += 1
        stock -= 1
        reached.push(who)
      }
    }
  }

  @line = @line.filter(who => not to_the_back.has(who)) + to_the_back
  for who in 0..3 {
    was = @accounts[who]
    @accounts[who] = if @takes_part(who) {
      Account { carried: was.need() - hands[who], standing: was.standing, allotted: hands[who] }
    } else {
      Account { is_retired: was.is_retired, is_picked: was.is_picked }
    }
  }

  stock
}

// Enters the model's minimums and cuts, and an output that's `spare` cases more than this week's
// minimums.
fn save_plan(edit model: Model, firms: [Firm], spare: Int) {
  minimums = [0, 1, 2].map(who => (Text(firms[who].id), Cases(model.accounts[who].standing)))
  cuts = [0, 1, 2].filter_map(
    who => model.accounts[who].cut.map(cut => (Text(firms[who].id), Cases(cut)))
  )
  supply = model.accounts.sum(it => it.minimum()) + spare
  set_plan(supply, minimums, cuts, model.id)
  (model.supply, model.is_copied) = (supply, false)
}

fn change_plan(edit model: Model, firms: [Firm], who: Who, make_edit: fn(edit Account)) {
  if not model.takes_part(who) { return }
  var changed = copy model
  make_edit(edit changed.accounts[who])
  if changed.accounts[who].minimum() > changed.accounts[who].standing {
    expect save_plan(edit changed, firms, 0) fails e
      and e.message.contains("above its standing minimum")
  } else {
    save_plan(edit changed, firms, 0)
    model = changed
  }
}

fn ask_for_both(edit models: [Model], firm: Firm, who: Who, new_cases: Few) {
  week = firm.week()
  was = week.products.map(it => Item { product_id: it.id, request: it.entry.stated() })
  now = models.map(model => item(model.id, new_cases, model.accounts[who].carried))
  reply = firm.buyer.post_call(Server.requests.save(firm.id, week.number, Edit.of(was, now)))
  is_accepted = models.all(model => model.takes_part(who))
  expect reply.status() == if is_accepted { 200 } else { 403 }
  if is_accepted {
    for edit model in models {
      model.accounts[who].stated = new_cases + model.accounts[who].carried
    }
  }
}

fn take_step(edit models: [Model], firms: [Firm], step: Step) {
  match step {
    :ask(which, who, new_cases, giving_up) => {
      edit model = models[which]
      kept = max(0, model.accounts[who].carried - giving_up)
      if model.takes_part(who) {
        firms[who].ask(new_cases, keeping: kept, product: model.id)
        model.accounts[who].stated = new_cases + kept
      } else {
        expect firms[who].ask(new_cases, keeping: kept, product: model.id) fails e
          and e.kind is :forbidden
      }
    }
    :ask_for_both(who, new_cases) => ask_for_both(edit models, firms[who], who, new_cases)
    :set_minimum(which, who, cases) =>
      change_plan(edit models[which], firms, who, it => it.standing = cases)
    :set_cut(which, who, cases) =>
      change_plan(edit models[which], firms, who, it => it.cut = cases.map(cut => Int(cut)))
    :clear_output(which) => if not models[which].is_discontinued {
      edit model = models[which]
      amend_plan(model.id, plan => plan.supply = none)
      (model.supply, model.is_copied) = (none, false)
    }
    :repeat_outputs => {
      expect press_repeat() == models.count(model => model.can_repeat())
      for edit model in models {
        if model.can_repeat() { (model.supply, model.is_copied) = (model.last_supply, true) }
      }
    }
    :offer(which, left_out) => {
      picked = [0, 1, 2].filter(who => left_out != who).map(who => firms[who].id)
      set_offer(models[which].id, if left_out is none { :everyone } else { :only(picked) })
      for who in 0..3 { models[which].accounts[who].is_picked = left_out != who }
    }
    :set_discontinued(which, true) if models[1 - which].is_discontinued => {
      expect set_discontinued(models[which].id, true) fails e and e.message.contains("last current")
    }
    :set_discontinued(which, is_discontinued) => {
      set_discontinued(models[which].id, is_discontinued)
      models[which].is_discontinued = is_discontinued
    }
    :retire(who) | :restore(who) => {
      is_retired = step is :retire(_)
      set_retired(firms[who].id, is_retired)
      for edit model in models { model.accounts[who].is_retired = is_retired }
    }
    :crash => {
      kill()
      start([])
    }
  }

  for edit model in models { model.end_lost_minimums() }
}

fn expect_agreement(models: [Model], firms: [Firm]) {
  summaries = signed_in("admin").send(Server.overview.this_week()).products
  for model in models {
    shown = summaries.first_where(it => it.product_id == model.id)
    expect (shown is none) == model.is_discontinued
    summary = shown else continue
    expect summary.supply == model.supply and summary.last_supply == model.last_supply
    expect summary.can_repeat == model.can_repeat()
  }

  for who, firm in firms {
    week = firm.week()
    for model in models {
      account = model.accounts[who]
      expect week.is_retired == account.is_retired
      received = week.last_week.first_where(it => it.product_id == model.id)
      expect received.map(it => Int(it.allotment.line.allotted)) == account.allotted

      on_form = week.products.first_where(it => it.id == model.id)
      expect (on_form is not none) == model.is_offered_to(who)
      own = on_form else continue
      expect (own.entry.minimum, own.standing_minimum) == (account.minimum(), account.standing)
      expect (own.entry.carried, own.entry.need()) == (account.carried, account.need())
    }
  }
}

test "the server agrees with a plain model over six weeks" (weeks: [Week; 6]) with scenarios {
  set_time_limit(5m)
  play(() => {
    (firms, (flour, oats)) =
      (["ann", "bo", "cy"].map(name => add_firm(name, name)), flour_and_oats())
    var models = [Model { id: flour }, Model { id: oats }]
    for number, week in weeks {
      for step in week.steps {
        take_step(edit models, firms, step)
        expect_agreement(models, firms)
      }

      var left_over = [0, 0]
      for which in 0..2 {
        edit model = models[which]
        if not model.is_discontinued and not model.is_copied {
          save_plan(edit model, firms, week.spare[which])
        }

        left_over[which] = model.close()
      }

      close_week()
      expect_agreement(models, firms)
      for which, model in models {
        reading = Server.weeks.closed(number + 1, model.id)
        if model.is_discontinued {
          expect signed_in("admin").send(reading) fails e and e.kind is :not_found
          continue
        }

        expect signed_in("admin").send(reading).split.left_over == left_over[which]
        in_line = open_week(model.id).entries
        expect in_line.map(entry => entry.distributor_id) == model.line.map(who => firms[who].id)
      }
    }
  })
}
