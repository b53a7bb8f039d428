// Plays drawn steps on the server and on a plain model of NOTES.md, and compares them after each.
// The model uses no code from share/: it deals out one case at a time.
import server/scenarios { kill, start }
import ../share/rationing { Cases }
import ./account { signed_in }
import ./distributors
import ./factory { Firm, add_firm, close_week, set_plan }
import ./main { play }
import ./weeks

// With small numbers, the stock often runs out right at someone's need.
type Few = Int where 0 <= it <= 5
type Who = Int where 0 <= it <= 2

type Step =
  | ask(Who, new_cases: Few, giving_up: Few)
  | set_minimum(Who, Few)
  | set_cut(Who, Few?)
  | retire(Who)
  | restore(Who)
  | crash

type Steps = List<Step> where it.size <= 5
data Week { steps: Steps, spare: Few }

data Account {
  is_retired: Bool = false,
  carried: Int = 0,
  stated: Int? = none,
  standing: Int = 0,
  cut: Int? = none,
  allotted: Int? = none,
}

fn Account.need(self) -> Int { @stated else @carried }
fn Account.minimum(self) -> Int { @cut else @standing }

data Model { accounts: List<Account> = List.filled(3, Account {}), line: List<Int> = [] }

// Returns the cases that are left over.
fn Model.close(edit self, supply: Int) -> Int {
  newcomers = [0, 1, 2].filter(who => not @line.has(who))
  @line = (@line + newcomers).filter(who => not @accounts[who].is_retired)
  var hands = @accounts.map(it => if it.is_retired { 0 } else { min(it.minimum(), it.need()) })
  var stock = supply - hands.sum(), to_the_back = List<Int>()
  for round in 0..supply {
    var reached = List<Int>()
    for who in @line {
      has_turn = hands[who] == @accounts[who].minimum() + round
      if has_turn and stock == 0 and not reached.is_empty() { to_the_back = reached }
      if has_turn and stock > 0 and hands[who] < @accounts[who].need() {
        hands[who] += 1
        stock -= 1
        reached.push(who)
      }
    }
  }

  @line = @line.filter(who => not to_the_back.has(who)) + to_the_back
  for who in 0..3 {
    was = @accounts[who]
    @accounts[who] = if was.is_retired {
      Account { is_retired: true }
    } else {
      Account { carried: was.need() - hands[who], standing: was.standing, allotted: hands[who] }
    }
  }

  stock
}

// Enters the model's minimums and cuts, and an output that's `spare` cases more than this week's
// minimums. Returns that output.
fn save_plan(model: Model, firms: [Firm], spare: Int) -> Int {
  minimums = [0, 1, 2].map(who => (Text(firms[who].id), Cases(model.accounts[who].standing)))
  cuts = [0, 1, 2].filter_map(
    who => model.accounts[who].cut.map(cut => (Text(firms[who].id), Cases(cut)))
  )
  supply = model.accounts.sum(it => it.minimum()) + spare
  set_plan(supply, minimums, cuts)
  supply
}

fn change_plan(edit model: Model, firms: [Firm], who: Who, make_edit: fn(edit Account)) {
  if model.accounts[who].is_retired { return }
  var changed = copy model
  make_edit(edit changed.accounts[who])
  if changed.accounts[who].minimum() > changed.accounts[who].standing {
    expect save_plan(changed, firms, 0) fails e and e.message.contains("above its standing minimum")
  } else {
    _ = save_plan(changed, firms, 0)
    model = changed
  }
}

fn take_step(edit model: Model, firms: [Firm], step: Step) {
  match step {
    :ask(who, new_cases, giving_up) => {
      kept = max(0, model.accounts[who].carried - giving_up)
      if model.accounts[who].is_retired {
        expect firms[who].ask(new_cases, keeping: kept) fails e and e.kind is :forbidden
      } else {
        firms[who].ask(new_cases, keeping: kept)
        model.accounts[who].stated = new_cases + kept
      }
    }
    :set_minimum(who, cases) => change_plan(edit model, firms, who, it => it.standing = cases)
    :set_cut(who, cases) =>
      change_plan(edit model, firms, who, it => it.cut = cases.map(cut => Int(cut)))
    :retire(who) => {
      signed_in("admin").send(Server.distributors.set_retired(firms[who].id, true))
      model.accounts[who].is_retired = true
      model.accounts[who].standing = 0
      model.accounts[who].cut = none
    }
    :restore(who) => {
      signed_in("admin").send(Server.distributors.set_retired(firms[who].id, false))
      model.accounts[who].is_retired = false
    }
    :crash => {
      kill()
      start([])
    }
  }
}

fn expect_agreement(model: Model, firms: [Firm]) {
  for who, firm in firms {
    (own, account) = (firm.product(), model.accounts[who])
    expect (firm.week().is_retired, own.entry.minimum) == (account.is_retired, account.minimum())
    expect own.standing_minimum == account.standing
    expect (own.entry.carried, own.entry.need()) == (account.carried, account.need())
    expect firm.last_line().map(line => Int(line.allotted)) == account.allotted
  }
}

test "the server agrees with a plain model over six weeks" (weeks: [Week; 6]) with scenarios {
  set_time_limit(5m)
  play(() => {
    firms = ["ann", "bo", "cy"].map(name => add_firm(name, name))
    var model = Model {}
    for number, week in weeks {
      for step in week.steps {
        take_step(edit model, firms, step)
        expect_agreement(model, firms)
      }

      left_over = model.close(save_plan(model, firms, week.spare))
      close_week()
      expect_agreement(model, firms)
      expect signed_in("admin").send(Server.weeks.closed(number + 1)).split.left_over == left_over

      in_line = factory.open_week().entries
      expect in_line.map(entry => entry.distributor_id) == model.line.map(who => firms[who].id)
    }
  })
}
