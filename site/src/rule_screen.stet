// Explains the rule. It only works if buyers believe it, so they can try to beat it here.
import ../../share/rationing { Cases, Order }
import ./bars { percent }
import ./layout { Shell }
import ./words { cases }

view RuleScreen() at "/rule" in Shell {
  <title>"How it works"</title>
  <header>
    <hgroup>
      <h1>"How it works"</h1>
      <p>"Ask for what you need. If you're rationed, asking for more gets you nothing extra."</p>
    </hgroup>
  </header>
  <RuleSteps/>
  <Playground/>
  <ul class="fine-print muted">
    <li>"Only your own buyers and the factory's planners see your requests and allotments."</li>
    <li>"A carried case counts just as a new one does, so a backlog buys no priority."</li>
    <li>
      "Cases aren't split. When too few are left to go round, distributors take turns at those odd cases."
    </li>
    <li>
      "If there's enough for everyone, you get all that you asked for, including any padding."
    </li>
  </ul>
}

pub view RuleSteps() {
  <ol class="steps">
    <li>
      <strong>"State your need"</strong>
      "No other distributor sees it. It locks when the week closes."
    </li>
    <li>
      <strong>"Minimums come first"</strong>
      "Anyone with a guaranteed minimum gets it, up to what they asked for."
    </li>
    <li>
      <strong>"The rest rises evenly"</strong>
      "Everyone gets one more case in turn, until they're satisfied or the stock runs out."
    </li>
    <li>
      <strong>"Unmet need carries over"</strong>
      "It joins next week's request, unless you give it up."
    </li>
  </ol>
}

const supply = 160
const largest_order = 200
const names: List<Text> = ["You", "North", "South", "East"]

pub view Playground() {
  var own_order: Cases = 60
  live orders: List<Cases> = [@own_order, 25, 80, 120]
  live in_proportion = proportional(@orders)
  live evenly = rationing.ration(supply, @orders.map(need => Order { need })).map(it => Int(it))

  <section class="card stack playground">
    <h2>"Try to beat it"</h2>
    <p class="muted">
      "In this example the factory has {cases(supply)} for four distributors, and you need 60. Pad your order, and see what happens."
    </p>
    <label>
      <span>"You order " <strong>{cases(@own_order)}</strong></span>
      <input
        type="range"
        aria-label="Your order"
        min="0"
        max={largest_order}
        step="5"
        value={edit @own_order}
      />
    </label>
    <div class="columns">
      <Outcome title="Shared in proportion to orders" orders={@orders} shares={@in_proportion}>
        "Padding pays, at the others' expense. So everyone pads."
      </Outcome>
      <Outcome title="Shared evenly, as it is here" orders={@orders} shares={@evenly}>
        "Once you're rationed, a larger order changes nothing."
      </Outcome>
    </div>
  </section>
}

// The usual way to ration. Rounding the running total makes the shares add up to the supply.
fn proportional(orders: [Cases]) -> List<Int> {
  total = orders.sum()
  List.filled_by(
    orders.size,
    i => supply * orders[..i + 1].sum() / total - supply * orders[..i].sum() / total,
  )
}

view Outcome(title: Str, orders: List<Cases>, shares: List<Int>, children: view()) {
  <div class="outcome">
    <h3>{title}</h3>
    for i, share in shares key i {
      <div class="share" class.own={i == 0}>
        <span>{names[i]}</span>
        <output aria-live={if i > 0 { "off" }}>
          "{share} of {orders[i]}"
        </output>
        <div class="need-bar" aria-hidden="true">
          <span class="from-even-share" style.width="{percent(share, largest_order)}%"></span>
          <span class="unmet" style.width="{percent(orders[i] - share, largest_order)}%"></span>
        </div>
      </div>
    }
    <p class="muted">children()</p>
  </div>
}
