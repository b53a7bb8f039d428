// Shows a buyer what they got of each product in a closed week, and why.
import locale
import ../../share/sheet { Line }
import ../../src/requests { Received }
import ./bars { NeedBar }
import ./words { cases }

pub view AllotmentCard(received: List<Received>) {
  if received.first()?.allotment is some(first) {
    <section class="card stack allotments" aria-label="Your allotments">
      <div class="row">
        <h2>"Your allotments for week {first.week}"</h2>
        <small class="muted end">"Closed {locale.moment_date(first.closed_at)}"</small>
      </div>
      for product in received {
        <ProductAllotment name={product.name} line={product.allotment.line}/>
      }
    </section>
  } else {
    <p class="empty">"When the planner closes this week, your allotment will appear here."</p>
  }
}

view ProductAllotment(name: Str, line: Line) {
  <div class="product-part allotment">
    <h3>{name}</h3>
    if line.entry.need() == 0 {
      <p class="muted">"You needed no cases that week."</p>
      return
    }
    <p class="headline">
      <strong>{cases(line.allotted)}</strong>
      " of the {locale.number(line.entry.need())} that you needed"
    </p>
    <NeedBar line={line} scale={line.entry.need()}/>
    <dl class="parts">
      <div>
        <dt><span class="from-minimum"></span>"From your guaranteed minimum"</dt>
        <dd>{locale.number(line.from_minimum())}</dd>
      </div>
      <div>
        <dt><span class="from-even-share"></span>"From the even share"</dt>
        <dd>{locale.number(line.from_even_share())}</dd>
      </div>
      <div>
        <dt><span class="unmet"></span>"Unmet, and carried over"</dt>
        <dd>{locale.number(line.unmet())}</dd>
      </div>
    </dl>
    <p class="muted">
      if line.unmet() > 0 {
        "The stock ran out. A larger request would have got you exactly the same {cases(line.allotted)}. "
        <a href="/rule">"See why"</a>
      } else {
        "Your need was met in full."
      }
    </p>
  </div>
}
