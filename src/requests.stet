// A buyer's side of the open week: what their distributor needs.
import calls { Edit }
import time
import server/backend { Tx, User }
import server/private_rows { Private }
import ../share/rationing { Cases }
import ../share/sheet { Entry, Request }
import ./access { Allotment, Buyer }
import ./account
import ./state { State, Submission }

pub data Receipt { name: Text, at: Moment }

pub data OwnWeek {
  number: Int,
  distributor: Text,
  is_retired: Bool,
  closes_on: time.Date?,
  notice: Text,
  entry: Entry,
  standing_minimum: Cases,  // The entry has this week's, which a cut may have lowered.
  receipt: Receipt?,
  last_week: Allotment?,
}

// Gives none to someone who doesn't buy for a distributor.
export query this_week(user: User, db: State) -> OwnWeek? {
  buyer = try access.as_buyer(db, user)
  distributor = buyer.distributor(db)
  submission = buyer.submission(db, db.open_week)
  terms = buyer.terms(db)
  OwnWeek {
    number: db.open_week,
    distributor: distributor.name,
    is_retired: distributor.is_retired,
    closes_on: terms.closes_on,
    notice: terms.notice,
    entry: own_entry(db, buyer),
    standing_minimum: terms.standing_minimum,
    receipt: submission.map(it => Receipt { name: account.name_of(db, it.buyer_id), at: it.at }),
    last_week: buyer.allotment(db, db.last_week()),
  }
}

// The page names the week, so that a request which arrives late can't land in the next one.
export mutation save(
  user: User,
  edit db: State,
  edit tx: Tx,
  distributor_id: Text,
  week: Int,
  change: Edit<Request>,
) -> Request {
  buyer = access.buyer_for(db, user, distributor_id)
  db.check_is_open(week)
  if buyer.distributor(db).is_retired {
    fail calls.forbidden(
      "The factory isn't taking requests from this distributor. Ask its planner."
    )
  }

  entry = own_entry(db, buyer)
  request = change.over(entry.stated())
  if request.kept_cases > entry.carried {
    fail calls.invalid(
      "You carried over {entry.carried.with_noun("case", "cases")}, so can't keep more than that."
    )
  }

  submission = Submission { request, buyer_id: user.id, at: tx.now }
  db.requests.put((week, distributor_id), Private(distributor_id, submission))
  request
}

fn own_entry(db: State, buyer: Buyer) -> Entry {
  Entry {
    distributor_id: buyer.distributor_id,
    carried: buyer.allotment(db, db.last_week())?.line.unmet() else 0,
    request: buyer.submission(db, db.open_week)?.request,
    minimum: buyer.terms(db).minimum,
  }
}
