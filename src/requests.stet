// A buyer's side of the open week: what their distributor needs.
import calls { Edit }
import time
import server/backend { Tx, User }
import server/members { Members }
import server/private_rows { Private }
import ../share/rationing { Cases }
import ../share/sheet { Entry, Request }
import ./access { Allotment, Buyer }
import ./account
import ./state { State, Submission, database, first_product_id }

// Anyone can choose any name, so only the address tells a firm who saved its request.
pub data Receipt { name: Text, email: Text, at: Moment }

pub data OwnWeek {
  number: Int,
  distributor: Text,
  is_retired: Bool,
  closes_on: time.Date?,
  notice: Text,
  entry: Entry,
  standing_minimum: Cases,  // The entry has this week's, which a cut may have lowered.
  receipt: Receipt?,
  last_week: Allotment?,
}

// A query that takes `db` can't read the accounts, so this one gets both for itself.
export query this_week(user: User) -> OwnWeek? {
  own_week(user, database.state(), database.members())
}

// Gives none to someone who doesn't buy for a distributor.
pub fn own_week(user: User, db: State, accounts: Members) -> OwnWeek? {
  buyer = try access.as_buyer(db, user)
  distributor = buyer.distributor(db)
  submission = buyer.submission(db, db.open_week, first_product_id)
  terms = buyer.terms(db, first_product_id)
  OwnWeek {
    number: db.open_week,
    distributor: distributor.name,
    is_retired: distributor.is_retired,
    closes_on: buyer.announcement(db).closes_on,
    notice: buyer.announcement(db).notice,
    entry: own_entry(db, buyer),
    standing_minimum: terms.standing_minimum,
    receipt: submission.map(it => receipt(db, accounts, it)),
    last_week: buyer.allotment(db, db.last_week(), first_product_id),
  }
}

// The page names the week, so that a request which arrives late can't land in the next one.
export mutation save(
  user: User,
  edit db: State,
  edit tx: Tx,
  distributor_id: Text,
  week: Int,
  change: Edit<Request>,
) -> Request {
  buyer = access.buyer_for(db, user, distributor_id)
  db.check_is_open(week)
  if buyer.distributor(db).is_retired {
    fail calls.forbidden(
      "The factory isn't taking requests from this distributor. Ask its planner."
    )
  }

  entry = own_entry(db, buyer)
  request = change.over(entry.stated())
  if request.kept_cases > entry.carried {
    fail calls.invalid(
      "You carried over {entry.carried.with_noun("case", "cases")}, so can't keep more than that."
    )
  }

  submission = Submission { request, buyer_id: user.id, at: tx.now }
  db.requests.put((week, distributor_id, first_product_id), Private(distributor_id, submission))
  request
}

fn receipt(db: State, accounts: Members, submission: Submission) -> Receipt {
  member =
    accounts.get(submission.buyer_id) else panic("an account that has been used is never removed")
  Receipt { name: account.name_of(db, member.id), email: member.name, at: submission.at }
}

fn own_entry(db: State, buyer: Buyer) -> Entry {
  Entry {
    distributor_id: buyer.distributor_id,
    carried: buyer.allotment(db, db.last_week(), first_product_id)?.line.unmet() else 0,
    request: buyer.submission(db, db.open_week, first_product_id)?.request,
    minimum: buyer.terms(db, first_product_id).minimum,
  }
}
