// The planners' list of the distributors that the factory supplies.
import calls { Edit }
import unicode
import server/backend { Staff, Tx }
import ./access
import ./naming
import ./state { Distributor, Name, State }

pub data Listed { key id: Text, name: Name, is_retired: Bool }

export query list(_planner: Staff, db: State) -> List<Listed> {
  var listed = List<Listed>()
  for row in db.distributors.all() {
    Distributor { name, is_retired } = row.value()
    listed.push(Listed { id: row.key(), name, is_retired })
  }

  listed.sorted_by(it => unicode.name_key(it.name))
}

export mutation add(_planner: Staff, edit db: State, edit tx: Tx, name: Name) -> Text {
  id = tx.new_id()
  db.distributors.insert(id, Distributor { name: naming.free_name(db, :distributor, id, name) })
  id
}

export mutation rename(planner: Staff, edit db: State, id: Text, name: Edit<Name>) -> Name {
  var distributor = access.distributor(db, planner, id)
  distributor.name = naming.free_name(db, :distributor, id, name.over(distributor.name))
  db.distributors.put(id, distributor)
  distributor.name
}

export mutation set_retired(planner: Staff, edit db: State, id: Text, is_retired: Bool) {
  // Restoring a distributor changes no minimum, and retiring one changes only its own.
  claim every product_id: Text {
    (was, now) = (access.plan(old db, planner, product_id), access.plan(db, planner, product_id))
    every other: Text {
      if other != id or not is_retired {
        now.minimums.get(other) == was.minimums.get(other)
          and now.cuts.get(other) == was.cuts.get(other)
      }
    }
  }

  distributor = access.distributor(db, planner, id)
  db.distributors.put(id, Distributor { ..distributor, is_retired })

  // A plan's form has no row for a retired distributor, so its minimum couldn't be lowered there.
  if is_retired { db.set_week_plan(access.week_plan(db, planner).without(id)) }
}
