// The vans, and who sells from each.
import calls { Edit }
import time { Date }
import server/backend { Now, Staff, Tx, User }
import ../share/india
import ./access { Permit }
import ./account
import ./days
import ./history { DaySummary }
import ./names
import ./state { Name, Note, State, Van }

pub data VanDetails { name: Name, route: Note, salesperson_id: Text?, is_retired: Bool = false }

pub data ListedVan {
  key id: Text,
  details: VanDetails,
  salesperson: Text?,
  latest_day: DaySummary?,
  bill_count: Int,  // on its latest day, leaving out those that were cancelled
  next_date: Date?,
}

fn details_of(van: Van) -> VanDetails {
  Van { name, route, salesperson_id, is_retired } = van
  VanDetails { name, route, salesperson_id, is_retired }
}

pub data Fleet { today: Date, vans: List<ListedVan> }

// A salesperson gets only their own van. Those that are off the road come last.
export query fleet(user: User, db: State, now: Now) -> Fleet {
  today = india.date(now)
  vans =
    access.visible_van_ids(db, user).map(id => listed(db, access.permit(db, user, :see, id), today))
  Fleet { today, vans: vans.sorted_by(van => van.details.is_retired) }
}

fn listed(db: State, permit: Permit, today: Date) -> ListedVan {
  latest = db.latest_date(permit.van_id)
  ListedVan {
    id: permit.van_id,
    details: details_of(permit.van),
    salesperson: permit.van.salesperson_id.map(id => account.name_of(db, id)),
    latest_day: latest.map(date => history.summary(db, permit, date)),
    bill_count: latest.map(date => bill_count(db, permit, date)) else 0,
    next_date: days.next_date(db, permit, today),
  }
}

fn bill_count(db: State, permit: Permit, date: Date) -> Int {
  permit.bills(db, date).count(((_, bill)) => bill.cancelled is none)
}

export mutation add(_: Staff, edit db: State, edit tx: Tx, details: VanDetails) -> Text {
  id = tx.new_id()
  save(edit db, tx, id, details)
  id
}

export mutation update(
  _: Staff,
  edit db: State,
  edit tx: Tx,
  id: Text,
  change: Edit<VanDetails>,
) -> VanDetails {
  saved = db.vans.get(id) else fail calls.not_found("There's no such van.")
  details = change.over(details_of(saved))
  save(edit db, tx, id, details)
  details
}

fn save(edit db: State, tx: Tx, id: Str, details: VanDetails) {
  VanDetails { name, route, salesperson_id, is_retired } = details
  name_key = names.key(name)
  for row in db.vans.all() {
    if row.key() != id and names.key(row.value().name) == name_key {
      fail calls.invalid("Another van has that name.", field: "name")
    }
  }

  if salesperson_id is some(person_id) { check_is_free(db, tx, person_id, id) }
  db.vans.put(id, Van { name, route, salesperson_id, is_retired })
}

fn check_is_free(db: State, tx: Tx, person_id: Str, van_id: Str) {
  if tx.members.get(person_id)?.disabled != false {
    fail calls.invalid("That person can no longer sign in.", field: "salesperson_id")
  }

  if db.vans.find(it => it.salesperson, person_id) is some((other_id, other))
      and other_id != van_id {
    reason = "{account.name_of(db, person_id)} is on {other.name}. Take them off that van first."
    fail calls.invalid(reason, field: "salesperson_id")
  }
}

// Takes someone who is leaving off their van.
pub fn release(edit db: State, person_id: Str) {
  (id, van) = db.vans.find(it => it.salesperson, person_id) else return
  db.vans.put(id, Van { ..van, salesperson_id: none })
}
