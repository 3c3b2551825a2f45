// Who may do what with a van. Queries and mutations get their rows from these functions, and don't
// test the user themselves.
import calls
import server/backend { User }
import ./roles { Role }
import ./state { State, Van }

// To keep stock is to start a van's day, load it, unload it and close the day.
pub type Action = see | sell | cancel_sale | keep_stock

// The first row that matches wins.
table rules(action: Action, is_storekeeper: Bool, is_own_van: Bool) -> Bool {
  :sell                | _    | true  => true
  :sell                | _    | false => false
  _                    | true | _     => true
  :see or :cancel_sale | _    | true  => true
  _                    | _    | _     => false
}

fn is_storekeeper(user: User) -> Bool { user.role >= Role.storekeeper.rank() }

// The page is sent these answers too, so it offers only what the server would allow.
pub fn may(user: User, action: Action, van: Van) -> Bool {
  claim if result and user.role == Role.salesperson.rank() { van.salesperson_id == user.id }

  rules(action, is_storekeeper(user), van.salesperson_id == user.id)
}

pub fn visible_van_ids(db: State, user: User) -> List<Text> {
  if is_storekeeper(user) { return db.vans.all().keys() }
  db.vans.all_with_key(it => it.salesperson, user.id).keys()
}

// Shows that the user has been let at this van. Only this module can make one.
pub check Permit { pub readonly van_id: Text, pub readonly van: Van }

pub fn permit(db: State, user: User, action: Action, van_id: Str) -> Permit {
  // A salesperson can't tell another van from one that doesn't exist.
  missing = if is_storekeeper(user) { "There's no such van." } else { "That isn't your van." }
  van = db.vans.get(van_id) else fail calls.not_found(missing)
  if not may(user, :see, van) { fail calls.not_found(missing) }
  if not may(user, action, van) {
    who = if action is :sell { "the van's own salesperson" } else { "a storekeeper" }
    fail calls.forbidden("Only {who} can do that.")
  }

  Permit { van_id, van }
}
