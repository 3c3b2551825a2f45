// What the server saves, and the rules that it follows. Rows are held in memory, and each change is
// synced to a log on disk before the reply is sent.
import server/members
import server/saved_state
import server/store
import ../share/packs { Packing }
import ./roles { Role }

// A form shows the message that follows each `where`.
pub type UserName = Text
  where not it.is_blank() and it.char_count() <= 100, "Enter a name of up to 100 characters."

pub type Name = Text
  where not it.is_blank() and it.char_count() <= 60, "Enter a name of up to 60 characters."

pub type Note = Text where it.char_count() <= 100, "Keep this to 100 characters."

// A retired product can't be loaded, but what's left of it on the vans can still be sold.
pub data Product { name: Name, packing: Packing, is_retired: Bool = false }

pub data Van { name: Name, route: Note, salesperson_id: Text?, is_retired: Bool = false }

pub data VanIndexes { salesperson: store.Index<Text> }

pub VanIndexes is store.Indexes<Text, Van> {
  fn add_keys(edit self, _id: Text, van: Van) {
    if van.salesperson_id is some(id) { @salesperson.add_unique(id) }
  }
}

pub type State {
  // By user id. Show these to others, and not email addresses.
  pub names: store.Table<Text, UserName> = store.Table(),
  pub products: store.Table<Text, Product> = store.Table(),                      // by id
  pub vans: store.Table<Text, Van, store.InMemory, VanIndexes> = store.Table(),  // by id
}

pub State is store.Tables

pub const database = saved_state.Database<State>.new()

// Users sign in with an email address that they've shown is theirs. Their session is in a cookie.
pub const store_options: saved_state.Options = saved_state.Options {
  members: members.Options {
    token_transport: :cookie,
    names: :confirmed_emails,
    // So that an owner who leaves can be removed by another.
    top_role: Role.owner.rank(),
  },
}

pub State is saved_state.Stored {
  keeps_members = true
  keeps_jobs = true
  staff_role = Role.storekeeper.rank()  // The lowest rank for an export that takes `Staff`.

  // This runs after every change, whichever mutation, job or sign-up made it. If a rule is broken,
  // nothing is saved.
  fn rules(before: State, after: State, edit tx: saved_state.Tx) {
    State { names, products, vans } = after
    is_storekeeper = tx.role >= Role.storekeeper.rank()

    only_own_name = names.all_changes(before.names, (member_id, _, _) => member_id == tx.user_id)
    tx.guard_rule("only a storekeeper can set someone else's name", only_own_name or is_storekeeper)

    kept_lists = tx.keeps_rule(
      "only a storekeeper changes the lists of products and vans",
      products.all_changes(before.products, (_, _, _) => is_storekeeper)
        and vans.all_changes(before.vans, (_, _, _) => is_storekeeper),
    )
    proved require kept_lists
  }
}
