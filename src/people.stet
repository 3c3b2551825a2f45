// What storekeepers and owners do to other people's accounts. Each can change those of a lower
// rank, and owners can also demote or disable each other. Nobody can change their own, so an owner
// is always left.
//
// Nothing here sets a password or an address, since whoever can do that can sign in as anyone, and
// read what's private to them. People choose their own passwords, by a link that's mailed to them.
import calls
import server/backend { After, Staff, Tx }
import server/members
import server/password_reset
import ./account
import ./account_mail
import ./names
import ./roles
import ./roles { Role }
import ./state { database, State, UserName }
import ./vans

// If the role went to whoever joined first, a stranger could take over a new server. If no owner
// can sign in, a new ADMIN_EMAIL adds another, who can then disable the old ones.
pub fn add_first_owner() {
  members.add_admin_from_env_with(
    "ADMIN_EMAIL",
    "ADMIN_PASSWORD",
    database,
    Role.owner.rank(),
    (draft, admin) => { draft.state.names.insert(admin.id, "Owner") },
  )
}

pub data Person {
  key id: Text,
  name: Text,
  email: Text,
  role: Role,
  is_invited: Bool,
  is_disabled: Bool,
  may_change: Bool,
}

export query list(staff: Staff) -> List<Person> {
  database.members().list().items.map(member => Person {
    id: member.id,
    name: account.name_of(database.state(), member.id),
    email: member.name,
    role: roles.with_rank(member.role),
    is_invited: member.invited,
    is_disabled: member.disabled,
    may_change: member.role < staff.role
      or (member.role == staff.role and staff.role >= Role.owner.rank() and member.id != staff.id),
  })
}

// Adds a member, and mails them a link. Until they've used it, inviting them again sends a new one.
// Checking the mail settings needs a port, which a transaction can't use. So this returns `After`,
// and Invitation's `save` is the transaction.
export mutation invite(_: Staff, name: UserName, email: Text, role: Role) -> After<Invitation, ()> {
  account_mail.check_can_send()
  After(Invitation { name, email, role })
}

data Invitation { name: UserName, email: Text, role: Role }

Invitation is backend.Change {
  fn save(self, staff: Staff, edit db: State, edit tx: Tx) {
    // An invitation never makes two people look like one.
    claim if succeeds {
      every one: Text {
        every other: Text {
          if share_a_name(db, one, other) { share_a_name(old db, one, other) }
        }
      }
    }

    if @role is not :salesperson { roles.check_at_least(staff.role, :owner) }
    member = password_reset.invite(edit tx, @email, members.as_staff(staff), database)
    members.set_role(edit tx, member.id, @role.rank(), members.as_staff(staff), database)
    give_name(edit db, member.id, @name)
  }
}

// Refuses a name that would make them look like someone else. People who already share a name may
// keep it, so that their invitations can still be sent again.
fn give_name(edit db: State, user_id: Str, name: UserName) {
  name_key = names.key(name)
  is_kept = db.names.get(user_id) is some(saved) and names.key(saved) == name_key
  if not is_kept and db.names.all().values().any(other => names.key(other) == name_key) {
    fail calls.invalid(
      "Someone else has that name. Add an initial or a place to tell them apart.",
      field: "name",
    )
  }

  db.names.put(user_id, name)
}

spec fn share_a_name(db: State, one: Str, other: Str) -> Bool {
  (some(first), some(second)) = (db.names.row(one), db.names.row(other)) else return false
  one != other and names.key(first) == names.key(second)
}

// Removes someone who hasn't accepted, which ends their link and frees their address.
export mutation withdraw(staff: Staff, edit db: State, edit tx: Tx, id: Text) {
  members.withdraw_invitation(edit tx, id, members.as_staff(staff), database)
  db.names.remove(id)
  vans.release(edit db, id)
}

export mutation set_role(staff: Staff, edit _db: State, edit tx: Tx, id: Text, role: Role) {
  roles.check_at_least(staff.role, :owner)
  members.set_role(edit tx, id, role.rank(), members.as_staff(staff), database)
}

// For someone who has left. They're signed out and can't sign in, and their rows stay.
export mutation set_disabled(
  staff: Staff,
  edit db: State,
  edit tx: Tx,
  id: Text,
  is_disabled: Bool,
) {
  if is_disabled {
    members.disable(edit tx, id, members.as_staff(staff), database)
    vans.release(edit db, id)
  } else {
    members.enable(edit tx, id, members.as_staff(staff), database)
  }
}
