// What storekeepers and admins do to other people's accounts. Each can change those of a lower
// rank, and admins can also demote or disable each other. Nobody can change their own, so an admin
// is always left.
//
// Nothing here sets a password or an address, since whoever can do that can sign in as anyone, and
// read what's private to them. People choose their own passwords, by a link that's mailed to them.
import calls { Edit }
import server/backend { After, Staff, Tx }
import server/members
import server/password_reset
import ./account
import ./account { UserName }
import ./account_mail
import ./addresses
import ./roles
import ./roles { Role }
import ./state { database, State }
import ./ward_mail
import ./wards
import ./work

// If the role went to whoever joined first, a stranger could take over a new server. If no admin
// can sign in, a new ADMIN_EMAIL adds another, who can then disable the old ones.
pub fn add_first_admin() {
  members.add_admin_from_env_with(
    "ADMIN_EMAIL",
    "ADMIN_PASSWORD",
    database,
    Role.admin.rank(),
    (draft, admin) => {
      draft.state.names.insert(admin.id, "Admin")
      addresses.copy_from_account(edit draft.state, draft.tx, admin.id)
    },
  )
}

pub data Person {
  key id: Text,
  name: Text,
  email: Text,
  role: Role,
  ward_id: Text?,
  is_invited: Bool,
  is_disabled: Bool,
  may_change: Bool,
}

export query list(staff: Staff) -> List<Person> {
  database.members().list().items.map(member => Person {
    id: member.id,
    name: account.name_of(database.state(), member.id),
    email: member.name,
    role: roles.with_rank(member.role),
    ward_id: database.state().postings.get(member.id),
    is_invited: member.invited,
    is_disabled: member.disabled,
    may_change: member.role < staff.role
      or (member.role == staff.role and staff.role >= Role.admin.rank() and member.id != staff.id),
  })
}

// Adds a member, and mails them a link. Until they've used it, inviting them again sends a new one.
// Checking the mail settings needs a port, which a transaction can't use. So this returns `After`,
// and Invitation's `save` is the transaction.
export mutation invite(
  _: Staff,
  name: UserName,
  email: Text,
  role: Role,
  ward_id: Text? = none,
) -> After<Invitation, ()> {
  account_mail.check_can_send()
  After(Invitation { name, email, role, ward_id })
}

data Invitation { name: UserName, email: Text, role: Role, ward_id: Text? }

Invitation is backend.Change {
  fn save(self, staff: Staff, edit db: State, edit tx: Tx) {
    claim if succeeds {
      every members.set_role(_, user_id, rank, _, _) returned _ {
        not (roles.runs_storeroom(rank) and db.postings.has(user_id))
      }
    }

    if @role is not :ward_staff { roles.check_at_least(staff.role, :admin) }
    if @ward_id is not none { check_is_ward_staff(@role.rank()) }
    member = password_reset.invite(edit tx, @email, members.as_staff(staff), database)
    members.set_role(edit tx, member.id, @role.rank(), members.as_staff(staff), database)
    db.names.put(member.id, @name)
    addresses.copy_from_account(edit db, tx, member.id)
    set_ward(edit db, tx, member.id, @ward_id)
  }
}

// Removes someone who hasn't accepted, which ends their link and frees their address.
export mutation withdraw(staff: Staff, edit db: State, edit tx: Tx, id: Text) {
  claim if succeeds {
    every members.withdraw_invitation(_, leaver, _, _) returned _ { not db.postings.has(leaver) }
  }

  members.withdraw_invitation(edit tx, id, members.as_staff(staff), database)
  db.names.remove(id)
  db.addresses.remove(id)
  db.postings.remove(id)
}

export mutation set_role(staff: Staff, edit db: State, edit tx: Tx, id: Text, role: Role) {
  claim if succeeds {
    every members.set_role(_, user_id, rank, _, _) returned _ {
      not (roles.runs_storeroom(rank) and db.postings.has(user_id))
    }
  }

  roles.check_at_least(staff.role, :admin)
  members.set_role(edit tx, id, role.rank(), members.as_staff(staff), database)
  if roles.runs_storeroom(role.rank()) { db.postings.remove(id) }
}

// Puts someone on a ward, or on none. If they've joined, they're mailed what that ward has to do.
export mutation place(
  staff: Staff,
  edit db: State,
  edit tx: Tx,
  id: Text,
  change: Edit<Text?>,
) -> Text? {
  member = enabled_member(tx, id)
  old_ward_id = db.postings.get(id)
  ward_id = change.over(old_ward_id)
  set_ward(edit db, tx, id, ward_id)
  if ward_id is some(new_ward_id) and ward_id != old_ward_id and not member.invited {
    recall_ids = work.recalls_with_work(db, staff, new_ward_id)
    if not recall_ids.is_empty() { ward_mail.brief(edit tx, id, new_ward_id, recall_ids) }
  }

  ward_id
}

fn enabled_member(tx: Tx, id: Str) -> members.Member {
  member = tx.members.get(id) else fail calls.not_found("That account has been removed.")
  if member.disabled { fail calls.invalid("Enable their account first.") }
  member
}

fn set_ward(edit db: State, tx: Tx, user_id: Str, ward_id: Text?) {
  id = ward_id else return db.postings.remove(user_id)
  check_is_ward_staff(enabled_member(tx, user_id).role)
  db.postings.put(user_id, wards.find(db, id).id)
}

// Otherwise one person could both set units aside and confirm that they came back.
fn check_is_ward_staff(rank: Int) {
  if roles.runs_storeroom(rank) { fail calls.invalid("Only ward staff can be put on a ward.") }
}

// For someone who has left. They're signed out and taken off their ward, and what they recorded
// stays.
export mutation set_disabled(
  staff: Staff,
  edit db: State,
  edit tx: Tx,
  id: Text,
  is_disabled: Bool,
) {
  claim if succeeds {
    every members.disable(_, leaver, _, _) returned _ { not db.postings.has(leaver) }
  }

  if is_disabled {
    members.disable(edit tx, id, members.as_staff(staff), database)
    db.postings.remove(id)
  } else {
    members.enable(edit tx, id, members.as_staff(staff), database)
  }
}
