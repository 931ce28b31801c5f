// Inviting someone, and changing their ward, their role or their account.
import editing { Draft }
import icons { Icon }
import widgets/dialog
import widgets/toasts
import ../../src/people { Person }
import ../../src/roles { Role }
import ../../src/wards { Ward }
import ./form_parts { Field, FormDialog }
import ./ward_lists { WardOptions }

pub table role_title(role: Role) -> Str {
  :ward_staff  => "Ward staff"
  :storekeeper => "Storekeeper"
  :admin       => "Admin"
}

pub view InviteButton(all_wards: [Ward], is_admin: Bool) {
  var role = Role.ward_staff

  <FormDialog
    label="Invitation"
    title="Invite someone"
    accept="Invite"
    on.submit={
      await Server.people.invite(form)
      toasts.show("The invitation is on its way.", kind: :success)
      form.reset()
    }
  >
    view opener(popup) {
      <button
        class="primary"
        on.click={
          @role = :ward_staff
          popup.show()
        }
      >
        <Icon name={icons.user_plus}/>
        "Invite someone"
      </button>
    }
    <Field label="Their name" name="name" required autocomplete="off"/>
    <Field label="Their email" name="email" type="email" required autocomplete="off"/>
    <label>
      "Their role"
      <select name="role" value={edit @role}>
        for choice in Role.all.filter(it => is_admin or it is :ward_staff) key choice {
          <option value={choice}>{role_title(choice)}</option>
        }
      </select>
    </label>
    if @role is :ward_staff {
      <label>
        "Their ward"
        <select name="ward_id"><WardOptions choices={all_wards} blank="None yet"/></select>
      </label>
    } else if @role is :admin {
      <p class="muted">"An admin can demote or disable any other admin, including you."</p>
    }
  </FormDialog>
}

pub view PersonDialog(person: Person, all_wards: [Ward], is_admin: Bool, on.close) {
  <dialog.Dialog aria-label="Manage an account" on.close={on.close()}>
    <div class="stack">
      <hgroup>
        <h2>{person.name}</h2>
        <p>"{person.email} · {role_title(person.role)}"</p>
      </hgroup>
      if person.role is :ward_staff and not person.is_disabled {
        <PlacementForm person={person} all_wards={all_wards} on.save={on.close()}/>
      }
      <AccountButtons person={person} is_admin={is_admin}/>
      <div class="row"><button class="end" on.click={on.close()}>"Done"</button></div>
    </div>
  </dialog.Dialog>
}

view PlacementForm(person: Person, all_wards: [Ward], on.save) {
  var draft = Draft.of(person.ward_id)

  <form
    class="inline-form"
    edits={edit @draft}
    key={person.id}
    on.submit={
      await Server.people.place(person.id, form)
      on.save()
    }
  >
    <label>
      "Their ward"
      <select value={edit @draft}><WardOptions choices={all_wards} blank="None"/></select>
    </label>
    <button class="primary">"Save ward"</button>
  </form>
}

view AccountButtons(person: Person, is_admin: Bool) {
  <div class="row">
    for role in Role.all.filter(it => is_admin and it != person.role) key role {
      <button class="small" on.click={await Server.people.set_role(person.id, role)}>
        "Make {role_title(role).lower_ascii()}"
      </button>
    }
    <button
      class="small"
      on.click={await Server.people.set_disabled(person.id, not person.is_disabled)}
    >
      if person.is_disabled { "Enable account" } else { "Disable account" }
    </button>
    if person.is_invited {
      <button class="small" on.click={await Server.people.withdraw(person.id)}>
        "Withdraw invitation"
      </button>
    }
  </div>
}
