// The leader's list of accounts. For anyone else the query is refused, and they get the error page.
import icons { Icon }
import extra/data_table
import widgets/menus { Menu, MenuItem }
import widgets/toasts
import ../../src/people { Account }
import ../../src/roles { Role }
import ./layout { Field, PersonName, Shell }

view PeopleScreen() at "/people" in Shell {
  live accounts = await Server.people.list()
  live columns = [
    data_table.column("name", "Name"),
    data_table.column("email", "Email"),
    data_table.column("role", "Role"),
    data_table.column("standing", "Status"),
    data_table.actions_column("Changes"),
  ]
  live table = data_table.table(
    @accounts,
    account => account.id,
    @columns,
    default_sort: "name",
    is_paged: false,
  )

  <title>"People"</title>
  <hgroup>
    <h1>"People"</h1>
    <p>"Only those whom you invite can see the group's papers."</p>
  </hgroup>
  <data_table.Table table={@table} label="People">
    view cell(account, field) {
      match field {
        "name" => <PersonName name={account.name}/>
        "email" => "{account.email}"
        "role" => "{role_label(account.role)}"
        "standing" => match account.standing {
          :active => <span class="status success">"Active"</span>
          :invited => <span class="status warning">"Invited"</span>
          :left => <span class="status">"Has left"</span>
        }
        else => if account.may_change { <AccountMenu account={account}/> }
      }
    }
  </data_table.Table>
  <InvitationForm/>
}

table role_label(role: Role) -> Str {
  :member => "Member"
  :leader => "Group leader"
}

view AccountMenu(account: Account) {
  live id = account.id

  <Menu class="ghost icon" aria-label="Change {account.name}">
    view label() { <Icon name={icons.ellipsis}/> }
    if account.role is :leader {
      <MenuItem on.click={await Server.people.set_role(@id, :member)}>"Make a member"</MenuItem>
    } else {
      <MenuItem on.click={await Server.people.set_role(@id, :leader)}>"Make a leader"</MenuItem>
    }
    match account.standing {
      :active => <MenuItem on.click={await Server.people.set_has_left(@id, true)}>
        "Mark as having left"
      </MenuItem>
      :left => <MenuItem on.click={await Server.people.set_has_left(@id, false)}>
        "Let back in"
      </MenuItem>
      :invited => <MenuItem on.click={await Server.people.withdraw(@id)}>
        "Withdraw invitation"
      </MenuItem>
    }
  </Menu>
}

view InvitationForm() {
  <form
    class="card full-width"
    on.submit={
      await Server.people.invite(form)
      form.reset()
      toasts.show("The invitation is on its way.", kind: :success)
    }
  >
    <h2>"Invite someone"</h2>
    <div class="columns fields">
      <Field label="Their name" name="name" required autocomplete="off"/>
      <Field label="Their email" name="email" type="email" required autocomplete="off"/>
      <label>
        "Their role"
        <select name="role">
          for role in Role.all key role { <option value={role}>{role_label(role)}</option> }
        </select>
      </label>
    </div>
    <p class="muted">
      "They get a link to choose a password. A leader can demote or remove any other, including you."
    </p>
    <footer><button class="primary">"Invite"</button></footer>
  </form>
}
