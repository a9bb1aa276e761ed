// The leader's list of accounts. For anyone else the query is refused, and they get the error page.
import icons { Icon }
import extra/data_table
import widgets/dialog
import widgets/menus { Menu, MenuItem }
import widgets/toasts
import ../../src/account { UserName }
import ../../src/people { Account }
import ../../src/roles { Role }
import ./layout { Field, PersonName, Shell }

view PeopleScreen() at "/people" in Shell {
  live accounts = await Server.people.list()
  live columns = [
    data_table.column("name", "Name"),
    data_table.column("email", "Email"),
    data_table.column("role", "Role"),
    data_table.column("standing", "Status"),
    data_table.actions_column("Changes"),
  ]
  live table = data_table.table(
    @accounts,
    account => account.id,
    @columns,
    default_sort: "name",
    is_paged: false,
  )
  var readdressing: Account? = none

  <title>"People"</title>
  <hgroup>
    <h1>"People"</h1>
    <p>"Only those whom you invite can see the group's papers."</p>
  </hgroup>
  <data_table.Table table={@table} label="People">
    view cell(account, field) {
      match field {
        "name" => <PersonName name={account.name}/>
        "email" => "{account.email}"
        "role" => "{role_label(account.role)}"
        "standing" => match account.standing {
          :active => <span class="status success">"Active"</span>
          :invited => <span class="status warning">"Invited"</span>
          :needs_link => <span class="status danger">"Needs a new link"</span>
          :left => <span class="status">"Has left"</span>
        }
        else => if account.may_change {
          <AccountMenu account={account} on.readdress={@readdressing = account}/>
        }
      }
    }
  </data_table.Table>
  <InvitationForm/>
  if @readdressing is some(invitee) {
    <AddressDialog invitee={invitee} on.close={@readdressing = none}/>
  }
}

table role_label(role: Role) -> Str {
  :member => "Member"
  :leader => "Group leader"
}

view AccountMenu(account: Account, on.readdress) {
  live id = account.id

  <Menu class="ghost icon" aria-label="Change {account.name}">
    view label() { <Icon name={icons.ellipsis}/> }
    if account.role is :leader {
      <MenuItem on.click={await Server.people.set_role(@id, :member)}>"Make a member"</MenuItem>
    } else {
      <MenuItem on.click={await Server.people.set_role(@id, :leader)}>"Make a leader"</MenuItem>
    }
    match account.standing {
      :active => <MenuItem on.click={await Server.people.set_has_left(@id, true)}>
        "Mark as having left"
      </MenuItem>
      :left => <MenuItem on.click={await Server.people.set_has_left(@id, false)}>
        "Let back in"
      </MenuItem>
      :invited | :needs_link => {
        if account.standing is :needs_link {
          <MenuItem
            on.click={
              await Server.people.readdress(@id, account.email)
              say_sent()
            }
          >
            "Send a new link"
          </MenuItem>
        }
        <MenuItem on.click={on.readdress()}>"Send to another address"</MenuItem>
        <MenuItem on.click={await Server.people.withdraw(@id)}>"Withdraw invitation"</MenuItem>
      }
    }
  </Menu>
}

view AddressDialog(invitee: Account, on.close) {
  <dialog.Dialog aria-label="Send to another address" on.close={on.close()}>
    <form
      on.submit={
        await Server.people.readdress(invitee.id, form)
        say_sent()
        await on.close()
      }
    >
      <h2>"Send {invitee.name}'s invitation to another address"</h2>
      <Field label="New email" name="email" type="email" required autocomplete="off"/>
      <p class="muted">{what_moves(invitee)}</p>
      <footer>
        <button type="button" on.click={on.close()}>"Cancel"</button>
        <button class="primary">"Send invitation"</button>
      </footer>
    </form>
  </dialog.Dialog>
}

fn what_moves(invitee: Account) -> Text {
  role = role_label(invitee.role).lower_ascii()
  "The link that went to {invitee.email} stops working. Whoever accepts joins as a {role}, with {invitee.name}'s papers and requests."
}

fn say_sent() { toasts.show("The invitation is on its way.", kind: :success) }

// An earlier invitation under the name that was refused, and the address that was typed with it.
data Offer { invitee: Account, email: Text }

view InvitationForm() {
  var offers: List<Offer> = []

  fn invite(name: UserName, email: Text, role: Role) {
    @offers = []
    await Server.people.invite(name, email, role) catch refusal {
      if refusal.code == "name_taken" {
        @offers = (await Server.people.invited_as(name)).map(invitee => Offer { invitee, email })
      }

      fail refusal
    }
  }

  <form
    class="card full-width"
    on.input={@offers = []}
    on.submit={
      await invite(form)
      form.reset()
      say_sent()
    }
  >
    <h2>"Invite someone"</h2>
    <div class="columns fields">
      <Field label="Their name" name="name" required autocomplete="off"/>
      <Field label="Their email" name="email" type="email" required autocomplete="off"/>
      <label>
        "Their role"
        <select name="role">
          for role in Role.all key role { <option value={role}>{role_label(role)}</option> }
        </select>
      </label>
    </div>
    for offer in @offers key offer.invitee.id {
      <div class="alert warning stack offer" role="status">
        <b>"If this is the same {offer.invitee.name}, send the earlier invitation instead."</b>
        <p>{what_moves(offer.invitee)}</p>
        <button
          type="button"
          on.click={
            await Server.people.readdress(offer.invitee.id, offer.email)
            form.reset()
            @offers = []
            say_sent()
          }
        >
          "Send {offer.invitee.name}'s invitation to {offer.email}"
        </button>
      </div>
    }
    <p class="muted">
      "They get a link to choose a password. A leader can demote or remove any other, including you."
    </p>
    <footer><button class="primary">"Invite"</button></footer>
  </form>
}
