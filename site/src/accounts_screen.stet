// The admin's list of accounts, with their roles.
import icons { Icon }
import extra/data_table { DataTable }
import widgets/menus
import ../../src/accounts { Account }
import ../../src/roles { Role }
import ./layout { Shell }

view AccountsScreen() at "/accounts" in Shell {
  live accounts = await Server.accounts.list()
  live columns = [
    data_table.column("name", "Name"),
    data_table.column("email", "Email or sign-in name"),
    data_table.column("role", "Role", filter: true),
    data_table.actions_column("Change"),
  ]
  live table = data_table.table(@accounts, account => account.id, @columns, default_sort: "name")

  <title>"Accounts"</title>
  <header>
    <hgroup>
      <h1>"Accounts"</h1>
      <p>"Volunteers keep the roll. Admins also give out roles, and can disable each other."</p>
    </hgroup>
  </header>
  <DataTable table={@table} label="Accounts">
    view cell(account, field) {
      match field {
        "actions" => if not account.is_own { <AccountMenu account={account}/> }
        "role" if account.is_disabled => <span class="badge danger">"Disabled"</span>
        else => "{@table.cell_text(account, field)}"
      }
    }
  </DataTable>
}

view AccountMenu(account: Account) {
  <menus.Menu class="ghost icon small" aria-label="Change {account.email}">
    view label() { <Icon name={icons.ellipsis}/> }
    for role in Role.all.filter(it => it != account.role) key role {
      <menus.MenuItem on.click={await Server.accounts.set_role(account.id, role)}>
        "Make {role.name}"
      </menus.MenuItem>
    }
    <menus.MenuItem
      on.click={await Server.accounts.set_disabled(account.id, not account.is_disabled)}
    >
      if account.is_disabled { "Enable" } else { "Disable" }
    </menus.MenuItem>
  </menus.Menu>
}
