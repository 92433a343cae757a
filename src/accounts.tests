import test_tabs
import server/scenarios
import ./main { play }
import ./parish { account_id, admin, joined }
import ./roll

with scenarios

test "an admin makes someone a volunteer, demotes them, and disables them" with test_tabs {
  play(() => {
    ann = joined("Ann Lee").client
    office = admin().open_tab("/accounts")
    office.click("Change ann@example.com")
    office.click("Make volunteer")
    expect ann.send(Server.roll.list()).size == 1

    office.click("Change ann@example.com")
    office.click("Make member")
    expect ann.send(Server.roll.list()) fails e and e.kind is :forbidden

    office.click("Change ann@example.com")
    office.click("Disable")
    expect ann.send(Server.roll.list()) fails e and e.kind is :signed_out
    expect office.is_visible("Disabled")
  })
}

test "a volunteer can't give a role or disable anyone" {
  play(() => {
    (ann, _) = (joined("Ann Lee", role: :volunteer).client, joined("Bo Kim"))
    bo = account_id(admin(), "bo")
    expect ann.send(Server.accounts.set_role(bo, :volunteer)) fails e and e.kind is :forbidden
    expect ann.send(Server.accounts.set_disabled(bo, true)) fails e and e.kind is :forbidden
  })
}

test "an admin can disable another, even the first, but not themselves" {
  play(() => {
    (ann, first) = (joined("Ann Lee", role: :admin).client, admin())
    own_id = account_id(admin(), "ann")
    ann.send(Server.accounts.set_disabled(account_id(admin(), "admin"), true))
    expect first.send(Server.accounts.list()) fails e and e.kind is :signed_out
    expect ann.send(Server.accounts.set_disabled(own_id, true)) fails e and e.kind is :forbidden
  })
}
