import server/members
import server/scenarios
import ./hospital { hospital }
import ./main { play_after }
import ./roles { Role }
import ./state

// Adds the admin as an older release did, with no copy of their address.
fn add_old_admin() {
  with saved_state.Store = database.open(state.store_options) {
    members.add_admin_from_env("ADMIN_EMAIL", "ADMIN_PASSWORD", database, Role.admin.rank())
  }
}

test "an account that an older release added has its address on its lines" with scenarios {
  play_after(add_old_admin, () => {
    site = hospital()
    lines = site.gloves.shown_to(site.oak.nurse).history
    expect lines.map(it => copy it.author_address) == ["admin@example.com"]
  })
}
