import server/scenarios { Checkpoint, checkpoint, last_as_reply, wait }
import ./hospital { hospital }
import ./main { play }
import ./notices { Issue, Notice }
import ./people { invited }
import ./stores

with scenarios

// How many mails each of these people has been sent.
fn mail_counts(since: Checkpoint, names: [Str]) -> List<Int> {
  wait(1m)
  names.map(name => since.outgoing_calls("MAIL {name}@example.com").size)
}

test "everyone on a ward that was issued units is mailed, unless they've left" {
  play(() => {
    site = hospital()
    _ = invited("ona", ward_id: site.oak.id)
    (_, leaver_id) = invited("oli", ward_id: site.oak.id)
    site.keeper.send(Server.people.set_disabled(leaver_id, true))
    wait(1m)

    since = checkpoint()
    issues = [Issue { ward_id: site.oak.id, units: 5 }, Issue { ward_id: site.ash.id, units: 0 }]
    id = site.keeper.send(Server.notices.open(Notice { product: "Masks", batch: "M-1" }, issues))
    expect mail_counts(since, ["olga", "ona", "oli", "adam", "erin"]) == [1, 1, 0, 0, 0]
    body = copy last_as_reply(since.outgoing_calls("MAIL olga@example.com")).body
    expect body.contains("Masks, batch M-1") and body.contains("https://app.example/recalls/{id}")

    site.keeper.send(Server.stores.add_ward(id, site.elm.id, 2))
    expect mail_counts(since, ["olga", "erin"]) == [1, 1]
  })
}

test "a transfer is mailed to its receiver alone" {
  play(() => {
    site = hospital()
    wait(1m)
    since = checkpoint()
    _ = site.pass(site.oak, site.elm, 5)
    expect mail_counts(since, ["olga", "adam", "erin"]) == [0, 0, 1]
  })
}
