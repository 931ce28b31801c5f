import calls { Edit }
import server/scenarios { Checkpoint, checkpoint, last_as_reply, set_peer, wait }
import ./hospital { hospital, staffed_ward }
import ./main { play }
import ./notices { Issue, Notice }
import ./people { invited }
import ./stores
import ./transfers

with scenarios

// How many mails each of these people has been sent.
fn mail_counts(since: Checkpoint, names: [Str]) -> List<Int> {
  wait(1m)
  names.map(name => since.outgoing_calls("MAIL {name}@example.com").size)
}

test "everyone on a ward that was issued units is mailed, unless they've left" {
  play(() => {
    site = hospital()
    _ = invited("ona", ward_id: site.oak.id)
    (_, leaver_id) = invited("oli", ward_id: site.oak.id)
    site.keeper.send(Server.people.set_disabled(leaver_id, true))
    wait(1m)

    since = checkpoint()
    issues = [Issue { ward_id: site.oak.id, units: 5 }, Issue { ward_id: site.ash.id, units: 0 }]
    id = site.keeper.send(Server.notices.open(Notice { product: "Masks", batch: "M-1" }, issues))
    expect mail_counts(since, ["olga", "ona", "oli", "adam", "erin"]) == [1, 1, 0, 0, 0]
    body = copy last_as_reply(since.outgoing_calls("MAIL olga@example.com")).body
    expect body.contains("Masks, batch M-1") and body.contains("https://app.example/recalls/{id}")

    site.keeper.send(Server.stores.add_ward(id, site.elm.id, 2))
    expect mail_counts(since, ["olga", "erin"]) == [1, 1]
  })
}

test "a transfer is mailed to its receiver alone" {
  play(() => {
    site = hospital()
    wait(1m)
    since = checkpoint()
    _ = site.pass(site.oak, site.elm, 5)
    expect mail_counts(since, ["olga", "adam", "erin"]) == [0, 0, 1]
  })
}

test "a corrected batch is mailed to each ward that has counts of it, and other edits aren't" {
  play(() => {
    site = hospital()
    _ = staffed_ward(site.keeper, "Fir", "fay")
    site.elm.nurse.send(Server.transfers.answer(site.pass(site.oak, site.elm, 5), 5))
    wait(1m)
    (since, names) = (checkpoint(), ["olga", "adam", "erin", "fay"])
    first = Notice { product: "Gloves", batch: "G-1" }
    advised = Notice { ..first, advice: "They tear." }
    _ = site.keeper.send(Server.notices.amend(site.gloves, Edit.of(first, advised)))
    expect mail_counts(since, names) == [0, 0, 0, 0]

    corrected = Notice { ..advised, product: "Mittens" }
    _ = site.keeper.send(Server.notices.amend(site.gloves, Edit.of(advised, corrected)))
    expect mail_counts(since, names) == [1, 1, 1, 0]
  })
}

test "a mail names the batch, and has no counts" {
  play(() => {
    site = hospital()
    _ = site.pass(site.oak, site.elm, 5)
    wait(1m)
    since = checkpoint()
    site.keeper.send(Server.stores.correct_issue(site.seen(site.ash), 14, "Two more"))
    _ = site.pass(site.oak, site.elm, 7)
    expect mail_counts(since, ["adam", "erin"]) == [1, 1]

    for name in ["adam", "erin"] {
      mail = last_as_reply(since.outgoing_calls("MAIL {name}@example.com"))
      link: Text = "https://app.example/recalls/{site.gloves}"
      expect mail.body.contains("Gloves, batch G-1") and mail.body.contains(link)
      rest = mail.body.replace("G-1", "").replace(link, "") + mail.header("subject")
      expect not rest.bytes.any(byte => byte.is_digit())
    }
  })
}

test "a mail that's held up isn't sent to someone who has since left the ward" {
  play(() => {
    site = hospital()
    (_, mover_id) = invited("eve", ward_id: site.elm.id)
    wait(1m)
    set_peer("smtp", :down)
    _ = site.pass(site.oak, site.elm, 5)
    wait(5s)
    _ = site.keeper.send(
      Server.people.place(mover_id, Edit.of(some(copy site.elm.id), some(copy site.ash.id)))
    )

    since = checkpoint()
    set_peer("smtp", :ok)
    wait(10m)
    expect mail_counts(since, ["erin", "eve"]) == [1, 0]
  })
}
