import server/scenarios { Checkpoint, Reply, checkpoint, last_as_reply, set_peer, wait }
import ../share/counts { Counts }
import ./account { joined }
import ./hospital { Hospital, gloves_notice, hospital, masks_notice, open_recall, staffed_ward }
import ./main { play }
import ./notices { Notice }
import ./people { invited }
import ./stores
import ./transfers
import ./reports

with scenarios

// How many mails each of these people has been sent.
fn mail_counts(since: Checkpoint, names: [Str]) -> List<Int> {
  wait(1m)
  names.map(name => since.outgoing_calls("MAIL {name}@example.com").size)
}

fn last_mail(since: Checkpoint, name: Str) -> Reply {
  last_as_reply(since.outgoing_calls("MAIL {name}@example.com"))
}

// The mail has these recalls, each by its title and its id, and no other number.
fn expect_no_counts(sent: Reply, named: [(Str, Str)]) {
  var rest = sent.body + sent.header("subject")
  for (title, id) in named {
    link: Text = "https://app.example/recalls/{id}"
    expect sent.body.contains(title) and sent.body.contains(link)
    rest = rest.replace(title, "").replace(link, "")
  }

  expect not rest.bytes.any(byte => byte.is_digit())
}

test "everyone on every ward is mailed when a recall opens, unless they've left" {
  play(() => {
    site = hospital()
    _ = site.oak.colleague("ona")
    (_, leaver_id) = invited("oli", ward_id: site.oak.id)
    site.keeper.send(Server.people.set_disabled(leaver_id, true))
    wait(1m)

    since = checkpoint()
    id = open_recall(site.keeper, masks_notice, [(site.oak, 5), (site.ash, 0)]).id
    expect mail_counts(since, ["olga", "ona", "oli", "adam", "erin"]) == [1, 1, 0, 1, 1]
    for name in nurses {
      sent = last_mail(since, name)
      expect_no_counts(sent, [("Masks, batch M-1", id)])
      expect sent.body.contains("Please account for it") == (name == "olga")
      expect sent.body.contains("look for borrowed units") == (name != "olga")
    }

    site.keeper.send(Server.stores.add_ward(id, site.elm.id, 2))
    expect mail_counts(since, ["olga", "erin"]) == [1, 2]
  })
}

test "a transfer is mailed to its receiver alone" {
  play(() => {
    site = hospital()
    wait(1m)
    since = checkpoint()
    _ = site.gloves.pass(site.oak, site.elm, 5)
    expect mail_counts(since, ["olga", "adam", "erin"]) == [0, 0, 1]
  })
}

test "a find is mailed to the ward that it names alone, with no counts and no note" {
  play(() => {
    site = hospital()
    wait(1m)
    since = checkpoint()
    _ = site.gloves.find(site.elm, :set_aside, 4)
    expect mail_counts(since, nurses) == [0, 0, 0]
    _ = site.gloves.find(site.elm, :set_aside, 3, site.oak, "On trolley 7")
    expect mail_counts(since, nurses) == [1, 0, 0]
    sent = last_mail(since, "olga")
    expect sent.header("subject") == "Recall: your ward has a question to answer"
    expect_no_counts(sent, [("Gloves, batch G-1", site.gloves.id)])
  })
}

test "a corrected batch is mailed to every ward, and other edits aren't" {
  play(() => {
    site = hospital()
    _ = staffed_ward(site.keeper, "Fir", "fay")
    site.elm.nurse.send(Server.transfers.answer(site.gloves.pass(site.oak, site.elm, 5), 5))
    wait(1m)
    (since, names) = (checkpoint(), ["olga", "adam", "erin", "fay"])
    advised = Notice { ..gloves_notice, advice: "They tear." }
    site.gloves.amend(advised)
    expect mail_counts(since, names) == [0, 0, 0, 0]

    site.gloves.amend(Notice { ..advised, product: "Mittens" })
    expect mail_counts(since, names) == [1, 1, 1, 1]
    expect_no_counts(last_mail(since, "fay"), [("Mittens, batch G-1", site.gloves.id)])
  })
}

test "a mail names the batch, and has no counts" {
  play(() => {
    site = hospital()
    _ = site.gloves.pass(site.oak, site.elm, 5)
    wait(1m)
    since = checkpoint()
    site.keeper.send(Server.stores.correct_issue(site.gloves.seen(site.ash), 14, "Two more"))
    _ = site.gloves.pass(site.oak, site.elm, 7)
    expect mail_counts(since, ["adam", "erin"]) == [1, 1]

    for name in ["adam", "erin"] {
      expect_no_counts(last_mail(since, name), [("Gloves, batch G-1", site.gloves.id)])
    }
  })
}

test "a mail that's held up isn't sent to someone who has since left the ward" {
  play(() => {
    site = hospital()
    _ = site.elm.colleague("eve")
    wait(1m)
    set_peer("smtp", :down)
    _ = site.gloves.pass(site.oak, site.elm, 5)
    wait(5s)
    site.move("eve", site.ash)

    since = checkpoint()
    set_peer("smtp", :ok)
    wait(10m)
    expect mail_counts(since, ["erin", "eve"]) == [1, 1]
    expect last_mail(since, "eve").body.starts_with("You've been put on a ward")
  })
}

// ## Wards that have work

const urgent = Notice { product: "Gloves", batch: "G-1", is_urgent: true }
const nurses: [Str] = ["olga", "adam", "erin"]

// Oak has units outstanding, Ash has finished, and Elm has only a transfer to answer.
fn half_done() -> Hospital {
  site = hospital()
  site.gloves.report(site.ash, :set_aside, 12)
  _ = site.gloves.pass(site.oak, site.elm, 3)
  wait(1m)
  site
}

test "a recall that's made urgent or is reopened is mailed to the wards that have work in it" {
  play(() => {
    site = half_done()
    since = checkpoint()
    site.gloves.amend(urgent)
    expect mail_counts(since, nurses) == [1, 0, 1]
    expect last_mail(since, "erin").body.contains("is now urgent")
    expect_no_counts(last_mail(since, "erin"), [("Gloves, batch G-1", site.gloves.id)])

    site.gloves.amend(Notice { ..urgent, advice: "They tear." })
    site.gloves.close("Too soon")
    expect mail_counts(since, nurses) == [1, 0, 1]

    site.gloves.reopen()
    expect mail_counts(since, nurses) == [2, 0, 2]
    expect last_mail(since, "olga").body.contains("has been reopened")
    expect_no_counts(last_mail(since, "olga"), [("Gloves, batch G-1", site.gloves.id)])
  })
}

test "a question to answer is work, and a ward's own unmatched units aren't" {
  play(() => {
    site = hospital()
    site.gloves.report(site.oak, :used, 20)
    site.gloves.report(site.ash, :used, 12)
    _ = site.gloves.find(site.elm, :set_aside, 2, site.oak)
    site.gloves.close("Time's up")
    expect site.gloves.answer(site.oak, 0, "Not ours") fails e
      and e.message.contains("has been closed")
    wait(1m)
    since = checkpoint()
    site.gloves.reopen()
    expect mail_counts(since, nurses) == [1, 0, 0]
    site.gloves.amend(urgent)
    site.move("adam", site.oak)
    expect mail_counts(since, nurses) == [2, 1, 0]

    expect site.gloves.answer(site.oak, 2) fails e and e.message.contains("take that back first")
    site.oak.nurse.send(
      Server.reports.take_back(site.gloves.seen(site.oak), :used, 2, "We lent them")
    )
    site.gloves.answer(site.oak, 2)
    expect site.gloves.counts_for(site.oak.nurse) == Counts { issued: 20, used: 18, passed: 2 }
    expect site.gloves.counts_for(site.elm.nurse) == Counts { received: 2, set_aside: 2 }
  })
}

test "an edit that both renames a recall and makes it urgent sends each person one mail" {
  play(() => {
    site = half_done()
    since = checkpoint()
    site.gloves.amend(Notice { ..urgent, product: "Nitrile gloves" })
    expect mail_counts(since, nurses) == [1, 1, 1]
    expect nurses.all(name => last_mail(since, name).header("subject").starts_with("Urgent recall"))
    expect nurses.all(name => last_mail(since, name).body.contains("has corrected"))
  })
}

test "someone who is only invited gets their ward's mail" {
  play(() => {
    site = half_done()
    site.keeper.send(Server.people.invite("Yara", "yara@example.com", :ward_staff, site.elm.id))
    wait(1m)
    since = checkpoint()
    _ = site.gloves.pass(site.oak, site.elm, 1)
    site.gloves.amend(urgent)
    expect mail_counts(since, ["erin", "yara"]) == [2, 2]
  })
}

// ## People who are put on a ward

test "someone who is moved gets one mail, which names each recall that their ward has work in" {
  is_urgent = each(false, true)
  play(() => {
    site = hospital()
    masks = site.open_masks(is_urgent)
    wait(1m)
    since = checkpoint()
    site.move("adam", site.elm)
    site.move("erin", site.oak)
    site.move("olga", site.oak)
    expect mail_counts(since, nurses) == [0, 0, 1]
    sent = last_mail(since, "erin")
    expect_no_counts(sent, [("Gloves, batch G-1", site.gloves.id), ("Masks, batch M-1", masks.id)])
    expect sent.header("subject").starts_with("Urgent") == is_urgent
  })
}

test "a newcomer who is placed is mailed, but an invitation has no second mail" {
  play(() => {
    site = half_done()
    (_, _) = (site.open_masks(), joined("nia"))
    since = checkpoint()
    site.move("nia", site.elm)
    _ = site.oak.colleague("ona")
    site.keeper.send(Server.people.invite("Yara", "yara@example.com", :ward_staff, site.oak.id))
    site.move("yara", site.elm)
    expect mail_counts(since, ["nia", "ona", "yara"]) == [1, 1, 1]
    expect ["ona", "yara"].all(name => last_mail(since, name).header("subject") == "You're invited")
    expect_no_counts(last_mail(since, "nia"), [("Gloves, batch G-1", site.gloves.id)])
  })
}

test "a mail that's held up leaves out a ward that was left, and a recall that has closed" {
  play(() => {
    site = hospital()
    masks = site.open_masks()
    wait(1m)
    set_peer("smtp", :down)
    site.move("erin", site.ash)
    site.move("erin", site.oak)
    site.move("adam", site.oak)
    site.move("adam", site.elm)
    wait(5s)
    site.gloves.close("A drill")

    since = checkpoint()
    set_peer("smtp", :ok)
    wait(10m)
    expect mail_counts(since, nurses) == [0, 0, 1]
    expect_no_counts(last_mail(since, "erin"), [("Masks, batch M-1", masks.id)])
  })
}
