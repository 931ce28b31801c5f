import server/scenarios
import ./closing
import ./hospital { Hospital, hospital }
import ./main { play }
import ./reports
import ./stores
import ./tally { Pile }
import ./transfers

with scenarios

// Every way to change Oak's figures and then put them back as they were.
type RoundTrip = use | set_aside | bring_back | withdraw | decline | issue

fn make(site: Hospital, trip: RoundTrip) {
  Hospital { keeper, oak, elm, .. } = site
  match trip {
    :use | :set_aside => {
      pile = if trip is :use { Pile.used } else { Pile.set_aside }
      site.gloves.report(oak, pile, 1)
      oak.nurse.send(Server.reports.take_back(site.gloves.seen(oak), pile, 1, "Another batch"))
    }
    :bring_back => {
      keeper.send(Server.stores.confirm_return(site.gloves.seen(oak), 1))
      keeper.send(Server.stores.take_back_return(site.gloves.seen(oak), 1, "That was Ash's"))
    }
    :withdraw => oak.nurse.send(Server.transfers.withdraw(site.gloves.pass(oak, elm, 1)))
    :decline => elm.nurse.send(Server.transfers.answer(site.gloves.pass(oak, elm, 1), 0, "Not us"))
    :issue => for units in [21, 20] {
      keeper.send(Server.stores.correct_issue(site.gloves.seen(oak), units, "A typo"))
    }
  }
}

test "nothing is saved from a screen that has missed a change, even one that was undone" {
  trip = each(RoundTrip.all)
  play(() => {
    site = hospital()
    Hospital { keeper, oak, elm, .. } = site
    site.gloves.report(oak, :set_aside, 5)
    keeper.send(Server.stores.confirm_return(site.gloves.seen(oak), 2))
    (seen, summary) = (site.gloves.seen(oak), site.gloves.shown_to(keeper).summary)
    make(site, trip)
    expect site.gloves.seen(oak).value.counts == seen.value.counts

    expect oak.nurse.send(Server.transfers.pass(seen, elm.id, 1)) fails e
      and e.code == "changed_elsewhere"
    for (person, call) in [
      (copy oak.nurse, Server.reports.add(seen, :used, 1)),
      (copy oak.nurse, Server.reports.take_back(seen, :set_aside, 1, "Late")),
      (copy keeper, Server.stores.confirm_return(seen, 1)),
      (copy keeper, Server.stores.take_back_return(seen, 1, "Late")),
      (copy keeper, Server.stores.correct_issue(seen, 30, "Late")),
      (copy keeper, Server.closing.close(Seen.of(summary), "Late")),
    ] {
      expect person.send(call) fails e and e.code == "changed_elsewhere"
    }
  })
}

test "another ward's entry doesn't put a ward's screen out of date" {
  play(() => {
    site = hospital()
    seen = site.gloves.seen(site.ash)
    make(site, :decline)
    site.ash.nurse.send(Server.reports.add(seen, :used, 1))
  })
}
