import server/scenarios
import ../share/counts { Counts }
import ./closing
import ./hospital { hospital }
import ./main { play }
import ./notices { Notice }

with scenarios

test "found units change no count, and their finder can withdraw them once" {
  pile = each(Pile.all)
  play(() => {
    site = hospital()
    id = site.find(site.ash, pile, 4)
    expect site.counts_for(site.ash.nurse) == Counts { issued: 12, outstanding: 12, unmatched: 4 }
    expect site.counts_for(site.keeper) == Counts { issued: 32, outstanding: 32, unmatched: 4 }

    site.ash.nurse.send(Server.finds.withdraw(site.seen(site.ash), id, "Another batch"))
    expect site.counts_for(site.keeper) == Counts { issued: 32, outstanding: 32 }
    shown = site.ash.nurse.send(Server.recalls.one(site.gloves))
    expect shown.findings.map(it => (it.units, it.unmatched, it.withdrawn)) == [(4, 0, 4)]
    expect shown.history[0].note == "Another batch"
    expect site.ash.nurse.send(Server.finds.withdraw(site.seen(site.ash), id, "Again")) fails e
      and e.message == "None of this find is unmatched."
  })
}

test "only a ward's own staff record or withdraw its finds" {
  play(() => {
    site = hospital()
    id = site.find(site.elm, :used, 2)
    for person in [copy site.keeper, copy site.oak.nurse] {
      expect person.send(Server.finds.record(site.search(site.elm), :used, 1, none)) fails e
        and e.kind is :forbidden
      expect person.send(Server.finds.withdraw(site.seen(site.elm), id, "No")) fails e
        and e.kind is :forbidden
    }

    expect site.oak.nurse.send(Server.finds.withdraw(site.seen(site.oak), id, "No")) fails e
      and e.kind is :not_found
  })
}

test "the lender has to be another ward that exists" {
  play(() => {
    site = hospital()
    lender_id: Text = each(copy site.elm.id, "nowhere", "")
    expect site.elm.nurse.send(
      Server.finds.record(site.search(site.elm), :used, 1, lender_id)
    ) fails e and e.message == "Choose the ward that lent them."
  })
}

test "a find isn't saved from a screen that shows another product or batch" {
  corrected =
    each(Notice { product: "Gloves", batch: "G-7" }, Notice { product: "Masks", batch: "G-1" })
  play(() => {
    site = hospital()
    recording = Server.finds.record(site.search(site.elm), :set_aside, 3, none)
    site.amend(corrected)
    expect site.elm.nurse.send(recording) fails e and e.code == "changed_elsewhere"
  })
}

test "a find fixes the batch, even if it's withdrawn" {
  play(() => {
    site = hospital()
    id = site.find(site.elm, :set_aside, 3)
    if each(false, true) {
      site.elm.nurse.send(Server.finds.withdraw(site.seen(site.elm), id, "A slip"))
    }

    expect site.amend(Notice { product: "Gloves", batch: "G-7" }) fails e
      and e.message.contains("already reported on this batch")
  })
}

test "closing with unmatched units needs a reason, and then no find changes" {
  play(() => {
    site = hospital()
    site.report(site.oak, :used, 20)
    site.report(site.ash, :used, 12)
    id = site.find(site.elm, :used, 2)
    expect site.keeper.send(Server.closing.close(Seen.of(site.summary()))) fails e
      and e.message.contains("Say why")
    site.keeper.send(Server.closing.close(Seen.of(site.summary()), "Nobody knows"))
    expect site.find(site.elm, :used, 1) fails e and e.message.contains("has been closed")
    expect site.elm.nurse.send(Server.finds.withdraw(site.seen(site.elm), id, "A slip")) fails e
      and e.message.contains("has been closed")
  })
}
