import server/scenarios
import ./hospital { hospital }
import ./main { play }

with scenarios

test "a ward that was left out is added once, however many storekeepers notice" {
  play(() => {
    site = hospital()
    adding = Server.stores.add_ward(site.gloves, site.elm.id, 4)
    expect site.elm.nurse.send(adding) fails e and e.kind is :forbidden
    site.keeper.send(adding)
    expect site.keeper.send(adding) fails e and e.message.contains("Elm is already on this recall")
    expect site.counts_for(site.elm.nurse).outstanding == 4
  })
}
