import tasks
import server/scenarios
import ../share/counts { Counts }
import ./hospital { hospital }
import ./main { play }

with scenarios

test "passed units stay with the sender until the receiver agrees" {
  play(() => {
    site = hospital()
    id = site.gloves.pass(site.oak, site.elm, 5)
    expect site.gloves.counts_for(site.oak.nurse)
      == Counts { issued: 20, outstanding: 20, offered: 5 }
    expect site.gloves.counts_for(site.elm.nurse) == Counts {}

    site.elm.nurse.send(Server.transfers.answer(id, 5))
    expect site.gloves.counts_for(site.oak.nurse)
      == Counts { issued: 20, passed: 5, outstanding: 15 }
    expect site.gloves.counts_for(site.elm.nurse) == Counts { received: 5, outstanding: 5 }
    expect site.gloves.counts_for(site.keeper).outstanding == 32
  })
}

test "a receiver that got fewer has to say why, and the rest stay with the sender" {
  play(() => {
    site = hospital()
    (id, got) = (site.gloves.pass(site.oak, site.elm, 5), each(0, 3))
    expect site.elm.nurse.send(Server.transfers.answer(id, 6)) fails e
      and e.message.contains("They only recorded 5.")
    expect site.elm.nurse.send(Server.transfers.answer(id, got, " ")) fails e
      and e.message.contains("Say why")
    site.elm.nurse.send(Server.transfers.answer(id, got, "That's all we had"))
    expect site.gloves.counts_for(site.oak.nurse)
      == Counts { issued: 20, passed: got, outstanding: 20 - got }
    expect site.gloves.counts_for(site.elm.nurse) == Counts { received: got, outstanding: got }
  })
}

test "units that are waiting for an answer can't be reported or passed again" {
  play(() => {
    site = hospital()
    id = site.gloves.pass(site.ash, site.elm, 10)
    expect site.gloves.report(site.ash, :used, 3) fails e
      and e.message.contains("Only 2 units are left")
    expect site.gloves.pass(site.ash, site.oak, 3) fails e
      and e.message.contains("another ward's answer")
    site.ash.nurse.send(Server.transfers.withdraw(id))
    site.gloves.report(site.ash, :used, 12)
    expect site.elm.nurse.send(Server.transfers.answer(id, 10)) fails e
      and e.message == "Ash has withdrawn this transfer."
  })
}

test "only the receiver answers, only the sender withdraws, and neither is done twice" {
  play(() => {
    site = hospital()
    id = site.gloves.pass(site.oak, site.elm, 5)
    (answering, withdrawing) = (Server.transfers.answer(id, 5), Server.transfers.withdraw(id))
    for call in [copy answering, copy withdrawing] {
      expect site.ash.nurse.send(call) fails e and e.kind is :not_found
      expect site.keeper.send(call) fails e and e.kind is :forbidden
    }

    expect site.oak.nurse.send(answering) fails e and e.kind is :forbidden
    expect site.elm.nurse.send(withdrawing) fails e and e.kind is :forbidden
    site.elm.nurse.send(answering)
    expect site.elm.nurse.send(answering) fails e and e.message.contains("already answered")
    expect site.oak.nurse.send(withdrawing) fails e and e.message.contains("already answered")
  })
}

test "units are only passed to another ward that exists" {
  play(() => {
    site = hospital()
    to_id: Text = each(copy site.oak.id, "nowhere")
    expect site.oak.nurse.send(Server.transfers.pass(site.gloves.seen(site.oak), to_id, 1)) fails e
      and e.message == "Choose the ward that you passed them to."
  })
}

test "when a withdrawal and an acknowledgement cross, just one of them counts" {
  play(() => {
    site = hospital()
    id = site.gloves.pass(site.oak, site.elm, 5)
    simulate(only: [], () => {
      statuses = tasks.map_index(2, i => match i {
        0 => site.elm.nurse.post_call(Server.transfers.answer(id, 5)).status()
        else => site.oak.nurse.post_call(Server.transfers.withdraw(id)).status()
      })

      expect statuses.count(status => status == 200) == 1
      moved = if statuses[0] == 200 { 5 } else { 0 }
      expect site.gloves.counts_for(site.oak.nurse)
        == Counts { issued: 20, passed: moved, outstanding: 20 - moved }
      expect site.gloves.counts_for(site.elm.nurse).outstanding == moved
    })
  })
}

test "an acknowledgement moves the units once, even if the server crashes or its disk fails" {
  play(() => {
    site = hospital()
    answering = Server.transfers.answer(site.gloves.pass(site.oak, site.elm, 5), 5)
    same_call = site.elm.nurse.with_header("idempotency-key", "first-answer")
    _ = simulate(() => same_call.post_call(answering))
    same_call.send(answering)
    expect site.gloves.counts_for(site.oak.nurse).outstanding == 15
    expect site.gloves.counts_for(site.elm.nurse).outstanding == 5
  })
}
