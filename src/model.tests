// Plays generated days in the hospital through the real server, beside a model that follows each
// box by itself, and compares what everyone is shown after every step.
import server/scenarios
import ../share/counts { Counts }
import ./hospital { Hospital, TestWard, hospital }
import ./main { play }
import ./stores
import ./transfers

type WardName = oak | ash | elm
type Few = Int where 1 <= it <= 9

// A transfer is picked by its position among all that have been made, settled or not.
type Step =
  | use(WardName, Few)
  | set_aside(WardName, Few)
  | bring_back(WardName, Few)
  | pass(WardName, WardName, Few)
  | answer(u8, Few)
  | withdraw(u8)

type Place = on_shelf | offered(Text) | used | set_aside | returned
data Unit { holder: WardName, place: Place }
data Loan { id: Text, sender: WardName, receiver: WardName, units: Int }

data Model { units: List<Unit>, loans: List<Loan> = [] }

fn Model.count(self, holder: WardName, place: Place) -> Int {
  @units.count(unit => unit == Unit { holder, place })
}

// Changes `count` of the units that are like `from`, or none of them if there aren't that many.
fn Model.move(edit self, count: Int, from: Unit, to: Unit) -> Bool {
  if @count(from.holder, from.place) < count { return false }
  for _ in 0..count { @units[@units.find(from) else panic("it was counted")] = to }
  true
}

fn Model.shift(edit self, holder: WardName, count: Int, from: Place, to: Place) -> Bool {
  @move(count, Unit { holder, place: from }, Unit { holder, place: to })
}

// Returns false if the loan was settled before.
fn Model.settle(edit self, loan: Loan, accepted: Int) -> Bool {
  offered = Unit { holder: loan.sender, place: :offered(loan.id) }
  @count(loan.sender, offered.place) == loan.units
    and @move(accepted, offered, Unit { holder: loan.receiver, place: :on_shelf })
    and @shift(loan.sender, loan.units - accepted, offered.place, :on_shelf)
}

table ward_of(site: Hospital, name: WardName) -> TestWard {
  _ | :oak => site.oak
  _ | :ash => site.ash
  _ | :elm => site.elm
}

// The server has to accept a step exactly when the model does.
fn take_step(site: Hospital, edit model: Model, step: Step) {
  match step {
    :use(name, units) => {
      is_refused = site.report(ward_of(site, name), :used, units) fails _
      expect model.shift(name, units, :on_shelf, :used) != is_refused
    }
    :set_aside(name, units) => {
      is_refused = site.report(ward_of(site, name), :set_aside, units) fails _
      expect model.shift(name, units, :on_shelf, :set_aside) != is_refused
    }
    :bring_back(name, units) => {
      returning = Server.stores.confirm_return(site.seen(ward_of(site, name)), units)
      expect model.shift(name, units, :set_aside, :returned)
        != (site.keeper.send(returning) fails _)
    }
    :pass(sender, receiver, units) => {
      is_possible = sender != receiver and model.count(sender, :on_shelf) >= units
      id = site.pass(ward_of(site, sender), ward_of(site, receiver), units) catch _ { "" }
      expect is_possible == (id != "")
      if is_possible and model.shift(sender, units, :on_shelf, :offered(id)) {
        model.loans.push(Loan { id, sender, receiver, units })
      }
    }
    :answer(position, pick) => {
      loan = copy (model.loans.get(Int(position) % max(1, model.loans.size)) else return)
      accepted = pick % (loan.units + 2)  // This is now and then one too many.
      answering = Server.transfers.answer(loan.id, accepted, "Counted")
      is_refused = ward_of(site, loan.receiver).nurse.send(answering) fails _
      expect model.settle(loan, accepted) != is_refused
    }
    :withdraw(position) => {
      loan = copy (model.loans.get(Int(position) % max(1, model.loans.size)) else return)
      is_refused = ward_of(site, loan.sender).nurse.send(Server.transfers.withdraw(loan.id)) fails _
      expect model.settle(loan, 0) != is_refused
    }
  }
}

fn expect_shown(shown: Counts, units: [Unit]) {
  expect shown.total() == units.size
  expect shown.used == units.count(it => it.place is :used)
  expect shown.set_aside == units.count(it => it.place is :set_aside)
  expect shown.returned == units.count(it => it.place is :returned)
  expect shown.offered == units.count(it => it.place is :offered(_))
  expect shown.outstanding == units.count(it => it.place is :on_shelf | :offered(_))
}

test "everyone's figures agree with following each box" (steps: List<Step>) with scenarios {
  set_time_limit(3m)
  play(() => {
    site = hospital()
    oaks = List.filled(20, Unit { holder: :oak, place: :on_shelf })
    var model = Model { units: oaks + List.filled(12, Unit { holder: :ash, place: :on_shelf }) }
    for step in steps {
      take_step(site, edit model, step)
      expect_shown(site.counts_for(site.keeper), model.units)
      for name in WardName.all {
        shown = site.counts_for(ward_of(site, name).nurse)
        expect_shown(shown, model.units.filter(unit => unit.holder == name))
      }
    }
  })
}
