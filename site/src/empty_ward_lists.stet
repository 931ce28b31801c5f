// Which of the wards that have no counts of a recall have looked for it, as the storeroom sees
// them.
import ../../src/empty_wards { EmptyWard }
import ../../src/wards
import ./signatures { SaidBy }
import ./ward_lists { Silence, by_name }

pub view EmptyWardLists(empty: [EmptyWard], is_open: Bool) {
  live sorted = by_name(empty, it => it.ward.details.name)

  <div class="columns">
    <HaveLooked listed={@sorted.filter(it => it.report is not none)}/>
    if is_open {
      <YetToSay listed={@sorted.filter(it => it.report is none)}/>
    }
  </div>
}

view HaveLooked(listed: [EmptyWard]) {
  <section class="have-looked">
    <h2>"Looked, and have none ({listed.size.with_commas()})"</h2>
    if listed.is_empty() { <p class="muted">"No ward is down as having none."</p> }
    <ul class="list">
      for it in listed key it.ward.id {
        <li>
          <div>
            <b>{it.ward.details.name}</b>
            if it.report is some(report) { <small><SaidBy report={report}/></small> }
          </div>
        </li>
      }
    </ul>
  </section>
}

view YetToSay(listed: [EmptyWard]) {
  live staffing = Server.wards.staffing()

  <section class="yet-to-say">
    <h2>"Yet to say ({listed.size.with_commas()})"</h2>
    if listed.is_empty() { <p class="muted">"No ward is left to say."</p> }
    <ul class="list">
      for it in listed key it.ward.id {
        <li>
          <div>
            <b>{it.ward.details.name}</b>
            <Silence staffing={@staffing?.get(it.ward.id)}/>
          </div>
        </li>
      }
    </ul>
  </section>
}
