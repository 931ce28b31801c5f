// The first screen lists the open recalls, with a ward's own counts or else the whole hospital's.
import icons { Icon }
import ../../share/counts
import ../../src/account
import ../../src/findings
import ../../src/handovers
import ../../src/recalls { Standing, Summary }
import ./badges { Badges }
import ./decisions { ClearedByMove }
import ./figures { Bar, Legend, Unmatched }
import ./layout { Shell }
import ./signatures { SaidBy }
import ./transfer_views { Inbox }

view HomeScreen() at "/" in Shell {
  live me = await Server.account.me()
  live open = await Server.recalls.open()
  live waiting = await Server.handovers.to_answer()
  live asked = await Server.findings.to_answer()

  if @me.is_storekeeper {
    <header>
      <hgroup><h1>"Storeroom"</h1><p>"Open recalls, across every ward"</p></hgroup>
      <a class="button primary" href="/new-recall"><Icon name={icons.plus}/>"New recall"</a>
    </header>
    <Recalls open={@open} is_storeroom={true}/>
  } else if @me.ward is some(ward) {
    <hgroup>
      <h1>{ward.details.name}</h1><p>"Recalled stock for your ward to account for"</p>
    </hgroup>
    <ClearedByMove ward_id={ward.id}>
      <Inbox
        waiting={@waiting}
        asked={@asked}
        standings={@open.map(it => standing_in(it, ward.id))}
      />
    </ClearedByMove>
    <Recalls open={@open} is_storeroom={false} ward_name={ward.details.name}/>
  } else {
    <div class="empty">
      <Icon name={icons.hourglass}/>
      <h1>"You aren't on a ward yet"</h1>
      <p>"Ask the storeroom to put you on yours. Its recalls will then appear here."</p>
    </div>
  }
}

// A ward's summary of a recall covers just that ward.
fn standing_in(recall: Summary, ward_id: Str) -> Standing {
  Standing { recall_id: recall.id, ward_id, counts: recall.counts, revision: recall.revision }
}

view Recalls(open: [Summary], is_storeroom: Bool, ward_name: Str = "your ward") {
  live pressing_first = open.sorted_by(
    it => (
      it.counts.outstanding == 0,
      it.counts.is_settled(),
      not it.notice.is_urgent,
      it.notice.due is none,
      it.notice.due else badges.today,
    )
  )

  if open.is_empty() {
    <div class="empty">
      <Icon name={icons.package_check}/>
      <p>"No batch is being recalled."</p>
    </div>
  } else {
    <Totals open={open} is_storeroom={is_storeroom}/>
    <ul class="recall-cards">
      for recall in @pressing_first {
        <RecallCard recall={recall} is_storeroom={is_storeroom} ward_name={ward_name}/>
      }
    </ul>
  }
}

view Totals(open: [Summary], is_storeroom: Bool) {
  live total = counts.add_up(open.map(it => copy it.counts))
  live overdue = open.count(it => badges.is_overdue(it, badges.today))

  <dl class="stats">
    <div><dt>"Units outstanding"</dt><dd>{@total.outstanding.with_commas()}</dd></div>
    <div><dt>"Set aside, to return"</dt><dd>{@total.set_aside.with_commas()}</dd></div>
    if is_storeroom {
      <div><dt>"Found, not yet matched"</dt><dd>{@total.unmatched.with_commas()}</dd></div>
    }
    <div><dt>"Open recalls"</dt><dd>"{open.size}"</dd></div>
    <div><dt>"Overdue"</dt><dd class.danger={@overdue > 0}>"{@overdue}"</dd></div>
  </dl>
}

view RecallCard(recall: Summary, is_storeroom: Bool, ward_name: Str) {
  live outstanding = recall.counts.outstanding

  <li class="card recall-card" class.urgent={recall.notice.is_urgent and @outstanding > 0}>
    <div class="stack">
      <div class="title-row">
        <h2><a href="/recalls/{recall.id}">{recall.notice.product}</a></h2>
        <span class="batch">{recall.notice.batch}</span>
        <Badges recall={recall}/>
      </div>
      if recall.counts.total() > 0 {
        <Bar counts={recall.counts}/>
        <Legend counts={recall.counts}/>
      } else if recall.nil_report is some(report) {
        <p class="two-lines">
          "{ward_name} has looked, and has none." <small><SaidBy report={report}/></small>
        </p>
      } else {
        <p class="muted">
          "None of this batch is down to {ward_name}. Check for any that you've borrowed."
        </p>
      }
      if recall.counts.unmatched > 0 { <Unmatched counts={recall.counts}/> }
    </div>
    <p class="headline" class.is-clear={@outstanding == 0}>
      <b>{@outstanding.with_commas()}</b>
      if is_storeroom and @outstanding > 0 {
        " outstanding on {recall.wards_outstanding.with_noun("ward", "wards")}"
      } else {
        " to account for"
      }
    </p>
  </li>
}
