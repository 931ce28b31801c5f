// One ward's account of a recall, as both the ward and the storeroom see it.
import ../../share/counts { Counts }
import ./figures { Boxes, Legend, Unmatched }

pub view Balance(counts: Counts, children: view()) {
  <div class="card stack balance">
    <p class="headline" class.is-clear={counts.outstanding == 0}>
      <b>{counts.outstanding.with_commas()}</b>
      if counts.total() == 0 {
        " to account for"
      } else {
        " of {counts.total().with_commas()} still to account for"
      }
    </p>
    if counts.total() > 0 {
      <Boxes counts={counts}/>
      <Legend counts={counts}/>
    }
    <Sum counts={counts}/>
    if counts.unmatched > 0 { <Unmatched counts={counts}/> }
    if counts.offered > 0 {
      <p class="alert warning">
        "{counts.offered.with_commas()} of these will move to another ward once it agrees."
      </p>
    }
    children()
  </div>
}

// Shows how the outstanding number comes about, so that anyone can check it.
view Sum(counts: Counts) {
  <dl class="sum">
    <Term label="Issued by the storeroom" count={counts.issued}/>
    <Term label="Received from other wards" sign="+" count={counts.received}/>
    <Term label="Passed on and acknowledged" sign="−" count={counts.passed}/>
    <Term label="Used" sign="−" count={counts.used}/>
    <Term label="Set aside" sign="−" count={counts.set_aside}/>
    <Term label="Returned" sign="−" count={counts.returned}/>
    <Term label="Outstanding" count={counts.outstanding}/>
  </dl>
}

view Term(label: Str, count: Int, sign: Str = "") {
  <div class.muted={count == 0}>
    <dt>{label}</dt>
    <dd>"{if count == 0 { "" } else { sign }}{count.with_commas()}"</dd>
  </div>
}
