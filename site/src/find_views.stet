// The finds that wards have recorded, each with the questions that were asked about it.
import ../../src/findings { Finding }
import ../../src/recalls { RecallDetails, Standing }
import ./decisions { deciding }
import ./figures
import ./question_views { Ending }
import ./signatures { Signature }

// One ward's finds, as items of a list. `buttons` is drawn for each that has unmatched units.
pub view FindRows(
  recall: RecallDetails,
  standing: Standing,
  buttons: view(Finding, deciding<Standing>),
) {
  // The finds share one decision, since a step with any of them changes the ward's figures.
  live decision = deciding(standing)
  live questions = recall.questions.filter(it => it.finder.id == standing.ward_id)

  for finding in recall.findings if finding.finder.id == standing.ward_id {
    <li>
      <div>
        <p class="what">
          "{finding.finder.details.name} found {figures.units(finding.units)}, {figures.state(finding.pile)}"
        </p>
        <Signature author={finding.author} at={finding.at} note={finding.note}/>
        <Shares finding={finding}/>
        <ul class="leads">
          for question in @questions if question.find_id == finding.id {
            <li class.in-doubt={question.outcome is :waiting}>
              "{question.asked.details.name} was asked about {question.units.with_commas()}. "
              <Ending question={question}/>
            </li>
          }
        </ul>
      </div>
      if finding.unmatched > 0 and recall.summary.closed_at is none {
        <span class="row">buttons(finding, @decision)</span>
      }
    </li>
  }
}

view Shares(finding: Finding) {
  <div class="badges">
    if finding.unmatched > 0 {
      <span class="badge warning">"{finding.unmatched.with_commas()} not yet matched"</span>
    }
    if finding.borrowed > 0 {
      <span class="badge success">"{finding.borrowed.with_commas()} matched as borrowed"</span>
    }
    if finding.issued > 0 {
      <span class="badge success">"{finding.issued.with_commas()} matched as issued"</span>
    }
    if finding.withdrawn > 0 {
      <span class="badge">"{finding.withdrawn.with_commas()} withdrawn"</span>
    }
  </div>
}
