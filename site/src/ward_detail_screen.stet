// Where a storekeeper looks into one ward's account of a recall, and corrects the storeroom's part.
import icons { Icon }
import ../../src/account
import ../../src/recalls
import ./history_list { History }
import ./layout { Shell }
import ./question_views { QuestionList }
import ./storeroom_forms { CorrectIssueButton, ReturnButton, TakeBackReturnButton }
import ./transfer_views { TransferList }
import ./ward_account { Balance }

view WardDetailScreen(id: Text, ward_id: Text) at "/recalls/{id}/wards/{ward_id}" in Shell {
  live me = await Server.account.me()
  live recall = await Server.recalls.one(id)
  live notice = @recall.summary.notice
  live handovers =
    @recall.handovers.filter(it => it.sender.id == ward_id or it.receiver.id == ward_id)

  <a class="back" href="/recalls/{id}">
    <Icon name={icons.arrow_left}/>
    "{@notice.product}, batch {@notice.batch}"
  </a>
  if @recall.accounts.first_where(it => it.ward.id == ward_id) is some(found) {
    <title>"{found.ward.details.name}: {@notice.product}"</title>
    <hgroup><h1>{found.ward.details.name}</h1><p>{found.ward.details.phone}</p></hgroup>
    <div class="columns">
      <Balance counts={found.standing.counts}>
        if @me.is_storekeeper and @recall.summary.closed_at is none {
          <div class="row">
            <ReturnButton account={found}/>
            <TakeBackReturnButton account={found}/>
            <CorrectIssueButton account={found}/>
          </div>
        }
      </Balance>
      <History lines={@recall.history.filter(line => line.ward_id == ward_id)}/>
    </div>
    <QuestionList questions={@recall.questions} ward_id={ward_id}/>
    <TransferList handovers={@handovers}/>
  } else {
    <p class="empty">"There's nothing to show for that ward."</p>
  }
}
