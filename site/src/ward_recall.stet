// A recall as a ward sees it.
import ../../src/recalls { Account, Details }
import ./history_list { History }
import ./ward_account { Balance }

pub view WardRecall(recall: Details, own: Account) {
  <div class="columns">
    <Balance counts={own.standing.counts}/>
  </div>
  <History lines={recall.history}/>
}
