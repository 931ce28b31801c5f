// One recall. It has the same address for everyone, so that a link to it can be passed around.
import locale
import ../../src/account
import ../../src/recalls { Summary }
import ../../src/wards
import ./badges { Badges }
import ./layout { Shell }
import ./recall_buttons { RecallButtons }
import ./storeroom_recall { StoreroomRecall }
import ./ward_recall { WardRecall }

view RecallScreen(id: Text) at "/recalls/{id}" in Shell {
  live me = await Server.account.me()
  live recall = await Server.recalls.one(id)
  live all_wards = await Server.wards.list()

  <title>"{@recall.summary.notice.product}, batch {@recall.summary.notice.batch}"</title>
  <Heading recall={@recall.summary}>
    if @me.is_storekeeper { <RecallButtons recall={@recall.summary}/> }
  </Heading>
  if @me.is_storekeeper {
    <StoreroomRecall recall={@recall} all_wards={@all_wards}/>
  } else if @recall.accounts.first() is some(own) {
    <WardRecall
      recall={@recall}
      ward_name={own.ward.details.name}
      standing={own.standing}
      all_wards={@all_wards}
    />
  }
}

view Heading(recall: Summary, children: view()) {
  <header>
    <hgroup>
      <h1>{recall.notice.product}</h1>
      <div class="title-row">
        <span>"Batch " <span class="batch">{recall.notice.batch}</span></span>
        <span class="muted">"Recalled {locale.moment_date(recall.opened_at)}"</span>
        <Badges recall={recall}/>
      </div>
    </hgroup>
    children()
  </header>
  if not recall.notice.advice.is_blank() {
    <p class="alert advice" class.danger={recall.notice.is_urgent and recall.closed_at is none}>
      {recall.notice.advice}
    </p>
  }
}
