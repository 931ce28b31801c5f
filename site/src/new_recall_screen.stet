// Where a storekeeper opens a recall, and enters how many units went to each ward.
import editing { Draft }
import router
import ../../src/account
import ../../src/notices { Notice }
import ../../src/tally { UnitsOrZero }
import ../../src/wards { Ward }
import ./figures
import ./form_parts { NoticeFields }
import ./layout { Shell }
import ./ward_lists { by_name }

view NewRecallScreen() at "/new-recall" in Shell {
  live me = await Server.account.me()
  live all_wards = await Server.wards.list()

  <title>"New recall"</title>
  <hgroup>
    <h1>"New recall"</h1>
    <p>"Every ward sees the notice. Each sees only its own number of units."</p>
  </hgroup>
  if not @me.is_storekeeper {
    <p class="empty">"Only a storekeeper can open a recall."</p>
  } else if @all_wards.is_empty() {
    <div class="empty">
      <p>"A recall needs wards to have gone to."</p>
      <a class="button primary" href="/wards">"Add the wards"</a>
    </div>
  } else {
    <NewRecallForm all_wards={@all_wards}/>
  }
}

view NewRecallForm(all_wards: [Ward]) {
  var notice = Draft<Notice>.blank()

  <form
    class="new-recall"
    edits={edit @notice}
    key={1}
    on.submit={
      id = await Server.notices.open(form)
      form.reset()
      router.push("/recalls/{id}")
    }
  >
    <div class="columns">
      <div class="card stack">
        <h2>"What's being recalled"</h2>
        <NoticeFields notice={edit @notice}/>
      </div>
      <IssueFields all_wards={all_wards}/>
    </div>
    <footer>
      <button type="button" on.click={router.push("/")}>"Cancel"</button>
      <button class="primary">"Open recall"</button>
    </footer>
  </form>
}

view IssueFields(all_wards: [Ward]) {
  // Stet can't put typing back after a reload if a field's handler changes a Map or a List.
  var total = 0

  <div class="card stack">
    <h2>"Units issued to each ward"</h2>
    <div class="issue-lines">
      for ward in by_name(all_wards, it => it.details.name) {
        // Wards come oldest first, so a field keeps its name when another ward is added.
        i = all_wards.find(ward) else continue
        <IssueLine ward={ward} position={i} total={edit @total}/>
      }
    </div>
    <output>"{figures.units(@total)} in all"</output>
  </div>
}

// The field is tied to a var, so that the total reads its text just as the form will.
view IssueLine(ward: Ward, position: Int, edit total: Int) {
  var units: UnitsOrZero? = none
  var counted = 0  // this line's part of the total

  <div>
    <input type="hidden" name="issues[{position}].ward_id" value={ward.id}/>
    <label>
      {ward.details.name}
      <input
        name="issues[{position}].units"
        inputmode="numeric"
        placeholder="0"
        autocomplete="off"
        value={edit @units}
        on.input={
          @total += (@units else 0) - @counted
          @counted = @units else 0
        }
      />
    </label>
  </div>
}
