// Every fail that has been sent back, and what came of it.
import locale
import extra/data_table { DataTable, FilterOption, column }
import widgets/dialog { Dialog }
import ../../src/account
import ../../src/recalls { RetestEntry, Stage }
import ../../src/retests
import ../../src/returns
import ./layout { Field }
import ./part_pieces { PartLink }
import ./return_pieces { RetestStage, ReturnLink, stage_label }
import ./scans { FinalForm }
import ./shell { Shell }

view RetestsScreen() at "/retests" in Shell {
  live me = await Server.account.me()
  live all = await Server.recalls.list()

  <title>"Retests"</title>
  <hgroup>
    <h1>"Retests"</h1>
    <p>
      "These returns failed with a part that was later condemned, or found not to fit. Of the retests that have ended, the last 200 are shown."
    </p>
  </hgroup>
  if @all.is_empty() {
    <p class="empty">
      "Nothing has been sent back. When a lead condemns a part, or finds that it didn't fit, the fails to retest are listed here."
    </p>
  } else {
    <dl class="stats">
      for stage in Stage.all {
        <div><dt>{stage_label(stage)}</dt><dd>"{@all.count(it => it.stage == stage)}"</dd></div>
      }
    </dl>
    <RetestsTable all={@all} is_lead={@me.is_lead}/>
  }
}

view RetestsTable(all: List<RetestEntry>, is_lead: Bool) {
  var waiving: RetestEntry? = none
  live stages =
    Stage.all.map(stage => FilterOption { value: stage.name, label: stage_label(stage) })
  live columns = [
    column("suspect.number", "Return"),
    column("suspect.model", "Model"),
    column("suspect.grader", "Grader", filter: true),
    column("tag", "Failed with", filter: true),
    column("raised_at", "Sent back"),
    column("stage", "Result", options: @stages, cell_class: "wrap"),
    data_table.actions_column("Actions", width: 80),
  ]
  live table =
    data_table.table(all, it => it.suspect.id, @columns, default_sort: "stage,-raised_at")

  <DataTable table={@table} label="Retests">
    view cell(retest, field) {
      number = retest.suspect.number
      match field {
        "suspect.number" => <ReturnLink number={number}/>
        "tag" => <div>
          <PartLink tag={retest.tag}/>
          <small>
            if retest.cause is :faulty { "Faulty" } else { "Didn't fit" }
          </small>
        </div>
        "raised_at" => "{locale.date_time(retest.raised_at, :month_and_day)}"
        "stage" => <RetestStage retest={retest}/>
        "actions" => if is_lead and retest.stage is :open {
          <button class="small ghost" aria-label="Waive {number}" on.click={@waiving = retest}>
            "Waive"
          </button>
        }
        else => "{@table.cell_text(retest, field)}"
      }
    }
  </DataTable>
  if @waiving is some(retest) {
    <WaiveDialog retest={retest} on.close={@waiving = none}/>
  }
}

view WaiveDialog(retest: RetestEntry, on.close) {
  live number = retest.suspect.number
  live story = Server.returns.story(@number)

  <Dialog class="task" aria-label="Waive the retest of {@number}" on.close={on.close()}>
    <hgroup>
      <h2>"Waive the retest of {@number}"</h2>
      if @story?.summary.job is some(job) {
        has_others = job.retests.any(it => it.id != retest.suspect.id)
        proviso = if has_others { ", unless another of its retests changes that" } else { "" }
        <p>"{@number} will count as {job.outcome.name}{proviso}."</p>
      }
    </hgroup>
    <FinalForm
      key={retest.suspect.id}
      action_label="Waive the retest"
      is_destructive={true}
      on.submit={
        await Server.retests.waive(retest.suspect.id, form)
        await on.close()
      }
      on.cancel={on.close()}
    >
      <Field
        label="Reason"
        name="reason"
        placeholder="Already scrapped"
        autocomplete="off"
        required
        autofocus
      />
    </FinalForm>
  </Dialog>
}
