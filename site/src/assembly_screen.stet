// One assembly: its verdict, the statements or suppliers that would settle it, and its parts.
import calls
import icons { Icon }
import locale
import router
import widgets/dialog
import ../../share/parts { Part }
import ../../src/assemblies
import ../../src/reports { Report }
import ./assembly_forms { EditAssemblyDialog }
import ./fewest_list { FewestList }
import ./layout { Shell }
import ./part_table { PartsSection }
import ./statement_form { RecordDialog, Wanted }
import ./supplier_list { SupplierList }
import ./target_form { TargetDialog }
import ./verdict_card { VerdictCard }
import ./wording

view AssemblyScreen(id: Text) at "/assemblies/{id}" in Shell {
  live report = await Server.reports.one(id)
  live today = await Server.assemblies.today()
  live details = @report.summary.details
  var recording: Wanted? = none

  // These are kept here, since someone else's change can take the lists away for a while.
  var shows_all_statements = false
  var shows_all_suppliers = false

  fn record(part: Part) {
    @recording = Wanted {
      supplier: part.details.supplier,
      part_number: part.details.number,
      needed_on: [@details.ships_on],
    }
  }

  <title>{@details.name}</title>
  <header>
    <hgroup>
      <a class="back" href="/"><Icon name={icons.arrow_left}/>"All assemblies"</a>
      <h1>{@details.name}</h1>
      <p>
        "{@report.summary.team} · ships {locale.date(@details.ships_on)} ({wording.days_until(@details.ships_on)})"
      </p>
    </hgroup>
    <Actions report={@report}/>
  </header>
  if @details.ships_on < @today {
    <p class="alert warning">
      "This verdict is for a date that has passed. If the assembly has yet to ship, its team should set a new date, since statements may have expired."
    </p>
  }
  <VerdictCard report={@report}/>
  if @report.summary.verdict is :unproven and @report.summary.goal is some(goal) {
    <FewestList
      report={@report}
      target={goal.target.percent}
      is_open={edit @shows_all_statements}
      on.record={record(value)}
    />
    <SupplierList
      report={@report}
      target={goal.target.percent}
      is_open={edit @shows_all_suppliers}
    />
  }
  <PartsSection report={@report} today={@today} on.record={record(value)}/>
  if @recording is some(wanted) {
    <RecordDialog wanted={wanted} on.close={@recording = none}/>
  }
}

view Actions(report: Report) {
  live decision = calls.deciding_on(report.version)
  var is_editing = false
  var is_setting_target = false

  fn delete() {
    question = "Delete {report.summary.details.name}?"
    if await dialog.confirm(
      question,
      detail: "Its parts and its target go too, for the whole team.",
      accept: "Delete",
      is_destructive: true,
    ) {
      await Server.assemblies.delete(@decision.seen)
      router.push("/")
    }
  }

  <div class="row">
    if report.may_change {
      <button class="ghost" on.click={await delete()}>"Delete assembly"</button>
      <button on.click={@is_editing = true}><Icon name={icons.pencil}/>"Edit details"</button>
    }
    if report.may_record {
      <button class.primary={report.summary.goal is none} on.click={@is_setting_target = true}>
        <Icon name={icons.target}/>
        if report.summary.goal is none { "Set target" } else { "Change target" }
      </button>
    }
  </div>
  if @is_editing {
    <EditAssemblyDialog
      id={report.summary.id}
      details={report.summary.details}
      on.close={@is_editing = false}
    />
  }
  if @is_setting_target {
    <TargetDialog summary={report.summary} on.close={@is_setting_target = false}/>
  }
}
