// The fewest statements that would settle an assembly. People can try the list without one that
// they doubt will come, which saves nothing.
import locale
import ../../share/content { TargetPercent }
import ../../share/parts { Part }
import ../../share/trial { Step }
import ../../src/reports { Report, ReportedPart }
import ./findings { FindingNote }
import ./folding { FoldedList }
import ./step_widgets { Gain, TrialNote, TryWithout }

pub view FewestList(report: Report, target: TargetPercent, edit is_open: Bool, on.record: Part) {
  var left_out = List<Text>()
  live left_out_numbers = report.parts
    .filter(it => it.finding.status.standing is :owed and @left_out.has(it.part.id))
    .map(it => Text(it.part.details.number))

  <section class="fewest">
    <hgroup>
      <h2>"The fewest statements that could settle it"</h2>
      <p>
        "Each has to name a country in the region, and be in force on {locale.date(report.summary.details.ships_on)}."
      </p>
    </hgroup>
    <TrialNote names={@left_out_numbers} on.reset={@left_out = []}/>
    if trial.steps(report.lines, target, @left_out) is some(found) {
      <FoldedList steps={found} noun="statements" is_open={edit @is_open} class="steps">
        view row(step) {
          reported = part_for(report, step)
          <StepRow
            step={step}
            reported={reported}
            report={report}
            target={target}
            on.record={on.record(reported.part)}
            on.leave_out={@left_out.push(step.line.id)}
          />
        }
      </FoldedList>
    } else {
      <p class="empty">"The other missing statements wouldn't reach the target."</p>
    }
  </section>
}

fn part_for(report: Report, step: Step) -> ReportedPart {
  report.parts.first_where(it => it.part.id == step.line.id) else panic("each line is a part's")
}

view StepRow(
  step: Step,
  reported: ReportedPart,
  report: Report,
  target: TargetPercent,
  on.record,
  on.leave_out,
) {
  live part = reported.part.details

  <li>
    <div class="two-lines what">
      <b>"{@part.number} {@part.description}"</b><small>{@part.supplier}</small>
    </div>
    <FindingNote reported={reported}/>
    <Gain step={step} target={target} currency={report.summary.details.currency}/>
    <div class="row">
      <TryWithout step={step} name={@part.number} on.leave_out={on.leave_out()}/>
      if report.may_record {
        <button class="small primary" aria-label="Record {@part.number}" on.click={on.record()}>
          "Record"
        </button>
      }
    </div>
  </li>
}
