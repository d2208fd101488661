// The fewest statements that would settle an assembly. People can try the list without one that
// they doubt will come, which saves nothing.
import locale
import ../../share/content { TargetPercent }
import ../../share/parts { Part }
import ../../share/trial { Step }
import ../../src/reports { Report, ReportedPart }
import ./findings { FindingNote }
import ./wording

pub view FewestList(report: Report, target: TargetPercent, on.record: Part) {
  var left_out = List<Text>()
  live left_out_numbers = report.parts
    .filter(it => it.finding.status is not (:local | :outside) and @left_out.has(it.part.id))
    .map(it => Text(it.part.details.number))

  <section class="fewest">
    <hgroup>
      <h2>"The fewest statements that could settle it"</h2>
      <p>
        "Each has to name a country in the region, and be in force on {locale.date(report.summary.details.ships_on)}."
      </p>
    </hgroup>
    if not @left_out_numbers.is_empty() {
      <div class="row trial">
        <p>"Trying it without {locale.list(@left_out_numbers)}."</p>
        <button class="link" on.click={@left_out = []}>"Start over"</button>
      </div>
    }
    if trial.steps(report.lines, target, @left_out) is some(found) {
      <ol class="steps">
        for step in found key step.line.part_id {
          reported = part_for(report, step)
          <StepRow
            step={step}
            reported={reported}
            report={report}
            target={target}
            on.record={on.record(reported.part)}
            on.leave_out={@left_out.push(step.line.part_id)}
          />
        }
      </ol>
    } else {
      <p class="empty">"The other missing statements wouldn't reach the target."</p>
    }
  </section>
}

fn part_for(report: Report, step: Step) -> ReportedPart {
  report.parts.first_where(it => it.part.id == step.line.part_id)
    else panic("each line is a part's")
}

view StepRow(
  step: Step,
  reported: ReportedPart,
  report: Report,
  target: TargetPercent,
  on.record,
  on.leave_out,
) {
  live part = reported.part.details

  <li>
    <div class="two-lines what">
      <b>"{@part.number} {@part.description}"</b><small>{@part.supplier}</small>
    </div>
    <FindingNote reported={reported}/>
    <div class="two-lines gain">
      <b class.success={step.share_after >= target}>"to {step.share_after}%"</b>
      <small>"adds {wording.cost(@part.cost(), report.summary.details.currency)}"</small>
    </div>
    <div class="row">
      if step.is_essential {
        <span class="badge">"Can't pass without it"</span>
      } else {
        <button class="small" aria-label="Try without {@part.number}" on.click={on.leave_out()}>
          "Try without"
        </button>
      }
      if report.may_record {
        <button class="small primary" aria-label="Record {@part.number}" on.click={on.record()}>
          "Record"
        </button>
      }
    </div>
  </li>
}
