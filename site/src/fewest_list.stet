// The fewest statements that would settle an assembly. People can try the list without one that
// they doubt will come, which saves nothing.
import locale
import ../../share/content { Line, Percent, TargetPercent }
import ../../share/fewest
import ../../share/parts { Part }
import ../../src/reports { Report, ReportedPart }
import ./findings { FindingNote }
import ./wording

// `share_after` is the proven share with this statement and those above it.
data Step { key id: Text, reported: ReportedPart, share_after: Percent, is_essential: Bool }

fn steps(report: Report, target: TargetPercent, left_out: [Text]) -> List<Step>? {
  lines = report.lines.map(line => {
    if line.standing is :owed and left_out.has(line.part_id) {
      Line { ..line, standing: :outside }
    } else {
      line
    }
  })

  split = content.split(lines)
  var found = List<Step>(), proven = split.local
  for line in try fewest.to_pass(lines, target) {
    proven += line.cost
    found.push(Step {
      id: line.part_id,
      reported: report.parts.first_where(it => it.part.id == line.part_id)
        else panic("each line is a part's"),
      share_after: split.share(proven),
      is_essential: split.owed - line.cost < split.shortfall(target),
    })
  }

  found
}

pub view FewestList(report: Report, target: TargetPercent, on.record: Part) {
  var left_out = List<Text>()
  live left_out_numbers = report.parts
    .filter(it => it.finding.status is not (:local | :outside) and @left_out.has(it.part.id))
    .map(it => Text(it.part.details.number))

  <section class="fewest">
    <hgroup>
      <h2>"The fewest statements that could settle it"</h2>
      <p>
        "Each has to name a country in the region, and be in force on {locale.date(report.summary.details.ships_on)}."
      </p>
    </hgroup>
    if not @left_out_numbers.is_empty() {
      <div class="row trial">
        <p>"Trying it without {locale.list(@left_out_numbers)}."</p>
        <button class="link" on.click={@left_out = []}>"Start over"</button>
      </div>
    }
    if steps(report, target, @left_out) is some(found) {
      <ol class="steps">
        for step in found {
          <StepRow
            step={step}
            report={report}
            target={target}
            on.record={on.record(step.reported.part)}
            on.leave_out={@left_out.push(step.id)}
          />
        }
      </ol>
    } else {
      <p class="empty">"The other missing statements wouldn't reach the target."</p>
    }
  </section>
}

view StepRow(step: Step, report: Report, target: TargetPercent, on.record, on.leave_out) {
  live part = step.reported.part.details

  <li>
    <div class="two-lines what">
      <b>"{@part.number} {@part.description}"</b><small>{@part.supplier}</small>
    </div>
    <FindingNote reported={step.reported}/>
    <div class="two-lines gain">
      <b class.success={step.share_after >= target}>"to {step.share_after}%"</b>
      <small>"adds {wording.cost(@part.cost(), report.summary.details.currency)}"</small>
    </div>
    <div class="row">
      if step.is_essential {
        <span class="badge">"Can't pass without it"</span>
      } else {
        <button class="small" aria-label="Try without {@part.number}" on.click={on.leave_out()}>
          "Try without"
        </button>
      }
      if report.may_record {
        <button class="small primary" aria-label="Record {@part.number}" on.click={on.record()}>
          "Record"
        </button>
      }
    </div>
  </li>
}
