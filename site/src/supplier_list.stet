// The fewest suppliers who could settle an assembly. As with the statements, people can try the
// list without one, which saves nothing.
import ../../share/content { TargetPercent }
import ../../share/money { Currency }
import ../../share/naming
import ../../share/parts { PartDetails }
import ../../share/suppliers
import ../../share/trial { Step }
import ../../src/reports { Report }
import ./folding { FoldedList }
import ./step_widgets { Gain, TrialNote, TryWithout }
import ./wording

pub view SupplierList(report: Report, target: TargetPercent, edit is_open: Bool) {
  var left_out = List<Text>()  // their keys
  live keys = report.parts.map(it => naming.key(it.part.details.supplier))
  live lines = suppliers.under_keys(report.lines, @keys)
  live owed = owed_parts(report, @keys)
  live left_out_names =
    @left_out.filter_map(key => @owed.get(key).map(listed => Text(listed[0].supplier)))

  <section class="fewest-suppliers">
    <hgroup>
      <h2>"The fewest suppliers who could settle it"</h2>
      <p>"Each has to declare all of the parts that it owes here as local."</p>
    </hgroup>
    <TrialNote names={@left_out_names} on.reset={@left_out = []}/>
    if suppliers.steps(@lines, target, @left_out) is some(found) {
      <FoldedList steps={found} noun="suppliers" is_open={edit @is_open} class="supplier-steps">
        view row(step) {
          <SupplierRow
            step={step}
            owed={@owed.get(step.line.id) else panic("a listed supplier owes something")}
            target={target}
            currency={report.summary.details.currency}
            on.leave_out={@left_out.push(step.line.id)}
          />
        }
      </FoldedList>
    } else {
      <p class="empty">"The other suppliers wouldn't reach the target."</p>
    }
  </section>
}

// By their supplier's key.
fn owed_parts(report: Report, keys: [Text]) -> Map<Text, List<PartDetails>> {
  var owed = Map<Text, List<PartDetails>>()
  for i, line in report.lines {
    if line.standing is :owed {
      owed.get_or_insert(keys[i], []).push(report.parts[i].part.details)
    }
  }

  owed
}

view SupplierRow(
  step: Step,
  owed: List<PartDetails>,
  target: TargetPercent,
  currency: Currency,
  on.leave_out,
) {
  <li>
    <div class="two-lines what">
      <b>{owed[0].supplier}</b><small>{owed.size.with_noun("part", "parts")}</small>
    </div>
    <ul class="owed-parts">
      for part in owed key part.number {
        <li>"{part.number} "<small class="muted">{wording.cost(part.cost(), currency)}</small></li>
      }
    </ul>
    <Gain step={step} target={target} currency={currency}/>
    <div class="row">
      <TryWithout step={step} name={owed[0].supplier} on.leave_out={on.leave_out()}/>
    </div>
  </li>
}
