// The form in which an analyst sets an assembly's target.
import editing { Draft }
import ../../src/regions { ListedRegion }
import ../../src/summaries { Summary }
import ../../src/targets
import ./forms { FormButtons, FormDialog }
import ./layout { Field }

pub view TargetDialog(summary: Summary, on.close) {
  live choices = Server.regions.list()

  if @choices is some(choices) {
    <FormDialog title="Target for {summary.details.name}" on.close={on.close()}>
      <TargetForm summary={summary} choices={choices} on.close={on.close()}/>
    </FormDialog>
  }
}

view TargetForm(summary: Summary, choices: [ListedRegion], on.close) {
  var draft = Draft.of(summary.goal?.target)

  <form
    edits={edit @draft}
    key={summary.id}
    on.submit={
      await Server.targets.set(summary.id, form)
      on.close()
    }
  >
    if choices.is_empty() {
      <p>"There are no regions yet. " <a href="/regions">"Add one first."</a></p>
    }
    <div class="pair">
      <div>
        <label>
          "Region"
          <select value={edit @draft.region_id} required>
            <option value="">"Choose…"</option>
            for listed in choices { <option value={listed.id}>{listed.region.name}</option> }
          </select>
        </label>
      </div>
      <Field
        label="Local share of cost (%)"
        inputmode="decimal"
        value={edit @draft.percent}
        required
      />
    </div>
    <FormButtons submit="Save target" on.cancel={on.close()}/>
  </form>
}
