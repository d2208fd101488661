// The forms that add an assembly and change one.
import editing { Draft }
import router
import ../../share/money { Currency }
import ../../src/assemblies { Details, OwnTeam }
import ./forms { FormButtons, FormDialog }
import ./layout { Field }

pub view NewAssemblyDialog(teams: [OwnTeam], on.close) {
  var draft = Draft<Details>.blank()

  <FormDialog title="New assembly" on.close={on.close()}>
    <form
      edits={edit @draft}
      key={1}
      on.submit={
        id = await Server.assemblies.add(form)
        router.push("/assemblies/{id}")
      }
    >
      <DetailsFields details={edit @draft}/>
      <label>
        "Team"
        <select name="team_id">
          for team in teams { <option value={team.id}>{team.name}</option> }
        </select>
      </label>
      <FormButtons submit="Add assembly" on.cancel={on.close()}/>
    </form>
  </FormDialog>
}

pub view EditAssemblyDialog(id: Str, details: Details, on.close) {
  var draft = Draft.of(details)

  <FormDialog title="Edit the assembly" on.close={on.close()}>
    <form
      edits={edit @draft}
      key={id}
      on.submit={
        await Server.assemblies.update(id, form)
        on.close()
      }
    >
      <DetailsFields details={edit @draft}/>
      if @draft.currency.value() != details.currency {
        <p class="alert warning">"The costs that are already listed won't be converted."</p>
      }
      <FormButtons submit="Save" on.cancel={on.close()}/>
    </form>
  </FormDialog>
}

view DetailsFields(edit details: Draft<Details>) {
  <Field label="Name" value={edit @details.name} required/>
  <div class="pair">
    <Field label="Shipping date" type="date" value={edit @details.ships_on} required/>
    <label>
      "Currency"
      <select value={edit @details.currency}>
        for currency in Currency.all { <option value={currency.name}>{currency.code}</option> }
      </select>
    </label>
  </div>
}
