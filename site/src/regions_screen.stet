// The analysts' list of trade regions.
import calls
import editing { Draft }
import widgets/combobox { MultiSelect }
import widgets/dialog
import ../../share/countries { Country }
import ../../src/regions { ListedRegion, Region }
import ./country_search { country_option, more_countries_matching }
import ./forms { FormButtons, FormDialog }
import ./layout { Field, Shell }

// These only fill in the form, so an analyst can follow a change in who belongs.
table Preset | label: Str       | codes: Str {
  usmca      | "USMCA"          | "CA MX US"
  eu         | "European Union" | "AT BE BG HR CY CZ DK EE FI FR DE GR HU IE IT LV LT LU MT NL PL PT RO SK SI ES SE"
}

fn Preset.region(self) -> Region {
  Region { name: @label, countries: @codes.words().list().filter_map(code => Country.of(code)) }
}

view RegionsScreen() at "/regions" in Shell {
  live all_regions = await Server.regions.list()
  var is_adding = false

  <title>"Regions"</title>
  <header>
    <hgroup>
      <h1>"Regions"</h1>
      <p>"A part is local if its statement names one of the region's countries."</p>
    </hgroup>
    <button class="primary" on.click={@is_adding = true}>"New region"</button>
  </header>
  if @all_regions.is_empty() {
    <p class="empty">"Add a region, and then you can set targets for it."</p>
  }
  <div class="cards">
    for listed in @all_regions { <RegionCard listed={listed}/> }
  </div>
  if @is_adding { <NewRegionDialog on.close={@is_adding = false}/> }
}

view RegionCard(listed: ListedRegion) {
  live name = listed.region.name
  live decision = calls.deciding_on(listed)
  var is_editing = false

  <article class="card stack region">
    <div class="row">
      <h2>{@name}</h2>
      <button class="ghost small end" aria-label="Edit {@name}" on.click={@is_editing = true}>
        "Edit"
      </button>
      if listed.target_count == 0 {
        <button
          class="ghost small"
          aria-label="Delete {@name}"
          on.click={
            if await dialog.confirm("Delete {@name}?", accept: "Delete", is_destructive: true) {
              await Server.regions.delete(@decision.seen)
            }
          }
        >
          "Delete"
        </button>
      }
    </div>
    <p>{listed.region.countries.map(countries.name_of).sorted().join(", ")}</p>
    <small class="muted">
      "Defined by {listed.analyst} · used by {listed.target_count.with_noun("target", "targets")}"
    </small>
  </article>
  if @is_editing {
    <EditRegionDialog listed={listed} on.close={@is_editing = false}/>
  }
}

view NewRegionDialog(on.close) {
  var draft = Draft<Region>.blank()

  <FormDialog title="New region" on.close={on.close()}>
    <form
      edits={edit @draft}
      key={1}
      on.submit={
        _ = await Server.regions.add(form)
        on.close()
      }
    >
      <RegionFields region={edit @draft}/>
      <div class="row">
        <span class="muted">"Or start from"</span>
        for preset in Preset.all {
          <button type="button" class="small" on.click={@draft.set(preset.region())}>
            {preset.label}
          </button>
        }
      </div>
      <FormButtons submit="Add region" on.cancel={on.close()}/>
    </form>
  </FormDialog>
}

view EditRegionDialog(listed: ListedRegion, on.close) {
  var draft = Draft.of(listed.region)

  <FormDialog title="Edit the region" on.close={on.close()}>
    <form
      edits={edit @draft}
      key={listed.id}
      on.submit={
        await Server.regions.update(listed.id, form)
        on.close()
      }
    >
      <RegionFields region={edit @draft}/>
      if listed.target_count > 0 {
        <p class="alert warning">
          "Changing the countries may change the verdict on {listed.target_count.with_noun("assembly", "assemblies")}."
        </p>
      }
      <FormButtons submit="Save" on.cancel={on.close()}/>
    </form>
  </FormDialog>
}

view RegionFields(edit region: Draft<Region>) {
  var search = ""
  live chosen = @region.countries.value() else []

  <Field label="Name" value={edit @region.name} required/>
  <div class="labeled">
    <label for="countries">"Countries"</label>
    <MultiSelect
      id="countries"
      form-part={edit @region.countries}
      chosen={@chosen.map(country_option)}
      options={more_countries_matching(@search, @chosen)}
      on.search={@search = value}
      on.change={@region.countries.set(value.filter_map(option => Country.of(option.value)))}
    />
  </div>
}
