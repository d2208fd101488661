// The admins' list of product teams.
import avatar { Avatar }
import editing { Draft }
import icons { Icon }
import text_search
import widgets/combobox { Option, SearchableSelect }
import ../../src/people { Person }
import ../../src/teams { Team }
import ./forms { FormButtons, FormDialog }
import ./layout { Field, Shell }

view TeamsScreen() at "/teams" in Shell {
  live all_teams = await Server.teams.list()
  live everyone = await Server.people.list()

  <title>"Teams"</title>
  <header>
    <hgroup>
      <h1>"Teams"</h1>
      <p>"A team's assemblies and costs are seen only by its members and the analysts."</p>
    </hgroup>
    <form
      class="row"
      on.submit={
        _ = await Server.teams.add(form)
        form.reset()
      }
    >
      <div>
        <input name="name" aria-label="New team's name" placeholder="New team's name" required/>
      </div>
      <button class="primary">"Add team"</button>
    </form>
  </header>
  if @all_teams.is_empty() {
    <p class="empty">"Add a team, and then put people on it."</p>
  }
  <div class="cards">
    for team in @all_teams { <TeamCard team={team} everyone={@everyone}/> }
  </div>
}

view TeamCard(team: Team, everyone: [Person]) {
  var is_renaming = false

  <article class="card stack team">
    <div class="row">
      <h2>{team.name}</h2>
      <button
        class="ghost small end"
        aria-label="Rename {team.name}"
        on.click={@is_renaming = true}
      >
        "Rename"
      </button>
    </div>
    <ul class="list">
      for person in everyone if team.member_ids.has(person.id) {
        <Member team={team} person={person}/>
      }
      if team.member_ids.is_empty() { <li class="muted">"Nobody is on this team yet."</li> }
    </ul>
    <AddMemberForm team={team} everyone={everyone}/>
  </article>
  if @is_renaming {
    <RenameDialog team={team} on.close={@is_renaming = false}/>
  }
}

view Member(team: Team, person: Person) {
  <li>
    <Avatar name={person.name}/>
    <div>{person.name}<small>{person.email}</small></div>
    <button
      class="ghost icon small"
      aria-label="Take {person.name} off {team.name}"
      on.click={await Server.teams.remove_member(team.id, person.id)}
    >
      <Icon name={icons.x}/>
    </button>
  </li>
}

view AddMemberForm(team: Team, everyone: [Person]) {
  var search = ""
  live others = everyone
    .filter(person => not person.is_disabled and not team.member_ids.has(person.id))
    .map(person => Option { value: person.id, label: "{person.name} ({person.email})" })

  // allow(unchecked-edit): this only adds someone, and its field starts out blank.
  <form
    class="row add-member"
    on.submit={
      await Server.teams.add_member(team.id, form)
      form.reset()
    }
  >
    <div>
      <SearchableSelect
        name="person_id"
        aria-label="Person for {team.name}"
        placeholder="Find a person"
        required
        options={@others.filter(option => text_search.contains(option.label, @search))}
        on.search={@search = value}
      />
    </div>
    <button aria-label="Add to {team.name}">"Add"</button>
  </form>
}

view RenameDialog(team: Team, on.close) {
  var draft = Draft.of(team.name)

  <FormDialog title="Rename the team" on.close={on.close()}>
    <form
      edits={edit @draft}
      key={team.id}
      on.submit={
        await Server.teams.rename(team.id, form)
        on.close()
      }
    >
      <Field label="Name" value={edit @draft} required/>
      <FormButtons submit="Save" on.cancel={on.close()}/>
    </form>
  </FormDialog>
}
