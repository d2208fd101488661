// The admins' list of product teams.
import ../../src/teams { Team }
import ./layout { Shell }

view TeamsScreen() at "/teams" in Shell {
  live all_teams = await Server.teams.list()

  <title>"Teams"</title>
  <header>
    <hgroup>
      <h1>"Teams"</h1>
      <p>"A team's assemblies and costs are seen only by its members and the analysts."</p>
    </hgroup>
    <form
      class="row"
      on.submit={
        _ = await Server.teams.add(form)
        form.reset()
      }
    >
      <div>
        <input name="name" aria-label="New team's name" placeholder="New team's name" required/>
      </div>
      <button class="primary">"Add team"</button>
    </form>
  </header>
  if @all_teams.is_empty() {
    <p class="empty">"Add a team, and then put people on it."</p>
  }
  <div class="cards">
    for team in @all_teams { <TeamCard team={team}/> }
  </div>
}

view TeamCard(team: Team) {
  <article class="card stack team">
    <h2>{team.name}</h2>
  </article>
}
