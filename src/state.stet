// What the server saves, and the rules that it follows. Rows are held in memory, and each change is
// synced to a log on disk before the reply is sent.
import time { Date }
import server/members
import server/private_rows { Private }
import server/saved_state
import server/store
import ../share/content { TargetPercent }
import ../share/countries { Country }
import ../share/money { Currency }
import ../share/naming { Name, SourceKey }
import ../share/parts { Parts }
import ./evidence { Statement }
import ./roles { Role }

// A form shows the message that follows each `where`.
pub type UserName = Text
  where not it.is_blank() and it.char_count() <= 100, "Enter a name of up to 100 characters."

pub data Team { name: Name }

// One person's place on one team.
pub data Place { since: Moment }

pub data Details { name: Name, ships_on: Date, currency: Currency = :usd }

// `revision` goes up with each change.
pub data Assembly { details: Details, parts: Parts, revision: Int = 1 }

pub data AssemblyIndexes { team: store.Index<Text> }

pub AssemblyIndexes is store.Indexes<Text, Private<Assembly>> {
  fn add_keys(edit self, _id: Text, stored: Private<Assembly>) { @team.add(stored.owner) }
}

// Something that an analyst has decided, and who was the last to change it.
pub data Decided<T> { value: T, analyst_id: Text }

pub data Region { name: Name, countries: List<Country> }
  where not countries.is_empty(), "Choose at least one country."

pub data Target { region_id: Text, percent: TargetPercent }
pub data TargetIndexes { region: store.Index<Text> }

pub TargetIndexes is store.Indexes<Text, Decided<Target>> {
  fn add_keys(edit self, _id: Text, target: Decided<Target>) { @region.add(target.value.region_id) }
}

pub data StatementIndexes { source: store.Index<SourceKey> }

pub StatementIndexes is store.Indexes<Text, Statement> {
  fn add_keys(edit self, _id: Text, statement: Statement) {
    @source.add(statement.declared.source())
  }
}

pub type State {
  // By user id. Show these to others, and not email addresses.
  pub names: store.Table<Text, UserName> = store.Table(),
  pub teams: store.Table<Text, Team> = store.Table(),
  pub places: store.Table<(Text, Text), Place> = store.Table(),  // by team and user

  // Each is owned by its team.
  pub assemblies: store.Table<Text, Private<Assembly>, store.InMemory, AssemblyIndexes> =
    store.Table(),
  pub regions: store.Table<Text, Decided<Region>> = store.Table(),

  // By assembly. These are kept apart from what a team can change.
  pub targets: store.Table<Text, Decided<Target>, store.InMemory, TargetIndexes> = store.Table(),
  pub statements: store.Table<Text, Statement, store.InMemory, StatementIndexes> = store.Table(),

  // When a part's statement was asked for, if none has come since.
  pub requests: store.Table<SourceKey, Decided<Moment>> = store.Table(),
}

pub State is store.Tables

pub const database = saved_state.Database<State>.new()

// Users sign in with an email address that they've shown is theirs. Their session is in a cookie.
pub const store_options: saved_state.Options = saved_state.Options {
  members: members.Options {
    token_transport: :cookie,
    names: :confirmed_emails,
    // So that an admin who leaves can be removed by another.
    top_role: Role.admin.rank(),
  },
}

pub State is saved_state.Stored {
  keeps_members = true
  keeps_jobs = true
  staff_role = Role.admin.rank()  // The lowest rank for an export that takes `Staff`.

  // This runs after every change, whichever mutation, job or sign-up made it. If a rule is broken,
  // nothing is saved.
  fn rules(before: State, after: State, edit tx: saved_state.Tx) {
    // A new table won't compile until it's listed here. Give it a rule, or write `name: _`.
    State { names, teams, places, assemblies, regions, targets, statements, requests } = after

    only_own_name = names.all_changes(before.names, (member_id, _, _) => member_id == tx.user_id)
    tx.guard_rule(
      "only an admin can set someone else's name",
      only_own_name or tx.role >= Role.admin.rank(),
    )

    teams_are_unchanged = teams.all_changes(before.teams, (_, _, _) => false)
      and places.all_changes(before.places, (_, _, _) => false)
    kept_teams = tx.keeps_rule(
      "only an admin changes a team",
      tx.role >= Role.admin.rank() or teams_are_unchanged,
    )
    proved require kept_teams

    only_own_assemblies = assemblies.all_old_rows(
      before.assemblies,
      stored => before.is_on_team(tx.user_id, stored.owner),
    )
      and assemblies.all_new_values(
        before.assemblies,
        stored => stored.owner,
        team_id => before.is_on_team(tx.user_id, team_id),
      )
    kept_assemblies = tx.keeps_rule("only its team changes an assembly", only_own_assemblies)
    proved require kept_assemblies

    are_sound = assemblies.all_changes(before.assemblies, (_, old_row, new_row) => {
      stored = new_row else return true
      reader = private_rows.read_as(stored.owner)
      assembly = stored.read(reader) else panic("that's its owner's reader")
      old_date = old_row?.read(reader)?.details.ships_on
      parts.first_repeat(assembly.parts) is none
        and (assembly.details.ships_on == old_date
          or assembly.details.ships_on >= time.date(tx.now))
    })

    tx.guard_rule("no assembly lists a part twice, or is backdated", are_sound)

    is_analyst = tx.role == Role.analyst.rank()
    goals_are_unchanged = regions.all_changes(before.regions, (_, _, _) => false)
      and targets.all_changes(
        before.targets,
        (id, _, target) => target is none and not assemblies.has(id),
      )
    kept_goals = tx.keeps_rule(
      "only an analyst defines a region or sets a target",
      is_analyst or goals_are_unchanged,
    )
    proved require kept_goals

    statements_are_unchanged = statements.all_changes(before.statements, (_, _, _) => false)
      and requests.all_changes(before.requests, (_, _, _) => false)
    kept_statements = tx.keeps_rule(
      "only an analyst asks for, records or withdraws a statement",
      is_analyst or statements_are_unchanged,
    )
    proved require kept_statements

    record_is_true = statements.all_changes(before.statements, (_, was, now) => match (was, now) {
      (_, none) => false
      (none, some(added)) => added.analyst_id == tx.user_id and added.withdrawal is none
      (some(earlier), some(later)) => earlier == Statement { ..later, withdrawal: none }
        and later.withdrawal?.analyst_id == tx.user_id
    })

    kept_record = tx.keeps_rule("a statement is signed, and can only be withdrawn", record_is_true)
    proved require kept_record
  }
}

pub fn State.is_on_team(self, user_id: Str, team_id: Str) -> Bool {
  @places.has((team_id, user_id))
}

pub fn State.team_name(self, team_id: Str) -> Text {
  @teams.get(team_id)?.name else panic("a team is never removed")
}

pub fn State.statements_for(self, source: SourceKey) -> List<Statement> {
  @statements.all_with_key(it => it.source, source).values()
}
