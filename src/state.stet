// What the server saves, and the rules that it follows. Rows are held in memory, and each change is
// synced to a log on disk before the reply is sent.
import time { Date }
import server/members
import server/private_rows { Private }
import server/saved_state
import server/store
import ../share/content { TargetPercent }
import ../share/countries { Country }
import ../share/money { Currency }
import ../share/naming { Name, SourceKey }
import ../share/parts { Parts }
import ./evidence { Letter, Statement }
import ./invariants
import ./roles { Role }
import ./rules

// A form shows the message that follows each `where`.
pub type UserName = Text
  where not it.is_blank() and it.char_count() <= 100, "Enter a name of up to 100 characters."

pub data Team { name: Name }

// One person's place on one team.
pub data Place { since: Moment }

pub data Details { name: Name, ships_on: Date, currency: Currency = :usd }

// `revision` goes up with each change. `sources` has each part's key, since one team's names can
// take seconds to make keys of, which is too long to spend on every read.
pub type Assembly {
  pub readonly details: Details,
  pub readonly parts: Parts,
  pub readonly revision: Int,
  pub readonly sources: List<SourceKey>,
} where sources == parts.map(part => part.details.source())

pub fn Assembly.new(take details: Details, take parts: Parts, revision: Int = 1) -> Assembly {
  claim identical(result.details, details) and identical(result.parts, parts)

  sources = parts.map(part => part.details.source())

  // allow(slow-guard): as a claim, the rule would keep the prover from following the store's rows.
  Assembly { details, parts, revision, sources }
}

// The keys aren't saved, so they can't go stale when a release compares names in a new way.
pub data SavedAssembly { details: Details, parts: Parts, revision: Int = 1 }

pub Assembly is StandIn {
  fn stand_in(self) -> SavedAssembly {
    SavedAssembly { details: @details, parts: @parts, revision: @revision }
  }

  fn from_stand_in(take saved: SavedAssembly) -> Assembly? {
    Assembly(saved.details, saved.parts, saved.revision)
  }
}

// For each team. One that had more before there was a limit keeps them.
pub const max_assemblies = 200

pub data AssemblyIndexes { team: store.Index<Text> }

pub AssemblyIndexes is store.Indexes<Text, Private<Assembly>> {
  fn add_keys(edit self, _id: Text, stored: Private<Assembly>) { @team.add(stored.owner) }
}

// Something that an analyst has decided, and who was the last to change it.
pub data Decided<T> { value: T, analyst_id: Text }

pub data Region { name: Name, countries: List<Country> }
  where not countries.is_empty(), "Choose at least one country."

pub data Target { region_id: Text, percent: TargetPercent }
pub data TargetIndexes { region: store.Index<Text> }

pub TargetIndexes is store.Indexes<Text, Decided<Target>> {
  fn add_keys(edit self, _id: Text, target: Decided<Target>) { @region.add(target.value.region_id) }
}

// `remaining` has a letter's lines that aren't withdrawn.
pub data StatementIndexes {
  source: store.Index<SourceKey>,
  letter: store.Index<Text>,
  remaining: store.Index<Text>,
}

pub StatementIndexes is store.Indexes<Text, Statement> {
  fn add_keys(edit self, _id: Text, statement: Statement) {
    @source.add(statement.declared.source())
    letter_id = statement.letter_id else return
    @letter.add(letter_id)
    if statement.withdrawal is none { @remaining.add(letter_id) }
  }
}

// When a part's statement was asked for, if none has come since.
pub type Requests = store.Table<SourceKey, Decided<Moment>, store.InMemory, RequestIndexes>

// A row has the key that its release made, and several of those may now be one part's. So requests
// are found by this index, and never by their own keys.
pub data RequestIndexes { source: store.Index<SourceKey> }

pub RequestIndexes is store.Indexes<SourceKey, Decided<Moment>> {
  fn add_keys(edit self, saved: SourceKey, _request: Decided<Moment>) {
    @source.add(naming.source_key(saved.0, saved.1))
  }
}

pub fn clear_requests(edit requests: Requests, source: SourceKey) {
  for saved in requests.all_with_key(it => it.source, source).keys() { requests.remove(saved) }
}

pub type State {
  // By user id. Show these to others, and not email addresses.
  pub names: store.Table<Text, UserName> = store.Table(),
  pub teams: store.Table<Text, Team> = store.Table(),
  pub places: store.Table<(Text, Text), Place> = store.Table(),  // by team and user

  // Each is owned by its team.
  pub assemblies: store.Table<Text, Private<Assembly>, store.InMemory, AssemblyIndexes> =
    store.Table(),
  pub regions: store.Table<Text, Decided<Region>> = store.Table(),

  // By assembly. These are kept apart from what a team can change.
  pub targets: store.Table<Text, Decided<Target>, store.InMemory, TargetIndexes> = store.Table(),
  pub statements: store.Table<Text, Statement, store.InMemory, StatementIndexes> = store.Table(),
  pub letters: store.Table<Text, Letter> = store.Table(),
  pub requests: Requests = store.Table(),
}

pub State is store.Tables

pub const database = saved_state.Database<State>.new()

// Users sign in with an email address that they've shown is theirs. Their session is in a cookie.
pub const store_options: saved_state.Options = saved_state.Options {
  members: members.Options {
    token_transport: :cookie,
    names: :confirmed_emails,
    // So that an admin who leaves can be removed by another.
    top_role: Role.admin.rank(),
  },
}

pub State is saved_state.Stored {
  keeps_members = true
  keeps_jobs = true
  staff_role = Role.admin.rank()  // The lowest rank for an export that takes `Staff`.

  // This runs after every change, whichever mutation, job or sign-up made it. If a rule is broken,
  // nothing is saved. Each `proved require` has to be written out here, where it's left for every
  // route to prove. In a helper it would have to be true of any change at all.
  fn rules(before: State, after: State, edit tx: saved_state.Tx) {
    // A new table won't compile until it's listed here. Give it a rule in rules.stet.
    State {
      names: _,
      teams: _,
      places: _,
      assemblies: _,
      regions: _,
      targets: _,
      statements: _,
      letters: _,
      requests: _,
    } = after

    kept_teams = tx.keeps_rule(
      "only an admin changes a team",
      rules.only_admins_change_teams(before, after, tx),
    )
    proved require kept_teams

    kept_assemblies = tx.keeps_rule(
      "only its team changes an assembly",
      rules.only_owners_change_assemblies(before, after, tx),
    )
    proved require kept_assemblies

    kept_limit = tx.keeps_rule(
      "no assembly takes its team over the limit",
      rules.teams_stay_within_limit(before, after),
    )
    proved require kept_limit

    kept_goals = tx.keeps_rule(
      "only an analyst defines a region or sets a target",
      rules.only_analysts_set_goals(before, after, tx),
    )
    proved require kept_goals

    kept_statements = tx.keeps_rule(
      "only an analyst asks for, records or withdraws a statement",
      rules.only_analysts_file_statements(before, after, tx),
    )
    proved require kept_statements

    kept_record = tx.keeps_rule(
      "a statement is signed, and can only be withdrawn",
      rules.statements_stay_as_signed(before, after, tx),
    )
    proved require kept_record

    kept_letters = tx.keeps_rule(
      "a letter is signed, and never changes",
      rules.letters_stay_as_signed(before, after, tx),
    )
    proved require kept_letters

    kept_whole = tx.keeps_rule("a letter is recorded whole", rules.letters_are_whole(before, after))
    proved require kept_whole

    kept_names = tx.keeps_rule(
      "only an admin can set someone else's name",
      rules.only_admins_name_others(before, after, tx),
    )
    proved require kept_names

    kept_dates =
      tx.keeps_rule("no assembly is backdated", rules.none_is_backdated(before, after, tx))
    proved require kept_dates

    kept_parts = tx.keeps_rule(
      "no part changes after its shipping date",
      rules.locked_parts_stay(before, after, tx),
    )
    proved require kept_parts

    kept_visible = tx.keeps_rule(
      "no name is entered that can't be seen",
      rules.new_names_can_be_seen(before, after),
    )
    proved require kept_visible
  }

  // This runs after every change too, and on all the rows when a new release starts.
  fn invariants(before: State, after: State, edit checks: saved_state.Checks) {
    kept_teams = checks.keeps_rule("a team is never removed", invariants.teams_stay(before, after))
    proved require kept_teams

    kept_places =
      checks.keeps_rule("a place's team exists", invariants.places_have_teams(before, after))
    proved require kept_places

    kept_regions =
      checks.keeps_rule("a target's region exists", invariants.targets_have_regions(before, after))
    proved require kept_regions

    kept_targets = checks.keeps_rule(
      "a target's assembly exists",
      invariants.targets_have_assemblies(before, after),
    )
    proved require kept_targets

    kept_statements = checks.keeps_rule(
      "no statement on file has a twin, or contradicts another",
      invariants.statements_agree(before, after),
    )
    proved require kept_statements

    are_distinct = after.assemblies.all_changes(before.assemblies, (_, _, new_row) => {
      stored = new_row else return true
      stored.read(private_rows.read_as(stored.owner)) is some(assembly)
        and invariants.lists_each_part_once(assembly)
    })

    checks.guard_rule("no assembly lists a part twice", are_distinct)
    checks.guard_rule("no two teams have one name", invariants.team_names_differ(before, after))
    checks.guard_rule("no two regions have one name", invariants.region_names_differ(before, after))

    // A mutation only keeps this if each place's team existed already, so its proof is below.
    checks.guard_rule("an assembly's team exists", invariants.assemblies_have_teams(before, after))

    proved require if invariants.has_no_loose_ends(before) and checks.have_passed() {
      invariants.has_no_loose_ends(after)
    }
  }
}

pub fn State.is_on_team(self, user_id: Str, team_id: Str) -> Bool {
  @places.has((team_id, user_id))
}

pub fn State.team_name(self, team_id: Str) -> Text {
  @teams.get(team_id)?.name else panic("a team is never removed")
}

pub fn State.asked_at(self, source: SourceKey) -> Moment? {
  @requests.all_with_key(it => it.source, source).values().map(request => request.value).max()
}

// Whether `found` has every statement that has been recorded for this part, and nothing else.
pub spec fn State.has_on_record(self, source: SourceKey, found: [Statement]) -> Bool {
  has_only_those = every statement in found {
    (any id: Text { @statements.row(id) == statement }) and statement.declared.source() == source
  }

  has_only_those and every id: Text {
    if @statements.row(id) is some(statement) and statement.declared.source() == source {
      found.has(statement)
    }
  }
}

pub fn State.statements_for(self, source: SourceKey) -> List<Statement> {
  claim @has_on_record(source, result)

  @statements.all_with_key(it => it.source, source).values()
}

pub spec fn State.line_count(self, letter_id: Text) -> Int {
  @statements.sum(statement => if statement.letter_id == letter_id { 1 } else { 0 })
}

// Whether none of a letter's statements is in force on any day.
pub spec fn State.counts_for_nothing(self, letter_id: Str) -> Bool {
  every id: Text, day: Date {
    if @statements.row(id) is some(statement) and statement.letter_id == letter_id {
      not evidence.is_in_force(statement, day)
    }
  }
}

// A letter is withdrawn once this is 0.
pub fn State.remaining_count(self, letter_id: Str) -> Int {
  claim if result == 0 { @counts_for_nothing(letter_id) }

  @statements.count_by(it => it.remaining, letter_id)
}
