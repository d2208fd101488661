// The analysts' worklist, with a card for each supplier who owes statements.
import icons { Icon }
import locale
import extra/data_table/pagination { Pagination }
import widgets/tabs
import ../../src/owed { Debtor, OwedPart, Scope }
import ./layout { Shell }
import ./letter_form { LetterDialog, Start }
import ./request_form { piece_of, RequestDialog }
import ./statement_form { RecordDialog, Wanted }
import ./wording

table scope_label(scope: Scope) -> Str {
  :deciding   => "Could settle a verdict"
  :everything => "Everything owed"
  :suppliers  => "Fewest suppliers"
}

table mark(scope: Scope) -> Str {
  :deciding or :everything => "Among its fewest"
  :suppliers               => "Among its fewest suppliers"
}

view OwedScreen(
  edit scope: Scope = :deciding,
  edit search: Text = "",
  edit page: Int = 1,
) at "/owed" in Shell {
  live worklist = await Server.owed.worklist(@scope, @search, @page)
  var recording: Wanted? = none
  var asking: Debtor? = none
  var letter: Start? = none

  <title>"Still owed"</title>
  <header>
    <hgroup>
      <h1>"Still owed"</h1>
      <p>
        "{wording.statements(@worklist.part_count)} from {@worklist.debtor_count.with_noun("supplier", "suppliers")}, most urgent first"
      </p>
    </hgroup>
    <div>
      <input
        type="search"
        aria-label="Supplier or part"
        placeholder="Supplier or part"
        value={edit @search}
        on.input={@page = 1}
      />
    </div>
  </header>
  <tabs.Tabs
    id="scope"
    aria-label="Which statements"
    items={Scope.all}
    selected={@scope}
    on.select={(@scope, @page) = (value, 1)}
  >
    view label(choice) { {scope_label(choice)} }
  </tabs.Tabs>
  <tabs.Panel id="scope" class="stack">
    if @worklist.debtors.is_empty() { <p class="empty">"There's nothing to chase here."</p> }
    for debtor in @worklist.debtors {
      <article class="card stack debtor">
        <div class="row">
          <h2>{debtor.name}</h2>
          if debtor.parts.size < debtor.part_count {
            <span class="muted piece">"Showing {piece_of(debtor)}"</span>
          }
          <button class="small end" aria-label="Ask {debtor.name}" on.click={@asking = debtor}>
            <Icon name={icons.mail}/>"Write a request"
          </button>
          <button
            class="small"
            aria-label="Record a letter from {debtor.name}"
            on.click={@letter = letter_from(debtor)}
          >
            <Icon name={icons.files}/>"Record a letter"
          </button>
        </div>
        <ul class="list">
          for part in debtor.parts {
            <OwedRow part={part} scope={@scope} on.record={@recording = value}/>
          }
        </ul>
      </article>
    }
    if @worklist.page_count > 1 {
      <Pagination
        page={@page.clamp(1, @worklist.page_count)}
        page_count={@worklist.page_count}
        on.change={@page = value}
      />
    }
  </tabs.Panel>
  if @recording is some(wanted) {
    <RecordDialog wanted={wanted} on.close={@recording = none}/>
  }
  if @asking is some(debtor) {
    <RequestDialog debtor={debtor} on.close={@asking = none}/>
  }
  if @letter is some(start) {
    <LetterDialog start={start} on.close={@letter = none}/>
  }
}

fn letter_from(debtor: Debtor) -> Start {
  Start {
    supplier: debtor.name,
    lines: debtor.parts.map(part => (Text(part.number), "")),
    valid_from: wording.today,
    needed_on: debtor.parts.flat_map(part => part.waiting.map(it => it.ships_on)),
  }
}

view OwedRow(part: OwedPart, scope: Scope, on.record: Wanted) {
  live wanted = Wanted {
    supplier: part.supplier,
    part_number: part.number,
    needed_on: part.waiting.map(it => it.ships_on),
  }

  <li>
    <div class="two-lines"><b>{part.number}</b><small>{part.description}</small></div>
    <div class="waiting">
      for assembly in part.waiting {
        <div>
          <a href="/assemblies/{assembly.id}">{assembly.name}</a>
          <span class="muted">" ships {locale.date(assembly.ships_on)} "</span>
          if assembly.is_deciding { <span class="badge warning">{mark(scope)}</span> }
        </div>
      }
    </div>
    <span class="muted asked">
      if part.asked_at is some(at) { "Asked {locale.moment_date(at)}" } else { "Not asked yet" }
    </span>
    <button class="small primary" aria-label="Record {part.number}" on.click={on.record(@wanted)}>
      "Record"
    </button>
  </li>
}
