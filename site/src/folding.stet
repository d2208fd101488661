// Keeps a long list of steps to its first rows until someone asks for the rest.
import ../../share/trial { Step }

const first_rows = 10

// How many rows to draw, and the words on the button below them, if there is one.
data Fold { shown: Int, button: Text? }

fn fold(count: Size, is_open: Bool) -> Fold {
  claim result.shown == if is_open { count } else { min(count, 10) }
  claim (result.button is none) == (count <= 10)

  // Nobody takes the rows that they see for all that's needed.
  claim result.shown == count or result.button == "Show all {count}"

  if count <= first_rows {
    Fold { shown: count, button: none }
  } else if is_open {
    Fold { shown: count, button: "Show the first {first_rows}" }
  } else {
    Fold { shown: first_rows, button: "Show all {count}" }
  }
}

// `noun` tells one list's button from another's, for a screen reader.
pub view FoldedList(steps: List<Step>, noun: Str, edit is_open: Bool, row: view(Step), ...ol) {
  live folded = fold(steps.size, @is_open)

  fn toggle() {
    @is_open = not @is_open

    // Folding a long list would otherwise leave the person far below it.
    if not @is_open { Window.scroll_into_view("fold-{noun}") }
  }

  <ol ...>
    for step in steps[..@folded.shown] key step.line.id { row(step) }
  </ol>
  if @folded.button is some(words) {
    <button id="fold-{noun}" class="fold" aria-label="{words} {noun}" on.click={toggle()}>
      {words}
    </button>
  }
}
