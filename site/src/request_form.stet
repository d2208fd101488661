// A request for an analyst to send to a supplier.
import widgets/toasts
import ../../src/owed { Debtor }
import ./forms { FormDialog }
import ./wording

// This goes outside the company, so it names no assembly and no cost.
fn request_to(debtor: Debtor) -> Text {
  wanted = debtor.parts.map(
    part => "- {part.number}, valid on {wording.dates(part.waiting.map(it => it.ships_on))}"
  )
  """
    Dear {debtor.name},

    Please send us a statement of origin for each part below, giving its country of origin and the dates for which it's valid.

    {wanted.join("\n")}

    Thank you.
    """
}

// Says which of a supplier's parts are on this page.
pub fn piece_of(debtor: Debtor) -> Text {
  (first, last) = (debtor.earlier_count + 1, debtor.earlier_count + debtor.parts.size)
  "parts {first.with_commas()} to {last.with_commas()} of {debtor.part_count.with_commas()}"
}

pub view RequestDialog(debtor: Debtor, on.close) {
  fn copy_request() {
    is_copied = await Clipboard.write(request_to(debtor))
    toasts.show(
      if is_copied { "Copied." } else { "That didn't work. Select the text and copy it." }
    )
  }

  <FormDialog title="Request to {debtor.name}" on.close={on.close()}>
    <form
      on.submit={
        await Server.owed.mark_asked(debtor.name, debtor.parts.map(part => part.number))
        on.close()
      }
    >
      if debtor.parts.size < debtor.part_count {
        <p class="alert warning">
          "This asks for {piece_of(debtor)}. Ask for the rest from their own pages."
        </p>
      }
      <p class="request">{request_to(debtor)}</p>
      <p class="muted">
        "Send this from your own mail. Then mark it as asked, so that the teams can see."
      </p>
      <footer>
        <button type="button" on.click={on.close()}>"Cancel"</button>
        <button type="button" on.click={await copy_request()}>"Copy text"</button>
        <button class="primary">"Mark as asked"</button>
      </footer>
    </form>
  </FormDialog>
}
