// The pieces that forms share.
import calls
import uploads { FileButton }
import widgets/dialog

// A click outside doesn't close this, since it may hold a lot of typing.
pub view FormDialog(title: Str, on.close, children: view()) {
  <dialog.AlertDialog class="form-dialog" aria-label={title} on.close={on.close()}>
    <h2>{title}</h2>
    children()
  </dialog.AlertDialog>
}

pub view FormButtons(submit: Str, on.cancel) {
  <footer>
    <button type="button" on.click={on.cancel()}>"Cancel"</button>
    <button class="primary">{submit}</button>
  </footer>
}

// Cells that are pasted from a spreadsheet, or loaded from a file.
pub view SheetField(edit text: Text, placeholder: Str) {
  fn load(file: File) {
    @text = await Files.read_text(file)
      else fail calls.invalid("That file can't be read. Save it as “CSV UTF-8”.")
  }

  <label for="cells">"Cells from a spreadsheet, with their headings"</label>
  <textarea
    id="cells"
    class="cells"
    placeholder={placeholder}
    value={edit @text}
    required
  ></textarea>
  <FileButton
    accept=".csv,.tsv,.txt"
    multiple={false}
    on.files={for file in value { await load(file) }}
  >
    "Or choose a CSV file"
  </FileButton>
}
