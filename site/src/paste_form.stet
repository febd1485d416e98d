// The form that adds many owners at once.
import ../../src/pasting { PreviewRow }
import ./parts { FormButtons, FormDialog }

pub view PasteForm(tract_id: Str, on.close) {
  var pasted = ""
  live preview = Server.pasting.preview(tract_id, @pasted)

  <FormDialog title="Paste a list of owners" on.close={on.close()}>
    // allow(unchecked-edit): The form only adds, and starts empty.
    <form
      data-never-store=""
      on.submit={
        await Server.pasting.add_all(tract_id, @pasted)
        on.close()
      }
    >
      <label>
        "Rows"
        <textarea
          class="pasted"
          aria-label="Rows"
          value={edit @pasted}
          required
          placeholder="Ada Morning, 3/16, 555-0101"
        ></textarea>
        <small>
          "Copy them from a spreadsheet, or type one owner on each line. The columns are name and share, and then any phone, email and address."
        </small>
      </label>
      match @preview {
        some(:refused(reason)) => <p class="alert warning">{reason}</p>
        some(:ready(rows, unlisted)) if not rows.is_empty() => {
          <PreviewList rows={rows}/>
          <p>
            "This adds {rows.size.with_noun("owner", "owners")}, and leaves {unlisted} of the tract with no owner listed."
          </p>
        }
        else => {}
      }
      <FormButtons label="Add these owners" on.cancel={on.close()}/>
    </form>
  </FormDialog>
}

view PreviewList(rows: [PreviewRow]) {
  <ul class="list preview" tabindex="0" aria-label="Owners to add">
    for i, row in rows key i {
      <li>
        <div>
          {row.name}
          if row.is_known {
            <small>"Already in the contact book, and keeps that card"</small>
          }
        </div>
        <b class="share">"{row.share}"</b>
      </li>
    }
  </ul>
}
