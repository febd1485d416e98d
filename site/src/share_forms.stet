// The forms that add or correct one share of a tract.
import editing { Draft }
import text_search
import widgets/combobox
import ../../share/spelling { look_of }
import ../../src/owners
import ../../src/shares
import ../../src/tracts { Holding, TractPage }
import ./parts { Field, FormButtons, FormDialog }

pub view NewShare(tract: TractPage, on.close) {
  var name = ""
  live book = Server.owners.list()
  live names = (@book else []).map(owner => Text(owner.card.name))
  live matches = @names.filter(known => text_search.contains(known, @name))
  live looks = @names.map(known => look_of(known))
  live is_known = @looks.has(look_of(@name))

  <FormDialog title="Add an owner of {tract.parcel.name}" on.close={on.close()}>
    // allow(unchecked-edit): The form only adds. It suggests saved names, but replaces nothing.
    <form
      on.submit={
        await Server.shares.add(tract.id, form)
        on.close()
      }
    >
      <div>
        <label>
          "Name"
          <combobox.Combobox
            name="name"
            aria-label="Name"
            required
            text={@name}
            options={@matches}
            on.input={@name = value}
            on.pick={@name = value}
          >
            view row(known) { {known} }
          </combobox.Combobox>
          <small>
            if @is_known {
              "This owner is already in the contact book."
            } else {
              "Pick someone from the contact book, or type a new name to start their card."
            }
          </small>
        </label>
      </div>
      <Field
        label="Their share"
        name="share"
        required
        autocomplete="off"
        placeholder="3/16"
        hint="The share with no listed owner is {tract.unlisted}."
      />
      <FormButtons label="Add owner" on.cancel={on.close()}/>
    </form>
  </FormDialog>
}

pub view ShareEditor(tract_id: Str, holding: Holding, on.close) {
  var draft = Draft.of(holding.share)

  <FormDialog title="Correct {holding.name}'s share" on.close={on.close()}>
    <form
      edits={edit @draft}
      key={holding.owner_id}
      on.submit={
        await Server.shares.change(tract_id, holding.owner_id, form)
        on.close()
      }
    >
      <Field
        label="Their share"
        value={edit @draft}
        required
        hint="Their answer to any open lease will weigh this much."
      />
      <FormButtons label="Save" on.cancel={on.close()}/>
    </form>
  </FormDialog>
}
