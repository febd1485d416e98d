// The forms for a card in the contact book.
import editing { Draft }
import ../../src/owners { Card }
import ./parts { Field, FormButtons, FormDialog }

const renaming_hint = "Renaming is for the same person, whose answers stand, and the history shows both names. An heir needs “Pass to heirs”, on the tract's screen."

pub view NewOwner(on.close) {
  var draft = Draft<Card>.blank()

  <FormDialog title="New owner" on.close={on.close()}>
    <form
      edits={edit @draft}
      key={1}
      on.submit={
        _ = await Server.owners.add(form)
        on.close()
      }
    >
      <CardFields card={edit @draft} may_rename={true}/>
      <FormButtons label="Add owner" on.cancel={on.close()}/>
    </form>
  </FormDialog>
}

pub view OwnerEditor(id: Str, card: Card, may_rename: Bool, on.close) {
  var draft = Draft.of(card)

  <FormDialog title="Edit this card" on.close={on.close()}>
    <form
      edits={edit @draft}
      key={id}
      on.submit={
        await Server.owners.update(id, form)
        on.close()
      }
    >
      <CardFields
        card={edit @draft}
        may_rename={may_rename}
        name_hint={if may_rename { renaming_hint } else { "" }}
      />
      <FormButtons label="Save" on.cancel={on.close()}/>
    </form>
  </FormDialog>
}

view CardFields(edit card: Draft<Card>, may_rename: Bool, name_hint: Str = "") {
  <Field
    label="Name"
    value={edit @card.name}
    required
    readonly={not may_rename}
    hint={name_hint}
    autocomplete="off"
  />
  <div class="fields">
    <Field label="Phone" type="tel" value={edit @card.contact.phone} autocomplete="off"/>
    <Field label="Email" type="email" value={edit @card.contact.email} autocomplete="off"/>
  </div>
  <Field label="Mailing address" value={edit @card.contact.address} autocomplete="off"/>
  <label>
    "How best to reach them"
    <textarea
      value={edit @card.contact.notes}
      placeholder="Good times, a preferred language, a relative who can help"
    ></textarea>
  </label>
}
