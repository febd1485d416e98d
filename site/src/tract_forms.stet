// The forms that describe a tract.
import editing { Draft }
import router
import ../../src/state { Parcel }
import ../../src/tracts { TractPage }
import ./parts { Field, FormButtons, FormDialog }

pub view NewTract(on.close) {
  var draft = Draft<Parcel>.blank()

  <FormDialog title="New tract" on.close={on.close()}>
    <form
      edits={edit @draft}
      key={1}
      on.submit={
        id = await Server.tracts.add(form)
        router.push("/tracts/{id}")
      }
    >
      <ParcelFields parcel={edit @draft}/>
      <FormButtons label="Add tract" on.cancel={on.close()}/>
    </form>
  </FormDialog>
}

pub view TractEditor(tract: TractPage, on.close) {
  var draft = Draft.of(tract.parcel)

  <FormDialog title="Edit this tract" on.close={on.close()}>
    <form
      edits={edit @draft}
      key={tract.id}
      on.submit={
        await Server.tracts.update(tract.id, form)
        on.close()
      }
    >
      <ParcelFields parcel={edit @draft}/>
      <p class="muted">
        "Answers stand, and each lease's history shows the change. If the land itself is different, its owners must be asked again, by a change of terms."
      </p>
      <FormButtons label="Save" on.cancel={on.close()}/>
    </form>
  </FormDialog>
}

view ParcelFields(edit parcel: Draft<Parcel>) {
  <Field label="Name or number" value={edit @parcel.name} required placeholder="Allotment 1305"/>
  <Field
    label="Legal description"
    value={edit @parcel.location}
    placeholder="NE¼ Sec. 14, T12N, R8E"
  />
  <Field label="Size in acres" value={edit @parcel.acres} inputmode="decimal"/>
}
