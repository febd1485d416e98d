// The screens where an officer writes a lease's terms.
import editing { Draft }
import router
import widgets/dialog
import ../../src/account
import ../../src/lease { Terms }
import ../../src/leases
import ../../src/standings { LeasePage }
import ../../src/tracts
import ./layout { Office }
import ./parts { Field, FormButtons, today }

view ProposeScreen(id: Text) at "/tracts/{id}/propose" in Office {
  live me = await Server.account.me()
  live tract = await Server.tracts.one(id)
  var draft = Draft<Terms>.blank().preset((edit new) => new.threshold.comparison.set(:more_than))
  var opened_on = today()

  <title>"Propose a lease"</title>
  <h1>"Propose a lease on {@tract.parcel.name}"</h1>
  if @me.is_officer {
    <form
      class="terms-form"
      edits={edit @draft}
      key={id}
      on.submit={
        lease_id = await Server.leases.propose(id, form)
        router.replace("/leases/{lease_id}")
      }
    >
      <TermsFields terms={edit @draft}/>
      <Field
        label="Date of this wording"
        name="issued_on"
        type="date"
        value={@opened_on}
        required
        hint="No answer from before this day can be recorded."
      />
      <FormButtons label="Propose this lease" on.cancel={router.push("/tracts/{id}")}/>
    </form>
  } else {
    <p>"Only a land officer can propose a lease."</p>
  }
}

view ReviseScreen(id: Text) at "/leases/{id}/revise" in Office {
  live me = await Server.account.me()
  live page = await Server.standings.one(id)

  <title>"Change the terms"</title>
  <hgroup>
    <h1>"Change the terms"</h1><p>"{@page.summary.title} · {@page.summary.parcel.name}"</p>
  </hgroup>
  if @me.is_officer {
    <RevisionForm page={@page}/>
  } else {
    <p>"Only a land officer can change a lease's terms."</p>
  }
}

view RevisionForm(page: LeasePage) {
  live id = page.summary.id
  live answer_count = page.owners.count(owner => owner.answer is not none)
  var draft = Draft.of(page.terms)

  <form
    class="terms-form"
    edits={edit @draft}
    key={@id}
    on.submit={
      if @answer_count > 0 and not await confirm_setting_aside(@answer_count) { return }
      await Server.leases.revise(@id, today(), form)
      router.replace("/leases/{@id}?tab=terms")
    }
  >
    <TermsFields terms={edit @draft}/>
    <p class="alert warning">
      "Any change, however small, sets aside every earlier answer, and each owner has to be asked again. So far {@answer_count.with_noun("owner has", "owners have")} answered."
    </p>
    <FormButtons label="Issue the new terms" on.cancel={router.push("/leases/{@id}")}/>
  </form>
}

// Enter in any field sends the form, and what that sets aside can't be brought back.
fn confirm_setting_aside(count: Int) -> Bool {
  question = "Set aside {count.with_noun("answer", "answers")}?"
  detail = "They won't count again, even if you put the old wording back."
  await dialog.confirm(
    question,
    detail,
    accept: "Set aside",
    decline: "Keep editing",
    is_destructive: true,
  )
}

view TermsFields(edit terms: Draft<Terms>) {
  <div class="fields">
    <Field label="Title" value={edit @terms.title} required placeholder="Grazing lease"/>
    <Field label="Lessee" value={edit @terms.lessee} required/>
  </div>
  <div class="fields">
    <Field label="Rent" value={edit @terms.rent} placeholder="$18 an acre each year"/>
    <Field label="Length" value={edit @terms.length} placeholder="Five years from May 1"/>
  </div>
  <div><label>"Wording" <textarea value={edit @terms.wording} required></textarea></label></div>
  <div class="fields">
    <label>
      "Consent must be"
      <select value={edit @terms.threshold.comparison}>
        <option value="more_than">"more than"</option>
        <option value="at_least">"at least"</option>
      </select>
    </label>
    <Field
      label="Share of the whole tract"
      value={edit @terms.threshold.share}
      required
      hint="Such as 50%, 90% or 2/3."
    />
  </div>
}
