// The consents that an owner could withdraw, and the form that records a withdrawal.
import calls
import locale
import widgets/toasts
import ../../src/interests { StandingConsent }
import ../../src/outreach
import ./parts { FormButtons, FormDialog }
import ./report_form { Circumstances }

pub view ConsentList(name: Str, consents: [StandingConsent]) {
  // This is a copy, so that if the lease is approved meanwhile, the form stays and is refused.
  var withdrawing: StandingConsent? = none

  if not consents.is_empty() {
    <section>
      <h2>"Consents that can be withdrawn"</h2>
      <ul class="list consents">
        for consent in consents {
          <li>
            <div>
              <a href="/leases/{consent.lease_id}">{consent.title}</a>
              if consent.is_dropped { " " <span class="badge">"Dropped"</span> }
              if not consent.has_share { " " <span class="badge">"Off the tract"</span> }
              <small>"{consent.tract_name} · Agreed on {locale.date(consent.given_on)}"</small>
            </div>
            <button
              class="small"
              aria-label="Record a withdrawal from {consent.title} on {consent.tract_name}"
              on.click={@withdrawing = consent}
            >
              "Record a withdrawal"
            </button>
          </li>
        }
      </ul>
    </section>
  }
  if @withdrawing is some(consent) {
    <WithdrawalForm name={name} consent={consent} on.close={@withdrawing = none}/>
  }
}

view WithdrawalForm(name: Str, consent: StandingConsent, on.close) {
  live decision = calls.deciding_on(consent.question)

  <FormDialog title="{name} withdraws consent" on.close={on.close()}>
    <p>
      "They agreed to {consent.title}, on {consent.tract_name}, on {locale.date(consent.given_on)}."
    </p>
    <form
      data-never-store=""
      on.submit={
        await Server.outreach.record(@decision.seen, form)
        toasts.show("Recorded for {name}.", kind: :success)
        on.close()
      }
    >
      <input type="hidden" name="outcome" value="withdraws"/>
      // Follow-ups are only listed for an open lease's owners.
      <Circumstances may_follow_up={consent.has_share and not consent.is_dropped}/>
      <FormButtons label="Save the withdrawal" on.cancel={on.close()}/>
    </form>
  </FormDialog>
}
