// The form that records a contact with an owner, or their answer.
import calls
import locale
import widgets/toasts
import ../../src/history { Method, Outcome }
import ../../src/outreach { Question }
import ../../src/signing { Entitlement }
import ../../src/standings { Standing, Summary }
import ./parts { Field, FormButtons, FormDialog, today }
import ./roster { Reach, StanceBadge }
import ./words

pub view ReportForm(summary: Summary, owner: Standing, on.close) {
  // The form stays with the wording that it was opened on, so the server refuses it after a change.
  var version = summary.version
  live decision = calls.deciding_on(Question { ..owner.question, version: @version })

  // Likewise for the signer.
  var entitled = owner.entitled
  var chosen: Outcome? = none
  var is_signed = false

  <FormDialog title={owner.holding.name} on.close={on.close()}>
    <Briefing owner={owner}/>
    if @version != summary.version {
      <p class="alert danger" role="alert">
        "The terms changed while this was open. Cancel, and go over the new wording with them."
      </p>
    }
    if @entitled.change_count != owner.entitled.change_count {
      <p class="alert danger" role="alert">
        "Who signs for them changed while this was open. To record a signed form, cancel and start again."
      </p>
    }
    // It isn't kept on the device, since an old "Agrees" mustn't come back in a later form.
    <form
      data-never-store=""
      on.submit={
        await Server.outreach.record(@decision.seen, form)
        toasts.show("Recorded for {owner.holding.name}.", kind: :success)
        on.close()
      }
    >
      <fieldset name="outcome" class="outcomes">
        <legend>"What happened?"</legend>
        for outcome in owner.outcomes {
          <label>
            <input
              type="radio"
              name="outcome"
              value={outcome.name}
              required
              on.change={
                @chosen = outcome
                @is_signed = false
              }
            />
            {choice(outcome)}
          </label>
        }
      </fieldset>
      if @chosen is some(:agrees) {
        <PaperChoice entitled={@entitled} is_signed={edit @is_signed}/>
      }
      if @chosen is some(:mistake) {
        <p class="muted">
          "They'll go back to “Not reached”. The history keeps both the mistake and this correction."
        </p>
      }
      if @chosen is some(:agrees | :declines) and @version > 1 and @version == summary.version {
        <label>
          <input type="checkbox" required/>
          "They were answering version {@version}, issued {locale.date(summary.issued_on)}"
        </label>
      }
      // The date can't settle which came first, since it starts as today's and has no time of day.
      if @chosen is some(:agrees) and owner.refused_on is some(day) {
        <label>
          <input key={owner.question.answer_count} type="checkbox" required/>
          "They agreed after the no that's recorded for {locale.date(day)}, or that record was a mistake"
        </label>
      }
      <Circumstances is_signed={@is_signed}/>
      <FormButtons label="Save" on.cancel={on.close()}/>
    </form>
  </FormDialog>
}

// Neither answer is chosen for them, so that a phone call isn't taken for a signature.
view PaperChoice(entitled: Entitlement, edit is_signed: Bool) {
  <fieldset name="paper" class="outcomes">
    <legend>"Do you hold a signed form?"</legend>
    <label>
      <input type="radio" name="paper" value="signed" required on.change={@is_signed = true}/>
      "Yes, signed by {words.signer(entitled.signer)}"
    </label>
    <label>
      <input type="radio" name="paper" value="unsigned" required on.change={@is_signed = false}/>
      "No, not signed"
    </label>
  </fieldset>
  if @is_signed {
    <input type="hidden" name="paper.signed.signer_changes" value={entitled.change_count}/>
    <Field
      label="Filed in"
      name="paper.signed.filed_in"
      required
      hint="Such as a drawer or a folder."
      autocomplete="off"
    />
  }
}

// What someone would want to know before they call.
view Briefing(owner: Standing) {
  <div class="briefing">
    <p class="row">
      <StanceBadge stance={owner.stance}/>
      <span class="share">"Holds {owner.holding.share}"</span>
      <span class="end"><Reach contact={owner.contact}/></span>
    </p>
    if owner.entitled.since is some(since) {
      <p class="signer">
        "Signer since {locale.date(since)}: {words.signer(owner.entitled.signer)}"
      </p>
    }
    if not owner.contact.notes.is_blank() { <p>{owner.contact.notes}</p> }
    if owner.latest is some(last) {
      <p class="muted">{words.dotted([locale.date(last.day), words.report(last), last.note])}</p>
    }
  </div>
}

pub view Circumstances(may_follow_up: Bool = true, is_signed: Bool = false) {
  var opened_on = today()
  var entered_day: Text? = none

  <div class="fields">
    <label>
      "How"
      <select name="method" value={if is_signed { "mail" } else { "phone" }}>
        for method in Method.all {
          <option value={method.name}>{words.method(method)}</option>
        }
      </select>
    </label>
    // The day of a signature has to be read from the form, so it doesn't start as today. A date
    // that has been entered stays, whichever label it's under.
    <Field
      label={if is_signed { "Signed on" } else { "When" }}
      name="day"
      type="date"
      value={@entered_day else if is_signed { "" } else { "{@opened_on}" }}
      on.input={@entered_day = value}
      max="{@opened_on}"
      required
    />
    if may_follow_up { <Field label="Follow up on" name="follow_up" type="date"/> }
  </div>
  <div>
    <label>
      "Note"
      <textarea
        name="note"
        placeholder="Their questions, or anything that a colleague should know"
      ></textarea>
    </label>
  </div>
}

table choice(outcome: Outcome) -> Str {
  :no_reply  => "Tried, no reply"
  :spoke     => "Reached, no new answer"
  :agrees    => "Agrees"
  :declines  => "Declines"
  :withdraws => "Withdraws consent"
  :mistake   => "Void a mistaken record"
}
