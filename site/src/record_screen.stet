// A lease's record of consent, to print and file.
import icons { Icon }
import locale
import ../../src/records { ConsentRecord, RecordPage }
import ./layout { Office }
import ./terms_panel { TermsText }
import ./words

view RecordScreen(id: Text) at "/leases/{id}/record" in Office {
  live found = await Server.records.of_lease(id)

  <title>"Record of consent"</title>
  <header class="screen-only">
    <hgroup>
      <h1>"Record of consent"</h1><p><a href="/leases/{id}">"Back to the lease"</a></p>
    </hgroup>
    <button class="primary" disabled={@found is none} on.click={Window.print()}>
      <Icon name={icons.printer}/>"Print"
    </button>
  </header>
  if @found is some(page) {
    <Record page={page}/>
  } else {
    <p class="alert">{words.no_record}</p>
  }
}

view Record(page: RecordPage) {
  live terms = page.issued.terms
  live parcel = page.record.parcel

  <article class="card stack sheet record">
    <hgroup>
      <h2>"Record of consent: {@terms.title}"</h2>
      // The time is in UTC, so that the record reads the same wherever it's printed.
      if page.approver is some(approver) {
        <p class="approval">
          "Approved by {approver.name} on {locale.date_time(approver.at, zone: "UTC")} UTC"
        </p>
      } else {
        <p class="approval"><b class="draft">"Draft"</b>" This lease is not approved."</p>
      }
    </hgroup>
    <dl class="facts">
      <dt>"Tract"</dt><dd>{words.dotted([@parcel.name, words.whereabouts(@parcel)])}</dd>
      <dt>"Terms"</dt><dd>"Version {page.version}, issued {locale.date(page.issued.issued_on)}"</dd>
    </dl>
    <TermsText terms={@terms}/>
    <SignedOwners record={page.record}/>
    <OtherOwners record={page.record}/>
  </article>
}

view SignedOwners(record: ConsentRecord) {
  <h3>"Signed consents"</h3>
  <ol class="list signed-owners">
    for owner in record.owners {
      signed = owner.signed else continue
      <li>
        <div>
          {owner.name}
          <small>{words.signature(signed.day, signed.signature)}</small>
          if signed.signature.share != owner.share {
            <small>"Held {signed.signature.share} when the signature was recorded"</small>
          }
        </div>
        <span class="share">"{owner.share}"</span>
      </li>
    }
    <li><div><b>"Total signed"</b></div><b class="share">"{record.signed_total}"</b></li>
  </ol>
}

view OtherOwners(record: ConsentRecord) {
  if record.owners.all(owner => owner.signed is not none) and record.unlisted.is_zero() { return }

  <h3>"Other owners"</h3>
  <ol class="list other-owners">
    for owner in record.owners if owner.signed is none {
      <li>
        <div>{owner.name}<small>{words.stance(owner.stance)}</small></div>
        <span class="share">"{owner.share}"</span>
      </li>
    }
    if not record.unlisted.is_zero() {
      <li><div>"No owner listed"</div><span class="share">"{record.unlisted}"</span></li>
    }
  </ol>
}
