// A form to print for each owner who is undecided or awaiting signature. It carries its version's
// number, so that one which comes back after a change of terms can be told from a current one.
import icons { Icon }
import locale
import ../../src/standings { LeasePage, Standing }
import ./layout { Office }
import ./terms_panel { TermsText }
import ./words

view PaperFormsScreen(id: Text) at "/leases/{id}/forms" in Office {
  live page = await Server.standings.one(id)
  live waiting = @page.owners.filter(owner => {
    owner.stance is :not_reached | :reached | :awaiting_signature and @page.summary.ending is none
  })

  <title>"Consent forms for {@page.summary.title}"</title>
  <header class="screen-only">
    <hgroup>
      <h1>"Consent forms"</h1>
      <p>
        <a href="/leases/{id}">{@page.summary.title}</a>
        " is waiting on {@waiting.size.with_noun("owner", "owners")}."
      </p>
    </hgroup>
    <button class="primary" disabled={@waiting.is_empty()} on.click={Window.print()}>
      <Icon name={icons.printer}/>"Print"
    </button>
  </header>
  <div>
    for owner in @waiting key owner.holding.owner_id { <PaperForm page={@page} owner={owner}/> }
  </div>
}

view PaperForm(page: LeasePage, owner: Standing) {
  live summary = page.summary
  live signer = owner.entitled.signer

  <article class="card stack sheet">
    <address>
      <div class="addressee">{@signer.name}</div>
      if @signer.capacity is some(capacity) {
        <div>"as {capacity.name} for {owner.holding.name}"</div>
      }
      if not owner.contact.address.is_blank() { <div>{owner.contact.address}</div> }
    </address>
    <hgroup>
      <h2>"Owner's answer: {@summary.title}"</h2>
      <p>"Terms version {@summary.version}, issued {locale.date(@summary.issued_on)}"</p>
    </hgroup>
    <dl class="facts">
      <dt>"Owner"</dt>
      <dd>{owner.holding.name}</dd>
      <dt>"Tract"</dt>
      <dd>{words.dotted([@summary.parcel.name, words.whereabouts(@summary.parcel)])}</dd>
      <dt>"Share"</dt><dd class="share">"{owner.holding.share}"</dd>
    </dl>
    <TermsText terms={page.terms}/>
    // This prints on one sheet, which may not be the first, so it says again what it's for.
    <div class="answer stack">
      <p>
        "This is the answer for " <b>{owner.holding.name}</b>
        ", an owner of " <b>{@summary.parcel.name}</b>
        ", to the lease " <b>{@summary.title}</b>
        ", terms version {@summary.version}, issued {locale.date(@summary.issued_on)}."
      </p>
      <p><span class="box"></span>"I agree to version {@summary.version} of these terms."</p>
      <p><span class="box"></span>"I decline."</p>
      <p class="muted">
        if owner.stance is :awaiting_signature {
          "We have a yes on record, but it won't count toward approval until this is signed."
        } else {
          "If you don't answer, you won't be counted as agreeing."
        }
        " If the terms change, you'll be asked again. To withdraw your consent, tell the land office before the lease is approved."
      </p>
      <div class="signing">
        <span>"Signature of {words.signer(@signer)}"</span><span>"Date"</span>
      </div>
    </div>
  </article>
}
