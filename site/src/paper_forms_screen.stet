// A form to print for each undecided owner. It carries its version's number, so that one which
// comes back after a change of terms can be told from a current one.
import icons { Icon }
import locale
import ../../src/standings { LeasePage, Standing }
import ./layout { Office }
import ./terms_panel { TermsText }
import ./words

view PaperFormsScreen(id: Text) at "/leases/{id}/forms" in Office {
  live page = await Server.standings.one(id)
  live undecided =
    @page.owners.filter(owner => owner.answer is none and @page.summary.ending is none)

  <title>"Consent forms for {@page.summary.title}"</title>
  <header class="screen-only">
    <hgroup>
      <h1>"Consent forms"</h1>
      <p>
        <a href="/leases/{id}">{@page.summary.title}</a>
        " is waiting on {@undecided.size.with_noun("owner", "owners")}."
      </p>
    </hgroup>
    <button class="primary" disabled={@undecided.is_empty()} on.click={Window.print()}>
      <Icon name={icons.printer}/>"Print"
    </button>
  </header>
  <div>
    for owner in @undecided key owner.holding.owner_id { <PaperForm page={@page} owner={owner}/> }
  </div>
}

view PaperForm(page: LeasePage, owner: Standing) {
  live summary = page.summary

  <article class="card stack sheet">
    <hgroup>
      <h2>"Owner's answer: {@summary.title}"</h2>
      <p>"Terms version {@summary.version}, issued {locale.date(@summary.issued_on)}"</p>
    </hgroup>
    <dl class="facts">
      <dt>"Owner"</dt>
      <dd class="addressee">{words.dotted([owner.holding.name, owner.contact.address])}</dd>
      <dt>"Tract"</dt>
      <dd>{words.dotted([@summary.parcel.name, words.whereabouts(@summary.parcel)])}</dd>
      <dt>"Your share"</dt><dd class="share">"{owner.holding.share}"</dd>
    </dl>
    <TermsText terms={page.terms}/>
    <p><span class="box"></span>"I agree to version {@summary.version} of these terms."</p>
    <p><span class="box"></span>"I decline."</p>
    <p class="muted">
      "If you don't answer, you won't be counted as agreeing. If the terms change, you'll be asked again. To withdraw your consent, tell the land office before the lease is approved."
    </p>
    <div class="signing"><span>"Signature"</span><span>"Date"</span></div>
  </article>
}
