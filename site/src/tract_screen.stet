// One tract, and who owns it.
import icons { Icon }
import router
import widgets/dialog
import ../../src/account
import ../../src/standings
import ../../src/tracts { TractPage }
import ./holdings_table { HoldingsTable }
import ./layout { Office }
import ./lease_cards { LeaseCards }
import ./parts { ShareStat }
import ./paste_form { PasteForm }
import ./share_bar { Piece, ShareBar, Swatch, unlisted_piece }
import ./share_forms { NewShare }
import ./tract_forms { TractEditor }
import ./words

type Form = parcel | share | paste

view TractScreen(id: Text) at "/tracts/{id}" in Office {
  live me = await Server.account.me()
  live tract = await Server.tracts.one(id)
  live leases = await Server.standings.list(id)
  var open_form: Form? = none

  <title>{@tract.parcel.name}</title>
  <header>
    <hgroup><h1>{@tract.parcel.name}</h1><p>{words.whereabouts(@tract.parcel)}</p></hgroup>
    if @me.is_officer {
      if @tract.holdings.is_empty() { <DeleteButton tract={@tract}/> }
      <button on.click={@open_form = :parcel}>"Edit tract"</button>
      <a class="button primary" href="/tracts/{id}/propose">"Propose a lease"</a>
    }
  </header>
  <Division tract={@tract}/>
  <div class="columns">
    <section class="wide">
      <header>
        <h2>"Owners and their shares"</h2>
        if @me.is_officer {
          <button on.click={@open_form = :paste}>
            <Icon name={icons.clipboard_paste}/>"Paste a list"
          </button>
          <button on.click={@open_form = :share}><Icon name={icons.plus}/>"Add an owner"</button>
        }
      </header>
      <HoldingsTable tract={@tract} is_officer={@me.is_officer}/>
    </section>
    <section>
      <h2>"Leases on this tract"</h2>
      if @leases.is_empty() { <p class="muted">"None has been proposed."</p> }
      <LeaseCards leases={@leases}/>
    </section>
  </div>
  match @open_form {
    some(:parcel) => <TractEditor tract={@tract} on.close={@open_form = none}/>
    some(:share) => <NewShare tract={@tract} on.close={@open_form = none}/>
    some(:paste) => <PasteForm tract_id={id} on.close={@open_form = none}/>
    none => {}
  }
}

view Division(tract: TractPage) {
  live held = tract.holdings.map(it => Piece { label: it.name, share: it.share, tone: :held })

  <div class="card stack">
    <ShareBar
      label="The listed owners hold {tract.listed} of the tract."
      pieces={@held + [unlisted_piece(tract.unlisted)]}
    />
    <dl class="stats">
      <div><dt>"Co-owners"</dt><dd>{tract.holdings.size}</dd></div>
      <ShareStat label="Shares entered" share={tract.listed}><Swatch tone={:held}/></ShareStat>
      <ShareStat label="No owner listed" share={tract.unlisted}>
        <Swatch tone={:unlisted}/>
      </ShareStat>
    </dl>
  </div>
}

view DeleteButton(tract: TractPage) {
  <button
    class="ghost"
    on.click={
      if await dialog.confirm(
        "Delete {tract.parcel.name}?",
        accept: "Delete",
        is_destructive: true,
      ) {
        await Server.tracts.remove(tract.id)
        router.replace("/tracts")
      }
    }
  >
    "Delete tract"
  </button>
}
