// One owner's card in the contact book.
import icons { Icon }
import router
import widgets/dialog
import ../../src/account
import ../../src/interests { Interest }
import ../../src/owners
import ../../src/state { Contact }
import ../../src/timeline
import ./consent_list { ConsentList }
import ./layout { Office }
import ./owner_forms { OwnerEditor }
import ./parts { ShareText }
import ./representative_panel { RepresentativePanel }
import ./roster { StanceBadge }
import ./timeline_list { OwnerHistory, Renames }

view OwnerScreen(id: Text) at "/owners/{id}" in Office {
  live me = await Server.account.me()
  live card = await Server.owners.one(id)
  live held = await Server.interests.of_owner(id)
  live consents = await Server.interests.consents_of(id)
  live items = await Server.timeline.of_owner(id)
  live renames = await Server.timeline.renames_of(id)
  live appointments = await Server.timeline.appointments_of(id)
  var is_editing = false

  <title>{@card.name}</title>
  <header>
    <h1>{@card.name}</h1>
    if @me.is_officer and @held.is_empty() and @items.is_empty() {
      <DeleteButton id={id} name={@card.name}/>
    }
    <button on.click={@is_editing = true}><Icon name={icons.pencil}/>"Edit card"</button>
  </header>
  <div class="columns">
    <div class="card stack"><h2>"Contact"</h2><ContactDetails contact={@card.contact}/></div>
    <div class="card stack"><h2>"Shares held"</h2><Interests held={@held}/></div>
  </div>
  <RepresentativePanel
    owner_id={id}
    name={@card.name}
    changes={@appointments}
    is_officer={@me.is_officer}
  />
  <ConsentList name={@card.name} consents={@consents}/>
  <section>
    <h2>"Contacts and answers"</h2>
    if @items.is_empty() { <p class="muted">"Nothing has been recorded yet."</p> }
    <OwnerHistory items={@items}/>
  </section>
  if not @renames.is_empty() {
    <section><h2>"Changes of name"</h2><Renames renames={@renames}/></section>
  }
  if @is_editing {
    <OwnerEditor id={id} card={@card} may_rename={@me.is_officer} on.close={@is_editing = false}/>
  }
}

view ContactDetails(contact: Contact) {
  <dl class="facts">
    <dt>"Phone"</dt>
    <dd>
      if contact.phone.is_blank() {
        <Unknown/>
      } else {
        <a href="tel:{contact.phone}">{contact.phone}</a>
      }
    </dd>
    <dt>"Email"</dt>
    <dd>
      if contact.email.is_blank() {
        <Unknown/>
      } else {
        <a href="mailto:{contact.email}">{contact.email}</a>
      }
    </dd>
    <dt>"Address"</dt>
    <dd>
      if contact.address.is_blank() { <Unknown/> } else { {contact.address} }
    </dd>
  </dl>
  if not contact.notes.is_blank() { <p class="note">{contact.notes}</p> }
}

view Unknown() { <span class="muted">"Not known"</span> }

view Interests(held: [Interest]) {
  if held.is_empty() {
    <p class="muted">"They have no share in any tract that's been entered."</p>
  }
  <ul class="list interests">
    for interest in held {
      <li>
        <div>
          <a href="/tracts/{interest.tract_id}">{interest.tract_name}</a>
          for position in interest.positions {
            <small>
              <a href="/leases/{position.lease_id}">{position.title}</a>" "
              <StanceBadge stance={position.stance}/>
            </small>
          }
        </div>
        <ShareText share={interest.share}/>
      </li>
    }
  </ul>
}

view DeleteButton(id: Str, name: Str) {
  <button
    class="ghost"
    on.click={
      if await dialog.confirm("Delete {name}'s card?", accept: "Delete", is_destructive: true) {
        await Server.owners.remove(id)
        router.replace("/owners")
      }
    }
  >
    "Delete card"
  </button>
}
