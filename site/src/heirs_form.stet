// The form that passes a share to heirs. It has no MultiSelect, which would end a name at a comma.
import calls
import icons { Icon }
import text_search
import widgets/combobox
import ../../src/owners
import ../../src/shares
import ../../src/tracts { Holding }
import ./parts { FormButtons, FormDialog }

// Two heirs may have the same name. Both are shown and sent, and the server refuses them.
data Heir { key id: Int, name: Text }

pub view HeirsForm(tract_id: Str, holding: Holding, on.close) {
  live decision = calls.deciding_on(holding)
  var entered = List<Heir>()
  var typed = ""
  live heirs = @entered.map(heir => heir.name) + names_in(@typed)
  live book = Server.owners.list()
  live others =
    (@book else []).map(owner => Text(owner.card.name)).filter(name => name != holding.name)

  <FormDialog title="Pass {holding.name}'s {holding.share} to heirs" on.close={on.close()}>
    // allow(unchecked-edit): The heirs start empty, and the share is checked as it was seen.
    <form
      on.submit={
        await Server.shares.pass_on(tract_id, @decision.seen, form)
        on.close()
      }
    >
      <p>
        "Pick each heir from the contact book, or type a new name and press Enter. A comma is part of the name. You can also paste a list, with one heir on each line."
      </p>
      <HeirsField entered={edit @entered} typed={edit @typed} known={@others}/>
      for i, name in @heirs key i { <input type="hidden" name="heirs" value={name}/> }
      <p role="status">
        if not @heirs.is_empty() {
          <b>"Each heir gets {holding.share.divided_by(@heirs.size)} of the tract. "</b>
        }
        "Consent isn't inherited, so each heir answers for themselves. An heir who has already answered keeps that answer for their larger share."
      </p>
      <FormButtons label="Divide equally" on.cancel={on.close()}/>
    </form>
  </FormDialog>
}

view HeirsField(edit entered: List<Heir>, edit typed: Text, known: [Text]) {
  var next_id = 0
  live matches = known.filter(name => {
    text_search.contains(name, @typed) and not @entered.any(heir => heir.name == name)
  })

  fn enter(names: [Text]) {
    @entered += List.filled_by(names.size, i => Heir { id: @next_id + i, name: names[i] })
    @next_id += names.size
    @typed = ""
  }

  fn remove(heir: Heir) {
    @entered.retain(other => other.id != heir.id)
    Window.focus("heirs")
  }

  // A tap may not take the focus from the field, which then still has a name in it.
  fn correct(heir: Heir) {
    enter(names_in(@typed))
    remove(heir)
    @typed = heir.name
  }

  <div
    class="heirs"
    on.keydown={
      if not event.in_text_field { return }
      if event.key == "Enter" and not @typed.is_blank() {
        event.prevent_default()
        enter(names_in(@typed))
      } else if event.key == "Backspace" and @typed.is_empty() and not event.repeat {
        event.prevent_default()
        correct(copy (@entered.last() else return))
      }
    }
  >
    for heir in @entered {
      <span class="badge">
        <button
          type="button"
          class="plain"
          aria-label="Correct {heir.name}"
          on.click={correct(heir)}
        >
          {heir.name}
        </button>
        <button type="button" class="plain" aria-label="Remove {heir.name}" on.click={remove(heir)}>
          <Icon name={icons.x}/>
        </button>
      </span>
    }
    <div>
      <combobox.Combobox
        id="heirs"
        aria-label="Heirs"
        text={@typed}
        options={@matches}
        no_options=""
        on.input={if value.has(';') { enter(names_in(value)) } else { @typed = value }}
        on.pick={enter([value])}
        on.blur={enter(names_in(@typed))}
        on.paste={
          // The field would run the lines of a list together.
          if names_in(event.text).size < 2 { return }
          event.prevent_default()
          (from, to) = event.selection else (@typed.size, @typed.size)
          enter(names_in("{@typed[..from]}{event.text}{@typed[to..]}"))
        }
      >
        view row(name) { {name} }
      </combobox.Combobox>
    </div>
  </div>
}

// A line break, a tab or a semicolon ends a name.
fn names_in(text: Str) -> List<Text> {
  lines = text.replace("\t", "\n").replace(";", "\n")
  lines.lines().map(line => unquoted(line.trim())).filter(name => not name.is_blank())
}

// A spreadsheet may put quotation marks around a whole name. Those around a nickname stay.
fn unquoted(name: Str) -> Text {
  inside = name.strip_prefix("\"")?.strip_suffix("\"") else return name
  if inside.has('"') { name } else { inside }
}
