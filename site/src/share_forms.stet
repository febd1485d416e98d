// The forms that add, correct or pass on one share of a tract.
import calls
import editing { Draft }
import text_search
import widgets/combobox { Option }
import ../../share/spelling { look_of }
import ../../src/owners
import ../../src/shares
import ../../src/tracts { Holding, TractPage }
import ./parts { Field, FormButtons, FormDialog }

pub view NewShare(tract: TractPage, on.close) {
  var name = ""
  live book = Server.owners.list()
  live names = (@book else []).map(owner => Text(owner.card.name))
  live matches = @names.filter(known => text_search.contains(known, @name))
  live is_known = @names.any(known => look_of(known) == look_of(@name))

  <FormDialog title="Add an owner of {tract.parcel.name}" on.close={on.close()}>
    // allow(unchecked-edit): The form only adds. It suggests saved names, but replaces nothing.
    <form
      on.submit={
        await Server.shares.add(tract.id, form)
        on.close()
      }
    >
      <div>
        <label>
          "Name"
          <combobox.Combobox
            name="name"
            aria-label="Name"
            required
            text={@name}
            options={@matches}
            on.input={@name = value}
            on.pick={@name = value}
          >
            view row(known) { {known} }
          </combobox.Combobox>
          <small>
            if @is_known {
              "This owner is already in the contact book."
            } else {
              "Pick someone from the contact book, or type a new name to start their card."
            }
          </small>
        </label>
      </div>
      <Field
        label="Their share"
        name="share"
        required
        autocomplete="off"
        placeholder="3/16"
        hint="The share with no listed owner is {tract.unlisted}."
      />
      <FormButtons label="Add owner" on.cancel={on.close()}/>
    </form>
  </FormDialog>
}

pub view ShareEditor(tract_id: Str, holding: Holding, on.close) {
  var draft = Draft.of(holding.share)

  <FormDialog title="Correct {holding.name}'s share" on.close={on.close()}>
    <form
      edits={edit @draft}
      key={holding.owner_id}
      on.submit={
        await Server.shares.change(tract_id, holding.owner_id, form)
        on.close()
      }
    >
      <Field
        label="Their share"
        value={edit @draft}
        required
        hint="Their answer to any open lease will weigh this much."
      />
      <FormButtons label="Save" on.cancel={on.close()}/>
    </form>
  </FormDialog>
}

pub view HeirsForm(tract_id: Str, holding: Holding, on.close) {
  live decision = calls.deciding_on(holding)
  var typed = ""
  var heirs = List<Option>()
  live book = Server.owners.list()
  live names = (@book else []).map(owner => Text(owner.card.name))
  live matches = heirs_to_offer(@typed, @names.filter(known => known != holding.name), @heirs)

  <FormDialog title="Pass {holding.name}'s {holding.share} to heirs" on.close={on.close()}>
    // allow(unchecked-edit): The heirs start empty, and the share is checked as it was seen.
    <form
      on.submit={
        await Server.shares.pass_on(tract_id, @decision.seen, form)
        on.close()
      }
    >
      <p>
        "Pick each heir from the contact book, or type a new name and press Enter. A comma starts another name, so put quotation marks around one like \"Sam Elk, Jr.\""
      </p>
      <combobox.MultiSelect
        name="heirs"
        aria-label="Heirs"
        chosen={@heirs}
        options={@matches.map(name => Option { value: name, label: name })}
        allows_custom={true}
        on.search={@typed = value}
        on.change={@heirs = value}
      />
      <p role="status">
        if not @heirs.is_empty() {
          <b>"Each heir gets {holding.share.divided_by(@heirs.size)} of the tract. "</b>
        }
        "Consent isn't inherited, so each heir answers for themselves."
      </p>
      <FormButtons label="Divide equally" on.cancel={on.close()}/>
    </form>
  </FormDialog>
}

// Enter picks the first that isn't chosen yet, so that has to be the name that was typed, and not a
// longer one that has it inside.
fn heirs_to_offer(typed: Str, names: [Text], chosen: [Option]) -> List<Text> {
  name = Text(typed.trim().strip_prefix("\"")?.strip_suffix("\"") else typed.trim())
  matches = names.filter(known => text_search.contains(known, name))
  if name.is_empty() { return matches }
  if matches.is_empty() or chosen.any(heir => heir.value == name) { return [] }

  var offered = matches.filter(known => known != name)
  offered.insert(0, name)
  offered
}
