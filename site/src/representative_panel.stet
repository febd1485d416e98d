// Who signs for an owner, and an officer's forms for changing that.
import calls
import locale
import ../../src/representatives { Representation }
import ../../src/signing { Capacity }
import ../../src/timeline { ShownAppointment }
import ./parts { Field, FormButtons, FormDialog, today }
import ./timeline_list { Byline }

type Change = appoint | end

const dating_hint = "No signature that's dated before this day can be recorded afterward. Those already recorded stand."

// The newest change comes first.
pub view RepresentativePanel(
  owner_id: Str,
  name: Str,
  changes: [ShownAppointment],
  is_officer: Bool,
) {
  var changing: Change? = none
  live current = changes.first()?.representative

  <section class="representative">
    <h2>"Representative"</h2>
    <div class="row">
      if @current is some(held) {
        <p>"Only {held.name}, as {held.capacity.name}, can sign for {name}."</p>
      } else {
        <p class="muted">"They have none, so only {name} can sign."</p>
      }
      if is_officer {
        <button class="small end" on.click={@changing = :appoint}>
          if @current is none { "Name a representative" } else { "Replace the representative" }
        </button>
        if @current is not none {
          <button class="small" on.click={@changing = :end}>"End the representation"</button>
        }
      }
    </div>
    <ol class="list appointments">
      for i, change in changes key i {
        <li><div>{description(change)}</div><Byline author={change.author} at={change.at}/></li>
      }
    </ol>
  </section>
  if @changing is some(change) {
    <ChangeForm
      change={change}
      name={name}
      shown={Representation { owner_id, change_count: changes.size }}
      on.close={@changing = none}
    />
  }
}

fn description(change: ShownAppointment) -> Text {
  from = locale.date(change.day)
  named = change.representative else return "The representation was ended from {from}"
  "{named.name} was named {named.capacity.name} from {from}"
}

view ChangeForm(change: Change, name: Str, shown: Representation, on.close) {
  live decision = calls.deciding_on(shown)

  if change is :appoint {
    <FormDialog title="A representative for {name}" on.close={on.close()}>
      <form
        data-never-store=""
        on.submit={
          await Server.representatives.appoint(@decision.seen, form)
          on.close()
        }
      >
        <Field label="Their name" name="name" required autocomplete="off"/>
        <label>
          "They are"
          <select name="capacity" required>
            <option value="">"Choose one"</option>
            for capacity in Capacity.all {
              <option value={capacity.name}>"The {capacity.name}"</option>
            }
          </select>
        </label>
        <FromField/>
        <FormButtons label="Save" on.cancel={on.close()}/>
      </form>
    </FormDialog>
  } else {
    <FormDialog title="{name} will sign for themselves" on.close={on.close()}>
      <form
        data-never-store=""
        on.submit={
          await Server.representatives.end(@decision.seen, form)
          on.close()
        }
      >
        <FromField/>
        <FormButtons label="Save" on.cancel={on.close()}/>
      </form>
    </FormDialog>
  }
}

view FromField() {
  var opened_on = today()

  <Field
    label="From"
    name="day"
    type="date"
    value={@opened_on}
    max="{@opened_on}"
    required
    hint={dating_hint}
  />
}
