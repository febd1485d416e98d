// Small pieces that many screens use.
import locale
import time { Date }
import widgets/dialog
import ../../share/fraction { Fraction }

// An input and its label. If what's typed is refused, the reason goes after the label, in the div.
pub view Field(label: Str, hint: Str = "", ...input) {
  <div>
    <label>
      {label}
      <input aria-label={label} .../>
      if not hint.is_empty() { <small>{hint}</small> }
    </label>
  </div>
}

pub view FormDialog(title: Str, on.close, children: view()) {
  <dialog.AlertDialog class="form-dialog" aria-label={title} on.close={on.close()}>
    <div class="stack">
      <h2>{title}</h2>
      children()
    </div>
  </dialog.AlertDialog>
}

pub view FormButtons(label: Str, on.cancel) {
  <footer>
    <button class="primary">{label}</button>
    <button type="button" on.click={on.cancel()}>"Cancel"</button>
  </footer>
}

// The exact fraction comes first, since the percentage may be rounded.
pub view ShareText(share: Fraction) {
  <span class="share"><b>"{share}"</b>" "<span class="muted">{share.percent()}</span></span>
}

pub view ShareStat(label: Str, share: Fraction, children: view()) {
  <div>
    <dt>children() {label}</dt>
    <dd>{share.percent()}</dd>
    <dd class="exact">"exactly {share}"</dd>
  </div>
}

// The date where this device is.
pub fn today() -> Date { locale.local_date(Clock.now()) else time.date(Clock.now()) }
