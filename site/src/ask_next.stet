// The fewest owners who could meet a lease's threshold, by agreeing or else by signing.
import ../../src/standings { LeasePage }
import ./roster { Reach }
import ./share_bar { Swatch }

// A longer list is cut short, and says so. A phone gives no sign that a box can be scrolled.
const shown_at_first = 5

// `on.report` gets an owner's id.
pub view AskNext(page: LeasePage, on.report: Text) {
  var shows_all = false
  live needed = page.owners.filter(owner => owner.is_needed)
  live shown_count = if @shows_all { @needed.size } else { min(@needed.size, shown_at_first) }
  live is_for_signatures = page.summary.tally.verdict is :awaiting_signatures

  <div class="card stack ask-next">
    if @is_for_signatures {
      <h2><Swatch tone={:awaiting}/>"The fewest signatures that would meet it"</h2>
    } else {
      <h2><Swatch tone={:needed}/>"The fewest who could meet it"</h2>
    }
    <ol class="list">
      for owner in @needed[..@shown_count] key owner.holding.owner_id {
        holding = owner.holding
        <li>
          <div>
            <a class="owner-name" href="/owners/{holding.owner_id}">{holding.name}</a>
            <small><Reach contact={owner.contact}/></small>
          </div>
          <b class="share">"{holding.share}"</b>
          <button
            class="small"
            aria-label="Record what {holding.name} said"
            on.click={on.report(holding.owner_id)}
          >
            "Record"
          </button>
        </li>
      }
    </ol>
    if @needed.size > shown_at_first {
      <p class="row">
        <b>"Showing {@shown_count} of {@needed.size} owners"</b>
        <button class="small end" on.click={@shows_all = not @shows_all}>
          if @shows_all { "Show fewer" } else { "Show all {@needed.size}" }
        </button>
      </p>
    }
    <small class="muted">
      if @is_for_signatures {
        "These are the largest shares that are awaiting signature."
      } else {
        "These are the largest undecided shares. Every owner still has a say."
      }
    </small>
  </div>
}
