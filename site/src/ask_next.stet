// The fewest undecided owners who could meet a lease's threshold.
import ../../src/standings { LeasePage }
import ./roster { Reach }
import ./share_bar { Swatch }

// `on.report` gets an owner's id.
pub view AskNext(page: LeasePage, on.report: Text) {
  <div class="card stack ask-next">
    <h2><Swatch tone={:needed}/>"The fewest who could meet it"</h2>
    <ol class="list">
      for owner in page.owners if owner.is_needed key owner.holding.owner_id {
        holding = owner.holding
        <li>
          <div>
            <a class="owner-name" href="/owners/{holding.owner_id}">{holding.name}</a>
            <small><Reach contact={owner.contact}/></small>
          </div>
          <b class="share">"{holding.share}"</b>
          <button
            class="small"
            aria-label="Record what {holding.name} said"
            on.click={on.report(holding.owner_id)}
          >
            "Record"
          </button>
        </li>
      }
    </ol>
    <small class="muted">
      "These are the largest undecided shares. Every owner still has a say."
    </small>
  </div>
}
