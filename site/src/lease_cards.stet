// Leases at a glance.
import ../../src/lease { Ending }
import ../../src/poll { Verdict }
import ../../src/standings { Summary }
import ./share_bar { Piece, ShareBar, unlisted_piece }
import ./words

pub view LeaseCards(leases: [Summary]) {
  <ul class="lease-cards">
    for summary in leases { <LeaseCard summary={summary}/> }
  </ul>
}

view LeaseCard(summary: Summary) {
  live tally = summary.tally
  live pieces = [
    Piece { label: "Signed", share: @tally.signed, tone: :signed },
    Piece { label: "Awaiting signature", share: @tally.awaiting_signature, tone: :awaiting },
    Piece { label: "Undecided", share: @tally.undecided, tone: :undecided },
    unlisted_piece(@tally.unlisted),
    Piece { label: "Declined or withdrew", share: @tally.opposed, tone: :opposed },
  ]

  <li class="card lease-card">
    <div>
      <VerdictBadge summary={summary}/>
      <h3><a href="/leases/{summary.id}">{summary.title}</a></h3>
      <p class="muted">"{summary.parcel.name} · {summary.lessee}"</p>
    </div>
    <ShareBar
      label={words.bar_label(@tally)}
      pieces={@pieces}
      threshold={copy summary.threshold.share}
    />
    <p class="figures">
      <b>"{@tally.consenting.percent()} consenting · {@tally.signed.percent()} signed"</b>
      <span class="muted">"needs {words.threshold(summary.threshold)}"</span>
    </p>
    if summary.ending is none { <small class="muted">{next_step(summary)}</small> }
  </li>
}

fn next_step(summary: Summary) -> Text {
  owners = summary.tally.owners_needed.with_noun("more owner", "more owners")
  match summary.tally.verdict {
    :met => "It's ready for a land officer to close."
    :awaiting_signatures => "As few as {owners} could meet it by signing."
    :within_reach => "As few as {owners} could meet it."
    :needs_unlisted => "The listed owners can't meet it alone."
    :out_of_reach => "Those who declined or withdrew hold too much."
  }
}

pub view VerdictBadge(summary: Summary) {
  (label, tone) = badge(summary.ending, summary.tally.verdict)

  <span class="verdict badge {tone}">{label}</span>
}

table badge(ending: Ending?, verdict: Verdict) -> (Str, Literal) {
  some(:approved) | _                    => ("Closed as approved", "success")
  some(:dropped)  | _                    => ("Dropped", "")
  none            | :met                 => ("Threshold met", "success")
  none            | :awaiting_signatures => ("Awaiting signatures", "hue-1")
  none            | :within_reach        => ("Within reach", "")
  none            | :needs_unlisted      => ("Needs unlisted owners", "warning")
  none            | :out_of_reach        => ("Out of reach", "danger")
}
