// How far a lease is from its threshold.
import ../../src/standings { LeasePage, Standing, Summary }
import ./lease_cards { VerdictBadge }
import ./parts { ShareStat }
import ./share_bar { Piece, ShareBar, Swatch, Tone, unlisted_piece }
import ./words

pub view Outlook(page: LeasePage) {
  live summary = page.summary
  live tally = page.summary.tally

  <div class="card stack outlook">
    <div class="row">
      <h2>"Needs {words.threshold(@summary.threshold)} of the whole tract"</h2>
      <span class="end"><VerdictBadge summary={@summary}/></span>
    </div>
    <ShareBar
      label={words.bar_label(@tally)}
      pieces={pieces(page)}
      threshold={@summary.threshold.share}
    />
    <dl class="stats" class.five={not @tally.unlisted.is_zero()}>
      <ShareStat label="Signed" share={@tally.signed}><Swatch tone={:signed}/></ShareStat>
      <ShareStat label="Consenting" share={@tally.consenting}>
        <Swatch tone={:consenting}/>
      </ShareStat>
      <ShareStat label="Undecided" share={@tally.undecided}><Swatch tone={:undecided}/></ShareStat>
      if not @tally.unlisted.is_zero() {
        <ShareStat label="No owner listed" share={@tally.unlisted}>
          <Swatch tone={:unlisted}/>
        </ShareStat>
      }
      <ShareStat label="Declined or withdrew" share={@tally.opposed}>
        <Swatch tone={:opposed}/>
      </ShareStat>
    </dl>
    <p role="status">{explanation(@summary)}</p>
    if page.lacks_record { <p class="alert">{words.no_record}</p> }
  </div>
}

// Consent grows from the left and refusal from the right, so whichever crosses the line decides.
fn pieces(page: LeasePage) -> List<Piece> {
  held = page.owners.map(owner => Piece {
    label: owner.holding.name,
    share: owner.holding.share,
    tone: tone_of(owner),
  })

  (held + [unlisted_piece(page.summary.tally.unlisted)]).sorted_by(piece => Int(piece.tone))
}

fn tone_of(owner: Standing) -> Tone {
  match owner.stance {
    :signed => :signed
    :awaiting_signature => :awaiting
    :declines | :withdrew => :opposed
    :not_reached | :reached => if owner.is_needed { :needed } else { :undecided }
  }
}

fn explanation(summary: Summary) -> Text {
  tally = summary.tally
  if summary.ending is some(:approved) {
    return "These are the shares and the answers as they stood when it was closed."
  }

  if summary.ending is some(:dropped) {
    return "These are the shares as they stood when it was dropped. An owner can still withdraw their consent, which is recorded from their card."
  }

  match tally.verdict {
    :met => "Owners holding {tally.signed} of the tract have signed. Any of them may withdraw until the lease is approved."
    :awaiting_signatures => "Owners holding {tally.consenting} of the tract consent, but only signatures count toward approval. As few as {tally.owners_needed} more could meet it by signing."
    :within_reach => "{gap(summary)} As few as {tally.owners_needed.with_noun("undecided owner", "undecided owners")} could meet it."
    :needs_unlisted => "It would fall short even if every undecided owner agreed. It depends on finding the owners of the other {tally.unlisted}."
    :out_of_reach => "Owners holding {tally.opposed} of the tract have declined or withdrawn. It can't be met unless some of them change their answer."
  }
}

fn gap(summary: Summary) -> Text {
  shortfall = summary.tally.shortfall
  match summary.threshold.comparison {
    :at_least => "It needs {shortfall} more of the tract."
    :more_than if shortfall.is_zero() => "Consent is exactly on the line, and has to pass it."
    :more_than => "It needs over {shortfall} more of the tract."
  }
}
