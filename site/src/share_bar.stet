// Draws a whole tract as a bar, with a piece for each share.
import ../../share/fraction { Fraction }

pub type Tone = held | signed | awaiting | consenting | needed | undecided | unlisted | opposed

pub data Piece { label: Text, share: Fraction, tone: Tone }

pub fn unlisted_piece(share: Fraction) -> Piece {
  Piece { label: "No owner listed", share, tone: :unlisted }
}

// `label` says what the bar shows, for someone who can't see it. A `threshold` is marked by a line.
pub view ShareBar(label: Str, pieces: [Piece], threshold: Fraction? = none) {
  <div class="bar" role="img" aria-label={label}>
    <div class="pieces">
      for i, piece in pieces if not piece.share.is_zero() key i {
        <span
          class="piece tone-{piece.tone.name}"
          style.width="{100.0 * piece.share.roughly()}%"
          data-tip="{piece.label}: {piece.share}"
        ></span>
      }
    </div>
    if threshold is some(share) {
      <span class="threshold" style.left="{100.0 * share.roughly()}%"></span>
    }
  </div>
}

pub view Swatch(tone: Tone) { <span class="swatch tone-{tone.name}"></span> }
