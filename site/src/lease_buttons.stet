// What an officer can do to a lease.
import calls
import widgets/dialog
import ../../src/closing
import ../../src/standings { LeasePage }

const approval_detail = "Its figures and its record of consent will be kept as they are, and no more answers or withdrawals can be recorded unless it's reopened."
const dropping_detail = "Unless it's reopened, nothing more can be recorded but the withdrawal of a consent, from that owner's card."

pub view LeaseButtons(page: LeasePage) {
  live decision = calls.deciding_on(page.revision)

  if page.summary.ending is none {
    <button
      class="ghost"
      on.click={
        if await dialog.confirm(
          "Drop this lease?",
          dropping_detail,
          accept: "Drop it",
          is_destructive: true,
        ) {
          await Server.closing.close(@decision.seen, :dropped)
        }
      }
    >
      "Drop"
    </button>
    <a class="button" href="/leases/{page.summary.id}/revise">"Change the terms"</a>
    if page.summary.tally.verdict is :met {
      <button
        class="primary"
        on.click={
          if await dialog.confirm(
            "Close this lease as approved?",
            approval_detail,
            accept: "Close it",
          ) {
            await Server.closing.close(@decision.seen, :approved)
          }
        }
      >
        "Close as approved"
      </button>
    }
  } else {
    <button
      on.click={
        if await dialog.confirm("Reopen this lease?", reopening_detail(page), accept: "Reopen it") {
          await Server.closing.reopen(@decision.seen)
        }
      }
    >
      "Reopen"
    </button>
  }
}

fn reopening_detail(page: LeasePage) -> Text {
  fate = if page.summary.ending == :approved and not page.lacks_record {
    "Its approved record of consent will be discarded, so print it first if the office needs it."
  } else {
    "Its record of consent will be a draft."
  }

  "The answers will stand, and will weigh what each owner holds today. {fate}"
}
