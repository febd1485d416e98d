// The first screen, which has every lease.
import ../../src/follow_ups
import ../../src/standings
import ./follow_up_list { FollowUpList }
import ./layout { Office }
import ./lease_cards { LeaseCards }

view LeasesScreen() at "/" in Office {
  live leases = await Server.standings.list(none)
  live planned = await Server.follow_ups.list()
  live open = @leases.filter(lease => lease.ending is none)
  live closed = @leases.filter(lease => lease.ending is not none)

  <title>"Leases"</title>
  <hgroup>
    <h1>"Proposed leases"</h1>
    <p>"Each owner's answer weighs as much as their share of the tract."</p>
  </hgroup>
  if @open.is_empty() {
    <div class="empty">
      <h2>"No lease is waiting for consent"</h2>
      <p>
        "A land officer enters a tract and its owners' shares, and then proposes a lease on it."
      </p>
      <a class="button primary" href="/tracts">"Go to the tracts"</a>
    </div>
  } else {
    <LeaseCards leases={@open}/>
    <section><h2>"Follow-ups"</h2><FollowUpList planned={@planned}/></section>
  }
  if not @closed.is_empty() {
    <section><h2>"Closed"</h2><LeaseCards leases={@closed}/></section>
  }
}
