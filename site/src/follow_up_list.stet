// The follow-ups that the staff have planned, across every open lease.
import locale
import ../../src/follow_ups { FollowUp }
import ./parts { today }
import ./roster { Reach }

pub view FollowUpList(planned: [FollowUp]) {
  var opened_on = today()

  if planned.is_empty() {
    <p class="muted">
      "None are planned. Give a follow-up date when you record a contact, and it will be listed here."
    </p>
  }
  <ul class="list follow-ups">
    for item in planned key (item.lease_id, item.owner_id) {
      <li>
        <div>
          <a class="owner-name" href="/owners/{item.owner_id}">{item.name}</a>
          <span class="muted">" about "</span>
          <a href="/leases/{item.lease_id}">{item.lease_title}</a>
          <small>
            <Reach contact={item.contact}/> if not item.note.is_blank() { " · {item.note}" }
          </small>
        </div>
        <span
          class="badge"
          class.danger={item.day < @opened_on}
          class.warning={item.day == @opened_on}
        >
          if item.day < @opened_on { "Overdue since " }
          if item.day == @opened_on { "Today" } else { {locale.date(item.day)} }
        </span>
        <a
          class="button small"
          href="/leases/{item.lease_id}?reporting_on={item.owner_id}"
          aria-label="Follow up with {item.name} about {item.lease_title}"
        >
          "Record"
        </a>
      </li>
    }
  </ul>
}
