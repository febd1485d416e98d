// Draws the history of a lease or of an owner.
import locale
import ../../src/history { Report }
import ../../src/timeline { Item }
import ./words

pub view LeaseHistory(lease_id: Str) {
  live items = Server.timeline.of_lease(lease_id)

  <Timeline items={@items else []}>
    view subject(item) { {item.owner_name} }
  </Timeline>
}

// `subject` draws who or what a report was about.
pub view Timeline(items: [Item], subject: view(Item)) {
  <ol class="list timeline">
    for item in items row_height 72 {
      <li>
        <div>
          match item.event {
            :terms_issued => <b>"Version {item.version} of the terms was issued"</b>
            :closed(:approved) => <b>"Closed as approved"</b>
            :closed(:dropped) => <b>"Dropped"</b>
            :reopened => <b>"Reopened"</b>
            :renamed(_, was, now) => <b>"{was} was renamed {now}"</b>
            :reported(_, report) => <ReportText item={item} report={report}>
              subject(item)
            </ReportText>
          }
        </div>
        <small class="muted byline">"{item.author} · {locale.date_time(item.at)}"</small>
      </li>
    }
  </ol>
}

view ReportText(item: Item, report: Report, children: view()) {
  <b>children() ": {words.outcome(report.outcome)}"</b>
  if not item.is_current {
    " " <span class="badge">"Set aside with version {item.version}"</span>
  }
  <small>
    "{words.method(report.method)} on {locale.date(report.day)}"
    if report.follow_up is some(day) { ", to follow up on {locale.date(day)}" }
  </small>
  if not report.note.is_blank() { <p class="note">{report.note}</p> }
}
