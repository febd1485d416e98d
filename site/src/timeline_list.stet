// Draws the history of a lease or of an owner.
import locale
import ../../src/history { Report }
import ../../src/state { Parcel }
import ../../src/timeline { Item, ShownRename }
import ./words

pub view LeaseHistory(lease_id: Str) {
  live items = Server.timeline.of_lease(lease_id)

  <Timeline items={@items else []}>
    view subject(item) {
      if item.owner is some(name) { {name.worded()} }
    }
  </Timeline>
}

pub view OwnerHistory(items: [Item]) {
  <Timeline items={items}>
    view subject(item) { <a href="/leases/{item.lease_id}">{item.lease_title}</a> }
    view aside(item) {
      if item.owner is some(name) and name.has_changed() {
        <small>"Recorded for {name.worded()}"</small>
      }
    }
  </Timeline>
}

pub view Renames(renames: [ShownRename]) {
  <ol class="list timeline">
    for i, rename in renames key i {
      <li>
        <div><RenameText was={rename.was} now={rename.now}/></div>
        <Byline author={rename.author} at={rename.at}/>
      </li>
    }
  </ol>
}

// `subject` draws who or what a report was about, and `aside` anything that goes under it.
view Timeline(items: [Item], subject: view(Item), aside: view(Item)) {
  <ol class="list timeline">
    for item in items row_height 72 {
      <li>
        <div>
          match item.event {
            :terms_issued => <b>"Version {item.version} of the terms was issued"</b>
            :closed(:approved) => <b>"Closed as approved"</b>
            :closed(:dropped) => <b>"Dropped"</b>
            :reopened => <b>"Reopened"</b>
            :renamed(_, was, now) => <RenameText was={was} now={now}/>
            :tract_changed(was, now) => <TractChange was={was} now={now}/>
            :reported(_, report) => {
              <ReportText item={item} report={report}>subject(item)</ReportText>
              aside(item)
            }
          }
        </div>
        <Byline author={item.author} at={item.at}/>
      </li>
    }
  </ol>
}

view ReportText(item: Item, report: Report, children: view()) {
  <b>children() ": {words.report(report)}"</b>
  if not item.is_current {
    " " <span class="badge">"Set aside with version {item.version}"</span>
  }
  <small>
    "{words.method(report.method)} on {locale.date(report.day)}"
    if report.follow_up is some(day) { ", to follow up on {locale.date(day)}" }
  </small>
  if report.signature is some(signature) {
    <small class="signature">{words.signature(report.day, signature)}</small>
  }
  if not report.note.is_blank() { <p class="note">{report.note}</p> }
}

view RenameText(was: Str, now: Str) { <b>"{was} was renamed {now}"</b> }

view TractChange(was: Parcel, now: Parcel) {
  <b>"The tract's details were changed"</b>
  <ChangedDetail label="Name or number" was={was.name} now={now.name}/>
  <ChangedDetail label="Legal description" was={was.location} now={now.location}/>
  <ChangedDetail label="Size" was={words.acreage(was)} now={words.acreage(now)}/>
}

view ChangedDetail(label: Str, was: Str, now: Str) {
  if was != now {
    <small class="change">"{label}: from {quoted(was)} to {quoted(now)}"</small>
  }
}

fn quoted(detail: Str) -> Text {
  if detail.is_empty() { "blank" } else { "“{detail}”" }
}

pub view Byline(author: Str, at: Moment) {
  <small class="muted byline">"{author} · {locale.date_time(at)}"</small>
}
