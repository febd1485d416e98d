// One lease, and the work of getting consent for it.
import icons { Icon }
import widgets/menus
import widgets/tabs
import ../../src/account
import ../../src/standings
import ./answer_sheet
import ./ask_next { AskNext }
import ./layout { Office }
import ./lease_buttons { LeaseButtons }
import ./outlook { Outlook }
import ./report_form { ReportForm }
import ./roster { Roster }
import ./terms_panel { TermsPanel }
import ./timeline_list { LeaseHistory }

table Tab | label: Str {
  answers | "Answers"
  terms   | "Terms"
  history | "History"
}

// `reporting_on` is the id of the owner whose form is open, so that a follow-up can link to it.
view LeaseScreen(
  id: Text,
  edit tab: Tab = :answers,
  edit reporting_on: Text? = none,
) at "/leases/{id}" in Office {
  live me = await Server.account.me()
  live page = await Server.standings.one(id)
  live summary = @page.summary

  <title>"{@summary.title}, {@summary.parcel.name}"</title>
  <header>
    <hgroup>
      <h1>{@summary.title}</h1>
      <p>
        <a href="/tracts/{@summary.tract_id}">{@summary.parcel.name}</a>
        " · {@summary.lessee} · Terms version {@summary.version}"
      </p>
    </hgroup>
    <menus.Menu class="ghost">
      view label() { <Icon name={icons.printer}/>"Paperwork" }
      if @summary.ending is none {
        <menus.MenuLink href="/leases/{id}/forms">"Print consent forms"</menus.MenuLink>
      }
      <menus.MenuLink href="/leases/{id}/record">"Print the record of consent"</menus.MenuLink>
      <menus.MenuItem on.click={answer_sheet.download(@page)}>
        "Download the answers"
      </menus.MenuItem>
    </menus.Menu>
    if @me.is_officer { <LeaseButtons page={@page}/> }
  </header>
  <div class="overview">
    <Outlook page={@page}/>
    if @summary.tally.owners_needed > 0 {
      <AskNext page={@page} on.report={@reporting_on = value}/>
    }
  </div>
  <tabs.Tabs
    id="lease"
    aria-label="About this lease"
    items={Tab.all}
    selected={@tab}
    on.select={@tab = value}
  >
    view label(item) { {item.label} }
  </tabs.Tabs>
  <tabs.Panel id="lease">
    match @tab {
      :answers => <Roster page={@page} on.report={@reporting_on = value}/>
      :terms => <TermsPanel lease_id={id}/>
      :history => <LeaseHistory lease_id={id}/>
    }
  </tabs.Panel>
  if @page.owners.first_where(it => it.holding.owner_id == @reporting_on) is some(owner) {
    <ReportForm
      key={owner.holding.owner_id}
      summary={@summary}
      owner={owner}
      on.close={@reporting_on = none}
    />
  }
}
