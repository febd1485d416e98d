// One lease, and the work of getting consent for it.
import ../../src/standings
import ./ask_next { AskNext }
import ./layout { Office }
import ./outlook { Outlook }
import ./report_form { ReportForm }
import ./roster { Roster }

view LeaseScreen(id: Text) at "/leases/{id}" in Office {
  live page = await Server.standings.one(id)
  live summary = @page.summary
  var reporting_on: Text? = none  // an owner's id

  <title>"{@summary.title}, {@summary.parcel.name}"</title>
  <header>
    <hgroup>
      <h1>{@summary.title}</h1>
      <p>
        <a href="/tracts/{@summary.tract_id}">{@summary.parcel.name}</a>
        " · {@summary.lessee} · Terms version {@summary.version}"
      </p>
    </hgroup>
  </header>
  <div class="overview">
    <Outlook page={@page}/>
    if @summary.tally.owners_needed > 0 {
      <AskNext page={@page} on.report={@reporting_on = value}/>
    }
  </div>
  <Roster page={@page} on.report={@reporting_on = value}/>
  if @page.owners.first_where(it => it.holding.owner_id == @reporting_on) is some(owner) {
    <ReportForm
      key={owner.holding.owner_id}
      summary={@summary}
      owner={owner}
      on.close={@reporting_on = none}
    />
  }
}
