// One lease, and the work of getting consent for it.
import ../../src/standings
import ./layout { Office }
import ./outlook { Outlook }

view LeaseScreen(id: Text) at "/leases/{id}" in Office {
  live page = await Server.standings.one(id)
  live summary = @page.summary

  <title>"{@summary.title}, {@summary.parcel.name}"</title>
  <header>
    <hgroup>
      <h1>{@summary.title}</h1>
      <p>
        <a href="/tracts/{@summary.tract_id}">{@summary.parcel.name}</a>
        " · {@summary.lessee} · Terms version {@summary.version}"
      </p>
    </hgroup>
  </header>
  <Outlook page={@page}/>
}
