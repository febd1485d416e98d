import calls { Seen }
import test_tabs { css }
import server/scenarios
import ./history { Report, report }
import ./leases { grazing, propose_grazing }
import ./main { play }
import ./outreach
import ./people { invited }
import ./standings { answer, open_lease, standing }

test "a lease's history says who recorded what, and what has been set aside"
    with scenarios, test_tabs {
  play(() => {
    (lease, (ray, _)) = (propose_grazing(), invited("ray"))
    consent = Report { ..report(:agrees, "02-20"), note: "Signed form is on file." }
    ray.send(Server.outreach.record(Seen.of(standing(lease, "Ada").question), consent))
    lease.revise(grazing("$20"))
    answer(lease, :declines, ["Ben"])

    tab = open_lease(lease)
    tab.click("History")
    expect tab.texts(css(".timeline b")) == [
      "Ben: Declined",
      "Version 2 of the terms was issued",
      "Ada: Agreed",
      "Version 1 of the terms was issued",
    ]
    expect tab.texts(css(".timeline .badge")) == ["Set aside with version 1"]
    expect tab.texts(css(".byline"))[2].starts_with("ray · Mar 1, 2027")
    expect tab.is_visible("By phone on Feb 20, 2027") and tab.is_visible("Signed form is on file.")
  })
}
