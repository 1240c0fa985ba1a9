// The screen that lists the shutdowns.
import test_tabs { css }
import server/scenarios { wait }
import ../main { play }
import ../scenes { approved, request, set_up_team }

test "the list has each open shutdown's cost, and the closed ones on request"
    with scenarios, test_tabs {
  play(() => {
    (manager, ivy, sam) = set_up_team()
    expect ivy.open_tab("/shutdowns").is_visible("No shutdowns are planned.")
    _ = (request(ivy, "Pump B", 11, 13), approved(manager, sam, "Train 1", 9, 12))
    _ = (approved(manager, ivy, "Pump A", 1, 1), request(ivy, "Pump C", 1, 2))
    wait(24h)

    tab = ivy.open_tab("/shutdowns")
    expect tab.texts(css("tbody tr:nth-child(3) td"))
      == ["Service Pump B", "Intake", "Pump B", "11–13 Mar 2027", "Waiting", "20"]
    expect tab.texts(css("tbody td:nth-child(5)")) == ["Needs new dates", "Approved", "Waiting"]
    expect tab.texts(css("tbody td:nth-child(6)")) == ["60", "100", "20"]

    tab.click("Show done and canceled")
    tab.type("Search", "pump a 1 Mar done")
    expect tab.texts(css("tbody a")) == ["Service Pump A"]
  })
}
