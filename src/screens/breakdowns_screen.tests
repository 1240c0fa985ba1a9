// The screen that lists the breakdowns.
import test_tabs { css }
import server/scenarios { move_clock }
import ../main { play }
import ../scenes { break_down, follow_up, set_up_team }

test "closed breakdowns can be found too, the latest first" with scenarios, test_tabs {
  play(() => {
    (manager, ivy, sam) = set_up_team()
    expect manager.open_tab("/breakdowns").is_visible("No unit is reported down.")
    follow_up(ivy, break_down(ivy, "Pump A", 9), :back_in_service)
    move_clock(24h)
    follow_up(ivy, break_down(ivy, "Pump B", 9), :take_back)
    move_clock(24h)
    _ = break_down(sam, "Train 1", 4)
    tab = manager.open_tab("/breakdowns")
    expect tab.texts(css("tbody td"))
      == ["Train 1 tripped", "Breakdown", "Salt removal", "Train 1", "3–4 Mar 2027", "Broken down"]

    tab.visit("/")
    tab.click("See the closed ones too")
    expect tab.texts(css("tbody td:nth-child(6)"))
      == ["Broken down", "Taken back", "Back in service"]
    tab.click("Pump A tripped")
    expect tab.is_visible("Pump A · 1 Mar 2027")
  })
}
