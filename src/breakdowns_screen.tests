// The lists of breakdowns, on the overview and on a screen of their own.
import test_tabs { css }
import server/scenarios { move_clock }
import ./main { play }
import ./people { invited }
import ./scenes { approved, break_down, follow_up, overrun, request, set_up_team }

test "the overview lists open breakdowns, overdue ones first and then by first day"
    with scenarios, test_tabs {
  play(() => {
    (manager, ivy, sam) = set_up_team()
    tab = invited("ann").0.open_tab("/")
    expect tab.texts(css(".open-breakdowns p, .open-breakdowns a")) == ["No unit is reported down."]
    _ = (overrun(ivy, approved(manager, ivy, "Pump A", 1, 5), 7), break_down(sam, "Train 1", 4))
    move_clock(24h)
    _ = break_down(ivy, "Pump B", 3)
    move_clock(24h)
    _ = break_down(sam, "Train 2", 3)
    follow_up(ivy, break_down(ivy, "Pump C", 3), :back_in_service)
    move_clock(24h)
    tab.reload()
    expect tab.texts(css(".open-breakdowns small, .open-breakdowns .badge")) == [
      "Breakdown · Pump B · 2–4 Mar 2027",
      "Overdue",
      "Breakdown · Train 2 · 3–4 Mar 2027",
      "Overdue",
      "Breakdown · Train 1 · 1–4 Mar 2027",
      "Overrun · Pump A · 6–7 Mar 2027",
    ]
  })
}

test "closed breakdowns can be found too, the latest first" with scenarios, test_tabs {
  play(() => {
    (manager, ivy, sam) = set_up_team()
    expect manager.open_tab("/breakdowns").is_visible("No unit is reported down.")
    follow_up(ivy, break_down(ivy, "Pump A", 9), :back_in_service)
    move_clock(24h)
    follow_up(ivy, break_down(ivy, "Pump B", 9), :take_back)
    move_clock(24h)
    _ = break_down(sam, "Train 1", 4)
    tab = manager.open_tab("/breakdowns")
    expect tab.texts(css("tbody td"))
      == ["Train 1 tripped", "Breakdown", "Salt removal", "Train 1", "3–4 Mar 2027", "Broken down"]

    tab.visit("/")
    tab.click("See the closed ones too")
    expect tab.texts(css("tbody td:nth-child(6)"))
      == ["Broken down", "Taken back", "Back in service"]
    tab.click("Pump A tripped")
    expect tab.is_visible("Pump A · 1 Mar 2027")
  })
}

test "the bar has room for every link and the menu, at any width" with scenarios, test_tabs {
  play(() => {
    (_, _, sam) = set_up_team()
    _ = request(sam, "Train 1", 3, 4)
    tab = sam.open_tab("/breakdowns")
    for width in [360, 770, 900, 1_060] {
      tab.resize(width, 700)
      boxes = tab.bounding_boxes(css("nav a, .account"))
      expect boxes.size == 7 and boxes.all(box => box.x + box.width <= F64(width))
    }
  })
}
