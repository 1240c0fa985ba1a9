// A breakdown's own screen, where it's followed up.
import test_tabs { BrowserTab, css }
import server/scenarios { becomes_true, kill, move_clock, start }
import ../../share/calendar { march_days }
import ../main { play }
import ../people { invited }
import ../scenes {
  approval, break_down, breakdown_of, follow_up, remove_unit, request, set_up_team, shutdown_of,
}
import ./helpers { figures, charted_outputs }

fn buttons(tab: BrowserTab) -> List<Text> { tab.texts(css("main header button")) }

fn put_back_in_service(tab: BrowserTab) {
  tab.click("Back in service")
  tab.click("It's back")
}

test "a breakdown that's left alone is overdue, and keeps its days once it's closed"
    with scenarios, test_tabs {
  play(() => {
    (manager, ivy, _) = set_up_team()
    id = break_down(ivy, "Pump A", 2)
    move_clock(24h * 4)
    expect charted_outputs(manager.open_tab("/?offset=-4"), 1, 6) == [80, 80, 80, 80, 80, 100]
    for day in [5, 6] {
      office = manager.open_tab("/shutdowns/{request(ivy, "Pump B", day, day)}")
      expect office.is_disabled("Approve: Service Pump B") == (day == 5)
    }

    tab = ivy.open_tab("/breakdowns/{id}")
    expect tab.is_visible("Overdue") and tab.is_visible("Pump A · 1–5 Mar 2027")
    expect tab.texts(css(".facts dd")) == ["Pump A", "Mon 1 Mar 2027", "Tue 2 Mar 2027"]
    put_back_in_service(tab)
    expect tab.texts(css(".facts > *"))[4..] == ["Last day down", "Fri 5 Mar 2027"]
    expect tab.texts(css(".history p"))[0] == "ivy put the unit back in service, after 1–5 Mar 2027"

    move_clock(24h * 3)
    kill()
    start([])
    later = manager.open_tab("/?offset=-7")
    expect charted_outputs(later, 1, 6) == [80, 80, 80, 80, 80, 100]
      and figures(later)[1] == "100 m³"
  })
}

test "a report stops an approval, until its expected last day is brought forward"
    with scenarios, test_tabs {
  play(() => {
    ((manager, ivy, _), (ian, _)) = (set_up_team(), invited("ian", :intake_engineer))
    job = request(ivy, "Pump B", 3, 4)
    drawn_before = approval(manager, job)
    id = break_down(ivy, "Pump A", 3)
    expect manager.send(drawn_before) fails e and e.message.contains("30 m³ below demand")

    tab = ian.open_tab("/breakdowns/{id}")
    tab.click("Change the expected last day")
    expect tab.value("Expected last day down") == "2027-03-03"
    tab.type("Expected last day down", "2027-03-02")
    tab.click("Save")
    expect tab.texts(css(".history p")) == [
      "ian changed the expected last day, making it 1–2 Mar 2027",
      "ivy reported it, expected down 1–3 Mar 2027",
    ]

    office = manager.open_tab("/approvals")
    expect office.is_visible("Costs 40 m³")
    office.click("Approve: Service Pump B")
    expect shutdown_of(ivy, job).status == :approved
  })
}

test "a unit can be removed once it's back, and its breakdown keeps its days"
    with scenarios, test_tabs {
  play(() => {
    (manager, ivy, sam) = set_up_team()
    id = break_down(sam, "Train 2", 9)
    expect figures(manager.open_tab("/"))[0] == "25 m³"
    office = manager.open_tab("/shutdowns/{request(ivy, "Pump A", 2, 2)}")
    expect office.is_visible("Costs no water") and office.is_disabled("Approve: Service Pump A")
    expect remove_unit(manager, "Train 2") fails e and e.message.contains("open breakdown")

    move_clock(24h)
    put_back_in_service(sam.open_tab("/breakdowns/{id}"))
    move_clock(24h)
    remove_unit(manager, "Train 2")
    tab = manager.open_tab("/?offset=-2")
    expect charted_outputs(tab, 1, 2) == [25, 25] and figures(tab)[1] == "150 m³"
    tab.visit("/breakdowns/{id}")
    expect tab.is_visible("Train 2 (removed) · 1–2 Mar 2027")
  })
}

test "a report that's taken back never counts, and a later one outlasts its first day"
    with scenarios, test_tabs {
  play(() => {
    (_, ivy, _) = set_up_team()
    first = break_down(ivy, "Pump A", 3)
    tab = ivy.open_tab("/breakdowns/{first}")
    tab.click("Take back the report")
    tab.click("Take it back")
    expect tab.is_visible("Taken back")
      and tab.texts(css(".history p")) == [
        "ivy took back the report for 1–3 Mar 2027",
        "ivy reported it, expected down 1–3 Mar 2027",
      ]
    tab.visit("/")
    expect figures(tab) == ["100 m³", "0 m³", "0 m³", "0 m³", "0"]

    second = break_down(ivy, "Pump A", 3)
    move_clock(24h)
    expect buttons(ivy.open_tab("/breakdowns/{second}"))
      == ["Change the expected last day", "Back in service"]
    expect buttons(ivy.open_tab("/breakdowns/{first}")) == []
  })
}

test "everyone sees a breakdown, and only its stage's engineers get its buttons"
    with scenarios, test_tabs {
  play(() => {
    (manager, ivy, sam) = set_up_team()
    tab = each(manager, sam).open_tab("/breakdowns/{break_down(ivy, "Pump A", 1)}")
    expect tab.is_visible("Broken down") and buttons(tab) == []
    tab.visit("/breakdowns/nothing")
    expect tab.is_visible("There's no such breakdown.")
  })
}

test "a press is stopped once if a colleague has changed the breakdown" with scenarios, test_tabs {
  play(() => {
    ((_, ivy, _), (ian, _)) = (set_up_team(), invited("ian", :intake_engineer))
    id = break_down(ivy, "Pump A", 3)
    tab = ivy.open_tab("/breakdowns/{id}")
    tab.click("Change the expected last day")
    tab.type("Expected last day down", "2027-03-04")
    follow_up(ian, id, :expect_through(9))
    expect becomes_true(15s, () => tab.has_text(css("main header"), "1–9 Mar 2027"))
    tab.click("Save")
    expect tab.has_text(css("body"), "has changed since")
      and breakdown_of(ivy, id).days == march_days(1, 9)
  })
}

test "an engineer's own change doesn't stop their next press" with scenarios, test_tabs {
  play(() => {
    (_, ivy, _) = set_up_team()
    id = break_down(ivy, "Pump A", 3)
    tab = ivy.open_tab("/breakdowns/{id}")
    for last in ["2027-03-09", "2027-03-04"] {
      tab.click("Change the expected last day")
      tab.type("Expected last day down", last)
      tab.click("Save")
    }

    put_back_in_service(tab)
    expect tab.count(css(".history li")) == 4 and buttons(tab) == []
  })
}
