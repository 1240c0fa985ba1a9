// An engineer chooses dates on the page.
import test_tabs { BrowserTab, css }
import server/scenarios { becomes_true, wait }
import ../../share/calendar { march_days }
import ../main { play }
import ../scenes {
  add_unit, approved, move, plan_of, request, set_capacity, set_demand, set_up_team, shutdown_of,
}

fn suggestions(tab: BrowserTab) -> List<Text> {
  tab.texts(css(".suggestion .dates, .suggestion strong"))
}

test "an engineer is offered another team's shadow first, and requests it"
    with scenarios, test_tabs {
  play(() => {
    (manager, ivy, sam) = set_up_team()
    _ = (approved(manager, sam, "Train 1", 10, 12), approved(manager, sam, "Train 1", 20, 21))
    tab = ivy.open_tab("/")
    tab.click("Plan a shutdown")
    expect tab.texts(css("option")) == ["Pump A", "Pump B", "Pump C"]
    expect suggestions(tab) == [
      "10–12 Mar 2027", "Costs no water", "19–21 Mar 2027", "Costs 20 m³", "2–4 Mar 2027",
      "Costs 60 m³",
    ]
    expect tab.texts(css(".suggestion small"))[0] == "In the shadow of Train 1"

    tab.type("Job", "New seals")
    tab.click("Request approval")
    expect tab.is_visible("Waiting") and tab.is_visible("Pump A · 10–12 Mar 2027")
  })
}

test "a stage with a unit to spare is offered the first dates, at no cost"
    with scenarios, test_tabs {
  play(() => {
    (manager, ivy, _) = set_up_team()
    add_unit(manager, :intake, "Pump D", 40)
    tab = ivy.open_tab("/new")
    expect tab.texts(css(".chosen-unit")) == ["Pump A"] and tab.value("Days") == "3"
    expect tab.texts(css(".suggestion > *")) == [
      "2–4 Mar 2027", "Costs no water", "The stage has capacity to spare",
      "5–7 Mar 2027", "Costs no water", "The stage has capacity to spare",
      "8–10 Mar 2027", "Costs no water", "The stage has capacity to spare",
    ]
  })
}

test "a shadow that only two jobs together cast is still called one" with scenarios, test_tabs {
  play(() => {
    (manager, ivy, sam) = set_up_team()
    set_capacity(manager, "Pump A", 15)
    set_capacity(manager, "Pump B", 15)
    set_capacity(manager, "Pump C", 90)
    _ = (approved(manager, ivy, "Pump A", 10, 12), approved(manager, ivy, "Pump B", 10, 12))
    tab = sam.open_tab("/new")
    expect suggestions(tab)[..2] == ["10–12 Mar 2027", "Costs 45 m³"]
    expect tab.texts(css(".suggestion small"))[..2]
      == ["In the shadow of several jobs together", "No shadow on these days"]
  })
}

test "a shadow on one day isn't hidden by a dearer day beside it" with scenarios, test_tabs {
  play(() => {
    // Pump A usually costs 20 a day. It costs nothing on the 2nd, and 40 on the 3rd.
    (manager, ivy, sam) = set_up_team()
    set_demand(manager, 3, 3, 40)
    _ = (approved(manager, sam, "Train 1", 2, 2), approved(manager, ivy, "Pump B", 3, 3))
    tab = ivy.open_tab("/new?start=2027-03-02&days=2")
    expect suggestions(tab)[..2] == ["2–3 Mar 2027", "Costs 40 m³"]
    expect tab.texts(css(".suggestion small"))[0] == "In the shadow of Train 1"
    expect tab.is_visible("The shadow saves 20 m³")
  })
}

test "the calendar prices each start in the window, and marks those that fall short"
    with scenarios, test_tabs {
  play(() => {
    (manager, ivy, sam) = set_up_team()
    _ = approved(manager, sam, "Train 1", 4, 5)
    set_demand(manager, 8, 8, 81)
    tab = ivy.open_tab("/new")
    tab.type("Days", "2")
    tab.type("Deadline", "2027-03-10")
    expect tab.texts(css("button.price small"))
      == ["40", "20", "0", "20", "40", "misses demand", "misses demand", "40"]
    expect tab.texts(css(".legend li:has(.too-low)")) == ["Demand would be missed"]
    expect tab.texts(css(".no-cost span")) == ["4"]
      and tab.texts(css(".reduced span")) == ["3", "5"]

    tab.click("7–8 Mar 2027: Below demand")
    expect tab.value("Start") == "2027-03-07" and tab.texts(css(".chosen span")) == ["7", "8"]
    expect tab.has_text(css(".outcome"), "On Mon 8 Mar 2027, Intake would hold output to 80 m³")
  })
}

test "the suggestions follow another team's move" with scenarios, test_tabs {
  play(() => {
    (manager, ivy, sam) = set_up_team()
    train = approved(manager, sam, "Train 1", 10, 12)
    tab = ivy.open_tab("/new")
    move(sam, train, 20)
    expect becomes_true(15s, () => suggestions(tab)[..2] == ["2–4 Mar 2027", "Costs 60 m³"])
  })
}

test "a window that's too small, or a start outside it, is explained" with scenarios, test_tabs {
  play(() => {
    (_, ivy, _) = set_up_team()
    tab = ivy.open_tab("/new")
    tab.type("Job", "New seals")
    (deadline, message) = each(
      ("2027-03-03", "The job has to fit between its earliest start and its deadline."),
      ("0002-03-03", "Enter the year in full."),
    )

    tab.type("Deadline", deadline)
    expect tab.is_visible("Enter how long the job takes, and a window that has room for it.")
    tab.click("Request approval")
    expect tab.is_visible(message)
    expect tab.value("Job") == "New seals" and plan_of(ivy).shutdowns.is_empty()
  })
}

test "a request is made once, whatever the network does" with scenarios, test_tabs {
  play(() => {
    (_, ivy, _) = set_up_team()
    tab = ivy.open_tab("/new")
    tab.type("Job", "New seals")
    tab.set_network(each(:lost_request(1), :lost_reply(1), :repeat(5s)))
    tab.click("Request approval")
    wait(45s)
    expect plan_of(ivy).shutdowns.size == 1 and tab.is_visible("Waiting")
  })
}

test "an engineer who moves an approved job is told what it gives up" with scenarios, test_tabs {
  play(() => {
    (manager, ivy, sam) = set_up_team()
    (train, _) =
      (approved(manager, sam, "Train 1", 10, 12), approved(manager, ivy, "Pump A", 10, 11))
    tab = sam.open_tab("/shutdowns/{train}")
    tab.click("Move or edit")
    expect tab.is_visible("Save")
    expect suggestions(tab)[..2] == ["9–11 Mar 2027", "Costs 35 m³"]  // It's no shadow to itself.
    tab.click("20–22 Mar 2027: Costs 75 m³")
    expect tab.has_text(css(".outcome"), "Moving this gives up its approval")
    expect tab.texts(css("[aria-label='These would lose its shadow'] a")) == ["Service Pump A"]
    tab.click("Request approval")
    expect tab.is_visible("Waiting") and shutdown_of(sam, train).job.days() == march_days(20, 22)
  })
}

test "an engineer who moves an approved job is told of the request that it would clash with"
    with scenarios, test_tabs {
  play(() => {
    (manager, ivy, _) = set_up_team()
    (pump, _) = (approved(manager, ivy, "Pump A", 3, 5), request(ivy, "Pump B", 5, 7))
    tab = ivy.open_tab("/shutdowns/{pump}/edit?start=2027-03-06")
    expect tab.texts(css("[aria-label=\"Can't be approved along with\"] a")) == ["Service Pump B"]
  })
}

test "a job that was never in its shadow isn't said to lose it" with scenarios, test_tabs {
  play(() => {
    (manager, ivy, _) = set_up_team()
    (pump, _) = (approved(manager, ivy, "Pump A", 3, 5), request(ivy, "Pump B", 5, 7))
    tab = ivy.open_tab("/shutdowns/{pump}/edit?start=2027-03-06")
    expect tab.texts(css("[aria-label='These would lose its shadow'] a")) == []
  })
}

test "a link to better dates, or from a shadow, fills in the form" with scenarios, test_tabs {
  play(() => {
    (manager, ivy, sam) = set_up_team()
    _ = approved(manager, sam, "Train 1", 10, 14)
    tab = ivy.open_tab("/shutdowns/{request(ivy, "Pump A", 3, 4)}")
    tab.click("Move it there")
    tab.click("Request approval")
    expect tab.is_visible("Pump A · 10–11 Mar 2027")

    tab.visit("/")
    expect tab.count(css(".filtering .shadow a")) == 0
    tab.click(css("[aria-label='Pump B'] .shadow a"))
    expect tab.texts(css(".outcome h2")) == ["10–14 Mar 2027"]
    expect tab.texts(css(".outcome [aria-label=\"Can't be approved along with\"] a"))
      == ["Service Pump A"]
  })
}

test "the planner turns away those who can't use it" with scenarios, test_tabs {
  play(() => {
    (manager, ivy, sam) = set_up_team()
    tab = sam.open_tab("/shutdowns/{request(ivy, "Pump A", 3, 4)}/edit")
    expect tab.is_visible("Only an engineer of the Intake stage can change this shutdown.")
    expect manager.open_tab("/new").is_visible("Only a stage's engineer can plan a shutdown.")
  })
}
