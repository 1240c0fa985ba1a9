// What a breakdown does to the jobs around it.
import test_tabs { css }
import server/scenarios { move_clock }
import ../main { play }
import ../scenes { add_unit, approved, break_down, follow_up, overrun, set_up_team, shutdown_of }
import ./helpers { figures, charted_outputs }

test "a job is offered a breakdown's shadow" with scenarios, test_tabs {
  play(() => {
    (manager, ivy, sam) = set_up_team()
    _ = break_down(sam, "Train 1", 4)
    tab = ivy.open_tab("/")
    expect charted_outputs(tab, 1, 5) == [75, 75, 75, 75, 100]
    expect tab.attribute(css("[aria-label='Pump A'] .shadow > *"), "data-tip")
      == "Pump A can stop on 1–4 Mar 2027 and lose no more water"

    tab.visit("/new?days=2")
    tab.type("Job", "New seals")
    tab.type("Deadline", "2027-03-31")
    expect tab.value("Earliest start") == "2027-03-02"
    expect tab.texts(css(".suggestion > *"))[..3]
      == ["2–3 Mar 2027", "Costs no water", "In the shadow of Train 1's breakdown"]
    expect tab.texts(css("[aria-label='In the shadow of'] a")) == ["Train 1 tripped"]
    tab.click("Request approval")
    expect tab.texts(css(".cost > *")) == ["Costs no water", "The shadow saves 40 m³"]
    expect tab.texts(css("[aria-label='In the shadow of'] small"))
      == ["Breakdown · Train 1 · 1–4 Mar 2027"]

    office = manager.open_tab("/approvals")
    office.click("Approve: New seals")
    office.visit("/")
    expect figures(office) == ["75 m³", "100 m³", "0 m³", "40 m³", "0"]
  })
}

test "an overrun leaves the next job approved, and it's offered new dates"
    with scenarios, test_tabs {
  play(() => {
    (manager, ivy, _) = set_up_team()
    (running, next) =
      (approved(manager, ivy, "Pump A", 1, 3), approved(manager, ivy, "Pump B", 4, 6))
    move_clock(48h)
    _ = overrun(ivy, running, 5)
    tab = manager.open_tab("/?offset=-2")
    expect charted_outputs(tab, 3, 7) == [80, 40, 40, 80, 100]
    expect tab.is_visible("The approved plan falls below demand on 4–5 Mar 2027.")
    expect tab.texts(css(".short-days small"))
      == ["Overrun · Pump A · 4–5 Mar 2027", "Pump B · 4–6 Mar 2027"]
    expect shutdown_of(ivy, next).status == :approved
    expect tab.texts(css(".prompts a, .advice"))
      == ["Service Pump B", "Below demand. Try 6–8 Mar 2027."]
    expect figures(tab) == ["80 m³", "40 m³", "160 m³", "0 m³", "2"]
  })
}

test "a job on a broken unit is already stopped for the breakdown" with scenarios, test_tabs {
  play(() => {
    (manager, ivy, _) = set_up_team()
    job = approved(manager, ivy, "Pump A", 2, 4)
    _ = break_down(ivy, "Pump A", 3)
    tab = ivy.open_tab("/")
    expect charted_outputs(tab, 1, 5) == [80, 80, 80, 80, 100]
      and figures(tab)[1..3] == ["60 m³", "20 m³"]
    tab.visit("/shutdowns/{job}")
    expect tab.texts(css(".cost strong")) == ["Costs 20 m³"]
    expect tab.texts(css(".related h3, .related a")) == ["Already stopped for", "Pump A tripped"]
  })
}

test "a shadow that a breakdown and a job cast together names both" with scenarios, test_tabs {
  play(() => {
    (manager, ivy, sam) = set_up_team()
    add_unit(manager, :intake, "Pump D", 40)
    _ = (approved(manager, ivy, "Pump A", 2, 4), break_down(ivy, "Pump B", 9))
    tab = sam.open_tab("/new")
    expect tab.texts(css(".suggestion small"))[0]
      == "In the shadow of several stopped units together"
    expect tab.texts(css("[aria-label='In the shadow of these together'] a"))
      == ["Pump B tripped", "Service Pump A"]
  })
}

test "the warning names an overdue breakdown, and none that's over or was taken back"
    with scenarios, test_tabs {
  play(() => {
    (manager, ivy, sam) = set_up_team()
    follow_up(ivy, break_down(ivy, "Pump A", 9), :back_in_service)
    _ = break_down(sam, "Train 2", 1)
    move_clock(48h)
    follow_up(ivy, break_down(ivy, "Pump B", 9), :take_back)
    tab = manager.open_tab(each("/", "/plant"))
    expect tab.is_visible("The approved plan falls below demand on 3 Mar 2027.")
    expect tab.texts(css(".short-days a, .short-days .badge")) == ["Train 2 tripped", "Overdue"]
  })
}
