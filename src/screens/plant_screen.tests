// The Plant screen, where the manager changes the units.
import calls { Edit, Seen }
import test_tabs { BrowserTab, css }
import server/scenarios { move_clock }
import ../account { signed_in }
import ../main { play }
import ../shutdowns
import ../people { invited }
import ../scenes {
  approved, job_for, remove_unit, request, shutdown_of, set_up_plant, set_up_team, unit_named,
}
import ../units { UnitDetails }

fn add_by_form(tab: BrowserTab, stage: Str, name: Str, capacity: Str) {
  tab.click("Add a unit to {stage}")
  tab.type("Name", name)
  tab.type("Capacity, in m³ a day", capacity)
  tab.click("Add")
}

test "the manager adds, edits and removes units, and each stage adds up" with scenarios, test_tabs {
  play(() => {
    tab = signed_in("manager").open_tab("/plant")
    add_by_form(tab, "Intake", "Pump A", "60000")
    add_by_form(tab, "Intake", "Pump B", "45000")
    add_by_form(tab, "Filtering", "Bank 1", "70000")
    expect tab.has_text(css(".stage-card.intake"), "105,000 m³ a day")

    tab.click("Edit Pump B")
    tab.type("Capacity, in m³ a day", "50000")
    tab.click("Save")
    expect tab.has_text(css(".stage-card.intake"), "110,000 m³ a day")

    tab.click("Remove Pump A")
    tab.click("Remove")
    expect tab.texts(css(".stage-card li > div")) == ["Pump B", "Bank 1"]
  })
}

test "each way to change the units says that it's from today" with scenarios, test_tabs {
  play(() => {
    tab = set_up_plant().open_tab("/plant")
    tab.click(each("Add a unit to Intake", "Edit Pump A", "Remove Pump A"))
    expect tab.has_text(css("dialog"), "from today")
  })
}

test "a name that's taken, or a negative capacity, is explained" with scenarios, test_tabs {
  play(() => {
    tab = signed_in("manager").open_tab("/plant")
    add_by_form(tab, "Intake", "Pump A", "60000")
    add_by_form(tab, "Filtering", "pump a", "-5")
    expect tab.is_visible("Enter a volume from 0 to 10,000,000 m³.")
    tab.type("Capacity, in m³ a day", "5")
    tab.click("Add")
    expect tab.is_visible("There's already a unit called Pump A.")
  })
}

test "a manager who removes a unit is told that an approved job now falls short"
    with scenarios, test_tabs {
  play(() => {
    (manager, ivy, _) = set_up_team()
    _ = approved(manager, ivy, "Pump A", 3, 5)
    tab = manager.open_tab("/plant")
    tab.click("Remove Pump C")
    tab.click("Remove")
    expect tab.is_visible("The approved plan falls below demand on 3–5 Mar 2027.")
  })
}

test "an engineer sees the units, but can't change them" with scenarios, test_tabs {
  play(() => {
    (manager, (ivy, _)) = (signed_in("manager"), invited("ivy", :intake_engineer))
    details = UnitDetails { name: "Pump A", capacity: 100 }
    id = manager.send(Server.units.add(:intake, details))
    tab = ivy.open_tab("/plant")
    expect tab.is_visible("Pump A") and tab.count(css("main button")) == 0

    refusal = "Only the plant manager can change the units."
    unit = unit_named(ivy, "Pump A")
    expect ivy.send(Server.units.add(:intake, details)) fails e and e.message == refusal
    expect ivy.send(Server.units.update(id, Edit.of(details, details))) fails e
      and e.message == refusal
    expect ivy.send(Server.units.remove(Seen.of(unit))) fails e and e.message == refusal
  })
}

test "a removed unit can't be changed or stopped, and its name is free again"
    with scenarios, test_tabs {
  play(() => {
    (manager, ivy, _) = set_up_team()
    (pump, job) = (unit_named(manager, "Pump C"), job_for(ivy, "Pump C", 3, 5))
    move_clock(24h)
    remove_unit(manager, "Pump C")
    (details, refusal) =
      (UnitDetails { name: "Pump C", capacity: 40 }, "That unit has been removed.")
    expect manager.send(Server.units.update(pump.id, Edit.of(details, details))) fails e
      and e.message == refusal
    expect manager.send(Server.units.remove(Seen.of(pump))) fails e and e.message == refusal
    expect ivy.send(Server.shutdowns.request(job)) fails e and e.message == refusal
    expect ivy.open_tab("/new").texts(css("option")) == ["Pump A", "Pump B"]
    expect ivy.open_tab("/").texts(css(".intake .lane-label")) == ["Pump A", "Pump B"]

    tab = manager.open_tab("/plant")
    add_by_form(tab, "Intake", "Pump C", "5")
    expect tab.texts(css(".intake li > .number")) == ["40 m³", "40 m³", "5 m³"]
    expect tab.has_text(css(".stage-card.intake"), "85 m³ a day")
  })
}

test "a canceled job isn't shown under its removed unit's name, which another may take"
    with scenarios, test_tabs {
  play(() => {
    (manager, ivy, _) = set_up_team()
    id = request(ivy, "Pump C", 3, 5)
    ivy.send(Server.shutdowns.cancel(Seen.of(shutdown_of(ivy, id))))
    remove_unit(manager, "Pump C")
    tab = ivy.open_tab("/shutdowns/{id}")
    expect tab.is_visible("Removed unit · 3–5 Mar 2027")
    expect tab.texts(css(".history p"))[0] == "ivy canceled 3–5 Mar 2027 on Pump C"
  })
}
