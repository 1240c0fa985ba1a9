import test_tabs { css }
import server/scenarios
import ./main { play }
import ./scenes { add_unit, approved, remove_unit, rename_unit, set_up_team, switch_unit }

test "each entry names the unit that the job was then on, by its latest name"
    with scenarios, test_tabs {
  play(() => {
    (manager, ivy, _) = set_up_team()
    id = approved(manager, ivy, "Pump A", 10, 12)
    switch_unit(ivy, id, "Pump B")
    tab = ivy.open_tab("/shutdowns/{id}")
    entries: List<Text> = [
      "ivy moved it to 10–12 Mar 2027 on Pump B",
      "Plant manager approved 10–12 Mar 2027 on Pump A",
      "ivy requested 10–12 Mar 2027 on Pump A",
    ]

    expect tab.texts(css(".history p")) == entries
    remove_unit(manager, "Pump A")
    tab.reload()
    expect tab.texts(css(".history p")) == entries

    // A new unit that takes a removed one's name is still another unit.
    add_unit(manager, :intake, "Pump A", 40)
    rename_unit(manager, "Pump A", "Pump D")
    rename_unit(manager, "Pump B", "Pump E")
    tab.reload()
    expect tab.texts(css(".history p")) == entries.map(it => it.replace("Pump B", "Pump E"))
  })
}
