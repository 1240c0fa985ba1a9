// Where things are drawn in the timeline, measured in a real browser.
import calls { Seen }
import test_tabs { css }
import server/scenarios { wait }
import ../main { play }
import ../people { invited }
import ../scenes {
  approved, break_down, follow_up, request, set_capacity, set_up_team, shutdown_of,
}
import ./helpers { days_under }
import ../shutdowns

test "bars, shadows and limiting stages lie over their own days" with scenarios, test_tabs {
  play(() => {
    (manager, ivy, sam) = set_up_team()
    _ = (approved(manager, sam, "Train 1", 4, 6), approved(manager, ivy, "Pump A", 10, 11))
    ivy.send(Server.shutdowns.cancel(Seen.of(shutdown_of(ivy, request(ivy, "Pump B", 20, 21)))))
    tab = ivy.open_tab("/")
    expect days_under(tab, ".bar") == [(10, 11), (4, 6)]
    expect days_under(tab, "[aria-label='Bank 1'] .shadow") == [(4, 6), (10, 11)]
    expect days_under(tab, ".limit.held-down") == [(4, 6), (10, 11)]
    expect days_under(tab, "rect.lost") == [(4, 4), (5, 5), (6, 6), (10, 10), (11, 11)]

    _ = request(sam, "Train 1", 30, 30)
    tab.visit("/?with_requests=true")
    expect days_under(tab, "rect.added") == [(30, 30)] and tab.count(css("rect.lost")) == 5
  })
}

test "a breakdown lies in its unit's lane, up to today if it's overdue, and hides no job"
    with scenarios, test_tabs {
  play(() => {
    (manager, ivy, sam) = set_up_team()
    _ = (approved(manager, ivy, "Pump A", 2, 5), break_down(ivy, "Pump A", 1))
    follow_up(ivy, break_down(ivy, "Pump B", 9), :take_back)
    follow_up(sam, break_down(sam, "Train 1", 9), :back_in_service)
    wait(48h)
    tab = ivy.open_tab("/?offset=-2")
    expect days_under(tab, ".bar.breakdown") == [(1, 3), (1, 1)]
    expect days_under(tab, "rect.broken") == [(1, 1), (2, 2), (3, 3)]
    expect days_under(tab, "rect.lost") == [(4, 4), (5, 5)]
    bars = tab.bounding_boxes(css("[aria-label='Pump A'] .bar"))
    expect bars.size == 2 and not bars[0].overlaps(bars[1])
    tab.click("Breakdown: Pump A tripped, 1–3 Mar 2027 (Overdue)")
    expect tab.texts(css("h1")) == ["Pump A tripped"]
  })
}

test "two jobs on one unit don't hide each other" with scenarios, test_tabs {
  play(() => {
    (_, ivy, _) = set_up_team()
    _ = (request(ivy, "Pump A", 3, 5), request(ivy, "Pump A", 5, 6), request(ivy, "Pump A", 7, 8))
    tops = ivy.open_tab("/").bounding_boxes(css(".bar")).map(box => box.y)
    expect tops[0] == tops[1] and tops[1] < tops[2]
  })
}

test "days that have gone by offer no shadow, and their requests aren't waiting"
    with scenarios, test_tabs {
  play(() => {
    (manager, ivy, sam) = set_up_team()
    _ = (approved(manager, sam, "Train 1", 1, 6), request(ivy, "Pump A", 2, 5))
    wait(48h)
    tab = ivy.open_tab("/?offset=-2")
    expect days_under(tab, "[aria-label='Bank 1'] .shadow") == [(3, 6)]
    expect tab.count(css("nav .badge")) == 0
  })
}

test "the band's initials fit a run of one day, even if all three stages tie"
    with scenarios, test_tabs {
  play(() => {
    (manager, ivy, sam) = set_up_team()
    set_capacity(manager, "Train 1", 20)
    set_capacity(manager, "Train 2", 80)
    for (engineer, unit) in [
      (ivy, "Pump A"),
      (invited("flo", :filtering_engineer).0, "Bank 1"),
      (sam, "Train 1"),
    ] {
      _ = approved(manager, engineer, unit, 4, 4)
    }

    tab = manager.open_tab(each("/", "/?is_quarter=true"))
    expect tab.texts(css(".held-down abbr")) == ["I", "F", "S"]
    run = tab.bounding_box(css(".held-down"))
    for letter in tab.bounding_boxes(css(".held-down abbr")) {
      expect run.x <= letter.x and letter.x + letter.width <= run.x + run.width
      expect run.y <= letter.y and letter.y + letter.height <= run.y + run.height
    }
  })
}
