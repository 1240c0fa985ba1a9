// A unit's whole name can be read wherever it's all that says which unit is meant.
import test_tabs { BoundingBox, BrowserTab, css }
import server/scenarios { TestClient }
import ../main { play }
import ../scenes { add_unit, approved, request, set_up_team }
import ./helpers { days_under }

fn is_inside(inner: BoundingBox, outer: BoundingBox) -> Bool {
  outer.x <= inner.x + 0.5
    and inner.x + inner.width <= outer.x + outer.width + 0.5
    and outer.y <= inner.y + 0.5
    and inner.y + inner.height <= outer.y + outer.height + 0.5
}

// Gives the unit two jobs that share a day, and looks at its lane and at each form that offers it.
fn check_name(manager: TestClient, sam: TestClient, name: Str, width: Int) {
  (job, _) = (approved(manager, sam, name, 4, 6), request(sam, name, 6, 9))
  (tab, lane) = (sam.open_tab("/"), ".unit-lane:has(.bar)")
  tab.resize(width, 900)
  expect not tab.overflows_horizontally(css(".lane-label"))
  expect tab.texts(css("{lane} .lane-label span")) == [name]
  expect days_under(tab, ".bar") == [(4, 6), (6, 9)]
  for part in tab.bounding_boxes(css("{lane} :is(.bar, .lane-label span)")) {
    expect is_inside(part, tab.bounding_box(css(lane)))
  }

  tab.click("Report a breakdown")
  check_choice(tab, name)
  for address in ["/new", "/shutdowns/{job}/edit"] {
    tab.visit(address)
    check_choice(tab, name)
  }
}

fn check_choice(tab: BrowserTab, name: Str) {
  tab.type("Unit", name)
  shown = css(".chosen-unit")
  expect tab.texts(shown) == [name] and not tab.overflows_horizontally(shown)
  expect is_inside(tab.bounding_box(shown), tab.bounding_box(css("select")))
  expect not tab.overflows_horizontally(css("html, dialog"))
}

test "names that start alike are shown whole, on a desk and on a phone" with scenarios, test_tabs {
  play(() => {
    (manager, _, sam) = set_up_team()
    longest = "Reverse osmosis second pass train no. 12"
    for number in 1..=6 {
      add_unit(manager, :salt_removal, "Reverse osmosis train {number}", 5)
    }

    add_unit(manager, :salt_removal, longest, 5)
    check_name(manager, sam, each("Reverse osmosis train 2", longest), each(1_400, 390))
  })
}

test "a wide name with no space in it doesn't push the planner off a phone"
    with scenarios, test_tabs {
  play(() => {
    ((manager, _, sam), name) = (set_up_team(), "W".repeat(40))
    add_unit(manager, :salt_removal, name, 5)
    check_name(manager, sam, name, 320)
  })
}

table Letter | text: Str {
  narrow     | "i"
  wide       | "W"
  arabic     | "ض"
  space      | " x"
}

type RunLength = Int where 1 <= it <= 40
type Window = Int where 320 <= it <= 2_560

test "any name is shown whole, in any window" (runs: List<(Letter, RunLength)>, width: Window)
    with scenarios, test_tabs {
  set_time_limit(5m)
  var name = "N"
  for (letter, length) in runs {
    for _ in 0..length {
      if name.char_count() + letter.text.char_count() <= 40 { name.add(letter.text) }
    }
  }

  play(() => {
    (manager, _, sam) = set_up_team()
    add_unit(manager, :salt_removal, name, 5)
    check_name(manager, sam, name, width)
  })
}
