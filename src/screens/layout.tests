// What goes around every screen.
import test_tabs { css }
import server/scenarios
import ../main { play }
import ../scenes { request, set_up_team }

test "the bar has room for every link and the menu, at any width" with scenarios, test_tabs {
  play(() => {
    (_, _, sam) = set_up_team()
    _ = request(sam, "Train 1", 3, 4)
    tab = sam.open_tab("/breakdowns")
    for width in [360, 770, 900, 1_060] {
      tab.resize(width, 700)
      boxes = tab.bounding_boxes(css("nav a, .account"))
      expect boxes.size == 7 and boxes.all(box => box.x + box.width <= F64(width))
    }
  })
}
