import test_tabs { css }
import ../reading { click_all, open_for_two, pin }
import ../rules/helpers { fit }

test "a chain whose first and last legs cross shows three numbers, each on its leg" with test_tabs {
  tab = open_for_two()
  width = each(1280, 360)
  tab.resize(width, 800)
  click_all(tab, ["Patterns", "Jumble Sale"])
  pin(tab, "2c 4d 5g 6j 7e 8i")
  tab.click("Check")
  expect tab.has_text(css(".verdict"), "arm 3, Waves, arm 5, Spots.")
  expect tab.texts(css(".order text")) == ["1", "2", "3"]

  layout = Layout { is_narrow: width < 700, sleeve_count: 10 }
  board = tab.bounding_box(css(".board > svg"))
  scale = layout.width() / board.width
  boxes = tab.bounding_boxes(css(".order > *"))
  for at, leg in [fit(2, 6), fit(4, 6), fit(4, 1)] {
    box = boxes[at]
    middle = (box.x + box.width / 2.0 - board.x, box.y + box.height / 2.0 - board.y)
    expect lies_on(layout.fit(leg), point(middle.0 * scale, middle.1 * scale))
    expect boxes[..at].all(earlier => not earlier.overlaps(box))
  }
}

fn lies_on(line: Curve, place: curves.Point) -> Bool {
  any step in 0..=1000 {
    on_line = line.at(F64(step) / 1000.0)
    (on_line.x - place.x).abs() < 1.0 and (on_line.y - place.y).abs() < 1.0
  }
}
