import random
import test_tabs { css }
import ../rules/helpers { fit }
import ../rules/pins { are_apart }
import ../testing/playing { click_all, open_for_two, pin }
import ../testing/reading { lies_on }
import ./curves { point }

test "a chain whose first and last legs cross shows three numbers, each on its leg" with test_tabs {
  tab = open_for_two()
  width = each(1280, 360)
  tab.resize(width, 800)
  click_all(tab, ["Patterns", "Jumble Sale"])
  pin(tab, "2c 4d 5g 6j 7e 8i")
  tab.click("Check")
  expect tab.has_text(css(".verdict"), "arm 3, Waves, arm 5, Spots.")
  expect tab.texts(css(".order text")) == ["1", "2", "3"]

  layout = Layout { is_narrow: width < 700, sleeve_count: 10 }
  board = tab.bounding_box(css(".board > svg"))
  scale = layout.width() / board.width
  boxes = tab.bounding_boxes(css(".order > *"))
  for at, leg in [fit(2, 6), fit(4, 6), fit(4, 1)] {
    box = boxes[at]
    middle = (box.x + box.width / 2.0 - board.x, box.y + box.height / 2.0 - board.y)
    expect lies_on(layout.fit(leg), point(middle.0 * scale, middle.1 * scale))
    expect boxes[..at].all(earlier => not earlier.overlaps(box))
    expect tab.bounding_boxes(css(".bows > *")).all(bow => not bow.overlaps(box))
  }
}

// Some cardigan has any chain of distinct arms and sleeves, and a number is 33 across.
test "every number lies on its own leg, clear of the arms' tags and of the others, in any chain" (
  seed: Int,
) {
  var rng = random.new(seed)
  layout = Layout { is_narrow: rng.chance(0.7), sleeve_count: rng.between(9, 12) }
  link_count = each(rng.between(1, 7), 8)
  var arms = rng.sample(List.filled_by(8, arm => arm), link_count)
  var sleeves = rng.sample(List.filled_by(layout.sleeve_count, sleeve => sleeve), link_count)

  // Nearly every leg then crosses every other.
  if rng.chance(0.3) {
    (arms, sleeves) = (arms.sorted(), sleeves.sorted().reversed())
  }

  links = List.filled_by(link_count, at => fit(arms[at], sleeves[at]))
  legs = legs_of(links)
  ribbons = legs.filter(leg => not leg.is_link).map(leg => leg.fit)
  places = number_places(layout, legs, bows.tie_bows(layout, ribbons, ribbons))
  expect places.size == 2 * link_count - 1
  for at, place in places {
    expect lies_on(layout.fit(fit(arms[(at + 1) / 2], sleeves[at / 2])), place)
    expect 324.0 <= place.y <= 532.0
    for other in places[..at] {
      expect (place.x - other.x).abs() > 33.1 or (place.y - other.y).abs() > 33.1
    }
  }
}

test "no two starts touch, for any two legs that could be in one chain, on any board" {
  layout = Layout { is_narrow: each(true, false), sleeve_count: each(9..=12) }
  fits = List.filled_by(8 * layout.sleeve_count, at => fit(at % 8, at / 8))
  legs = fits.map(fit => Leg { fit, is_link: true }) + fits.map(fit => Leg { fit, is_link: false })
  starts = legs.map(leg => layout.fit(leg.fit).at(leg.start()))
  for at, leg in legs {
    expect 324.0 <= starts[at].y <= 532.0
    for earlier, other in legs[..at] {
      if leg.is_link != other.is_link or are_apart(leg.fit, other.fit) {
        expect are_clear(starts[at], number_size, starts[earlier], number_size)
      }
    }
  }
}

test "a number moves off a crossing, and otherwise sits a little before the middle of its leg" {
  layout = Layout { is_narrow: false, sleeve_count: 10 }
  alone = fit(2, 6)
  expect (number_places(layout, legs_of([alone]), [])[0].y - layout.fit(alone).at(0.38).y).abs()
    < 0.1
  legs = legs_of([alone, fit(4, 1)])
  for at, place in number_places(layout, legs, []) {
    for other in legs.filter(leg => leg != legs[at]) {
      expect every step in 0..=1000 {
        on_line = layout.fit(other.fit).at(F64(step) / 1000.0)
        (on_line.x - place.x).hypot(on_line.y - place.y) > 20.0
      }
    }
  }
}
