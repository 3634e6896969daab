import random
import test_tabs
import ../rules/fits { arm_count }
import ../rules/helpers { fit }
import ../testing/fixtures { the_crossed_six }
import ../testing/playing { open_for_two, pin }
import ../testing/reading { expect_separate_bows }

fn places_for(layout: Layout, bowed: [Fit], drawn: [Fit]) -> List<Point> {
  tie_bows(layout, bowed, drawn).map(bow => bow.place)
}

test "there's a choice for each arm, and no bow at one can touch a bow at another" {
  layout = Layout { is_narrow: each(true, false), sleeve_count: each(9..=12) }
  expect choices.size == arm_count
  heights = choices.map(along => layout.fit(fit(0, 0)).at(along).y)
  for at, height in heights {
    expect heights[..at].all(earlier => (height - earlier).abs() >= bow_size.height)
    for arm in 0..arm_count {
      for sleeve in 0..layout.sleeve_count {
        expect layout.fit(fit(arm, sleeve)).at(choices[at]).y == height
      }
    }
  }
}

test "eight ribbons each have a bow of their own, however they cross" (seed: Int) {
  layout = Layout { is_narrow: each(true, false), sleeve_count: each(9..=12) }
  var rng = random.new(seed)
  sleeves = rng.sample(List.filled_by(layout.sleeve_count, sleeve => sleeve), arm_count)
  order = each(sleeves, sleeves.sorted().reversed())
  ribbons = rng.sample(List.filled_by(arm_count, arm => fit(arm, order[arm])), arm_count)
  places = places_for(layout, ribbons, ribbons)
  expect places.size == arm_count
  for at, place in places {
    expect choices.any(along => layout.fit(ribbons[at]).at(along) == place)
    for other in places[..at] {
      expect (place.x - other.x).abs() > 45.2 or (place.y - other.y).abs() > 26.2
    }
  }
}

test "a bow moves off a ribbon that crosses its own, even one that has no bow" {
  layout = Layout { is_narrow: false, sleeve_count: 10 }
  (bowed, crossing) = (fit(5, 9), fit(6, 2))
  expect places_for(layout, [bowed], [bowed]) == [layout.fit(bowed).at(choices[0])]
  expect places_for(layout, [bowed], [bowed, crossing]) == [layout.fit(bowed).at(choices[1])]
}

test "a bow keeps out from under a slip's labels while another choice is free" (seed: Int) {
  layout = Layout { is_narrow: each(true, false), sleeve_count: 10 }
  var rng = random.new(seed)
  sleeves = rng.sample(List.filled_by(10, sleeve => sleeve), arm_count)
  ribbons = List.filled_by(arm_count, arm => fit(arm, sleeves[arm]))
  for place in places_for(layout, ribbons[..6], ribbons) {
    for kind in MarkKind.all {
      expect (place.y - layout.fit(ribbons[0]).at(kind.label_along).y).abs() > 20.0
    }
  }
}

test "six ribbons show six bows, though two of them cross" with test_tabs {
  tab = open_for_two()
  tab.resize(each(1280, 360), 800)
  pin(tab, the_crossed_six)
  expect_separate_bows(tab, 6)
}
