import random
import test_tabs { BoundingBox, BrowserTab, css }
import ../../rules/example { example_plan }
import ../../rules/fixtures {
  add_pole, canopy, day_1, day_4, empty_plan, fairy_lights, hang, hooks_at, spot,
}
import ../../rules/plan { Plan, day_count }
import ../../rules/yard { Anchor, AnchorKind, Compass, Yard }
import ./reading { open_sheet }

with test_tabs

fn is_inside(inner: BoundingBox, outer: BoundingBox) -> Bool {
  outer.x <= inner.x <= outer.x + outer.width - inner.width
    and outer.y <= inner.y <= outer.y + outer.height - inner.height
}

// The names that are whole in the picture, each on one label, with nothing of another over it.
fn readable_names(tab: BrowserTab) -> List<Text> {
  picture = tab.bounding_box(css(".layout > svg"))
  (labels, boxes) =
    (tab.bounding_boxes(css(".anchor-label")), tab.bounding_boxes(css(".anchor-label text")))
  var found = List<Text>()
  for at, name in tab.texts(css(".anchor-label text")) {
    if is_inside(boxes[at], picture)
        and labels.count(it => it.overlaps(boxes[at])) == 1
        and boxes.count(it => it.overlaps(boxes[at])) == 1 {
      found.push(name)
    }
  }

  found.sorted()
}

fn expect_each_anchor_is_named(plan: Plan) {
  tab = open_sheet(plan, day_1)
  lens = Camera(plan.yard, from_above, Placement {})
  for (width, is_printing) in [(1280, false), (680, true)] {
    tab.resize(width, 1046)
    tab.set_printing(is_printing)
    expect readable_names(tab) == plan.anchors.keys().map(id => plan.anchor_name(id)).sorted()

    // A strand's end is joined to the label that names its anchor, and is under no other.
    picture = tab.bounding_box(css(".layout > svg"))
    (labels, boxes) =
      (tab.bounding_boxes(css(".anchor-label")), tab.bounding_boxes(css(".anchor-label text")))
    (names, leaders) = (tab.texts(css(".anchor-label text")), tab.bounding_boxes(css(".leader")))
    for id, anchor in plan.anchors {
      (dot, scale) = (lens.dot(anchor.tip()), picture.width / camera.width)
      end = BoundingBox {
        x: picture.x + dot.x * scale,
        y: picture.y + dot.y * scale,
        width: 0.0,
        height: 0.0,
      }

      at = names.find(plan.anchor_name(id)) else panic("it has no name")
      expect is_inside(end, leaders[at]) and leaders[at].overlaps(boxes[at])
      expect labels.all(it => is_inside(boxes[at], it) or not is_inside(end, it))
    }

    // The labels hide little more of the courtyard than their names need.
    expect labels.sum(it => it.width * it.height) < 5.0 * boxes.sum(it => it.width * it.height)
  }
}

test "in the example, each anchor has a label to itself" {
  tab = open_sheet(example_plan(), day_4)
  expect tab.count(css(".anchor-label")) == 12 and readable_names(tab).size == 12
}

test "the picture names both hooks when one is above the other, on paper too" {
  var plan = hooks_at([(500, 0, 650), (500, 0, 400), (500, 1400, 650), (1500, 1400, 400)])
  hang(edit plan, 1, 3, 50, material: fairy_lights)
  hang(edit plan, 2, 4, 50)
  tab = open_sheet(plan, day_1)
  for is_printing in [false, true] {
    tab.set_printing(is_printing)
    expect readable_names(tab) == ["H1", "H2", "H3", "H4"]
  }
}

test "the picture names both of two poles that stand close together" {
  var plan = empty_plan()
  for x in [500, 540] { _ = add_pole(edit plan, x, 700, 500) }
  hang(edit plan, 1, 2, 50)
  expect readable_names(open_sheet(plan, day_1)) == ["P1", "P2"]
}

// Pairs of anchors with a garland on each. Most are a few steps from the last, or in the same spot,
// so they make heaps and chains, which run along walls and into corners.
fn crowd(yard: Yard, pairs: Int) -> Plan {
  var plan = Plan(yard), rng = random.new(u64(pairs)), place = spot(yard.width, 0)
  for id in 1..=pairs * 2 {
    step = if rng.below(6) == 0 { 600 } else { 40 }
    place =
      yard.nearest_spot(place.x + step * (rng.below(5) - 2), place.y + step * (rng.below(5) - 2))
    kind = AnchorKind.all[rng.below(2)]
    _ = plan.add_anchor(Anchor { kind, spot: place, height: 100 + rng.below(700) })
    if id % 2 == 0 { hang(edit plan, id - 1, id, 20) }
  }

  plan
}

test "however the anchors crowd together, each one's name can be read where it is" {
  set_time_limit(120s)
  (width, depth) = each((800, 800), (2000, 1400), (4000, 800), (4000, 4000))
  expect_each_anchor_is_named(crowd(Yard { width, depth }, pairs: each(3, 12, 55)))
}

test "every name can be read in a ceiling of hundreds of hooks" {
  set_time_limit(120s)

  // Their names need more room than the courtyard has.
  var plan = canopy(rows: 330)
  for day in 1..day_count { plan.clear_day(day) }
  expect_each_anchor_is_named(plan)
}

// A hook every 1.5 m round the walls of the largest courtyard, with a garland from each to the
// next.
fn fringe() -> Plan {
  var plan = Plan(Yard { width: 4000, depth: 4000 })
  for wall in Compass.all {
    for along in 100..4000 by 150 {
      id = plan.add_anchor(Anchor {
        kind: :hook,
        spot: plan.yard.spot_on(wall, along),
        height: 500,
      })

      if along > 100 { hang(edit plan, id - 1, id, 50) }
    }
  }

  plan
}

test "labels along the walls leave the courtyard to be seen" {
  set_time_limit(120s)
  expect_each_anchor_is_named(fringe())
}
