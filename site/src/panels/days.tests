import test_tabs { css, open_tab }
import ../rules/example { example_plan }
import ../rules/fixtures { day_1, day_4, day_5, hang, horse_route, spot }
import ../rules/route { Route }
import ../rules/yard { Offset }
import ../sample { gateway, open_with }

with test_tabs

test "the five days say which of them need attention" {
  tab = open_tab("/")
  expect tab.texts(css(".days strong")) == ["Haldi", "Mehndi", "Sangeet", "Baraat", "Reception"]
  expect tab.texts(css(".verdict"))
    == ["All clear", "All clear", "All clear", "2 to fix", "All clear"]
}

test "a day isn't all clear while a pole stands in its route" {
  var plan = gateway()
  plan.set_route(1, horse_route(1500))
  expect open_with(plan).texts(css(".verdict")) == ["1 to fix", "Bare", "Bare", "Bare", "Bare"]
}

test "a day with no route isn't called all clear, once its strands are fixed" {
  var plan = example_plan()
  plan.remove_route(plan.routes_on(day_4)[0])
  plan.clear_day(day_5)
  tab = open_with(plan)
  expect tab.texts(css(".verdict")) == ["All clear", "All clear", "All clear", "1 to fix", "Bare"]
  expect tab.texts(css(".problem strong")) == ["Strands touch"]
  tab.click(css(".problem .small"))
  expect tab.texts(css(".verdict")) == ["All clear", "All clear", "All clear", "No route", "Bare"]
  expect tab.texts(css(".verdict.good")) == ["All clear", "All clear", "All clear"]
  expect tab.count(css(".unchecked svg")) == 1 and tab.count(css(".all-clear svg")) == 0
  tab.press("1")
  expect tab.count(css(".unchecked svg")) == 0 and tab.count(css(".all-clear svg")) == 1
}

type Dressing = bare | sound | grounded

// Each has the stops of a day's routes, as distances from the north wall.
pub table Routing | routes: List<List<Offset>> | goes_somewhere: Bool {
  no_route        | []                         | false
  straight        | [[0, 1400]]                | true
  only_spots      | [[0, 0], [900, 900, 900]]  | false
  round_trip      | [[0, 0], [9, 9, 10, 9]]    | true
}

data Outline { dressing: Dressing, routing: Routing }

test "each day's tab and crew sheet claim no more than was checked" {
  // Each of the twelve kinds of day takes its turn on each of the five days.
  kinds =
    Dressing.all.flat_map(dressing => Routing.all.map(routing => Outline { dressing, routing }))
  turn = each(0..kinds.size)
  days = List.filled_by(5, day => kinds[(day + turn) % kinds.size])

  // The routes are well away from the strand, so they add no problem of their own.
  var plan = gateway()
  plan.clear_day(day_1)
  for day, it in days {
    if it.dressing != :bare {
      hang(edit plan, 1, 2, if it.dressing == :sound { 50 } else { 550 }, day: day)
    }

    for stops in it.routing.routes {
      _ = plan.add_route(day, Route { ..horse_route(1800), stops: stops.map(y => spot(1800, y)) })
    }
  }

  tab = open_with(plan)
  tab.click("Crew sheet")
  for day, it in days {
    expect tab.texts(css(".verdict"))[day] == match it.dressing {
      :bare => "Bare"
      :grounded => "1 to fix"
      :sound => if it.routing.goes_somewhere { "All clear" } else { "No route" }
    }

    tab.press("{day + 1}")
    expect tab.has_text(css(".sheet"), "Headroom wasn't checked")
      == (it.dressing != :bare and not it.routing.goes_somewhere)
  }

  expect tab.count(css(".verdict.good"))
    == days.count(it => it.dressing == :sound and it.routing.goes_somewhere)
}

test "each day is drawn with its own routes and its own light" {
  tab = open_tab("/")
  expect tab.count(css(".carpet.for-horse")) == 1 and tab.count(css(".stage.after-dark")) == 0
  tab.click(css(".days strong", text: "Sangeet"))
  expect tab.count(css(".carpet.for-horse")) == 0 and tab.count(css(".stage.after-dark")) == 1
}
