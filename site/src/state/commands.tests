import test_tabs { css }
import ../rules/example { example_plan }
import ../rules/space { Point }
import ../sample { gateway, open_with, point_to, saved }

with test_tabs

test "Escape ends a chain of strands, and then puts the tool down" {
  tab = open_with(gateway())
  tab.press("s")
  tab.press_in("Pole P3", "enter")
  tab.press("escape")
  expect tab.attribute("String", "aria-pressed") == "true" and not tab.is_visible("Done")
  tab.press("escape")
  expect tab.attribute("Select", "aria-pressed") == "true"
}

test "Delete removes the selection, but not from a field or another screen" {
  tab = open_with(gateway())
  tab.click(css(".problem .plain"))
  tab.press_in("Sag", "delete")
  tab.click("Flowers")
  tab.press("delete")
  expect saved(tab) == gateway()
  tab.click("Design")
  tab.press("delete")
  expect saved(tab).strands.keys() == [2]
  tab.press("ctrl+z")
  expect saved(tab) == gateway()
}

test "Backspace and Delete remove nothing behind an open menu" {
  tab = open_with(example_plan())
  tab.click(css(".problem strong", text: "Too low for the groom's horse"))
  for (menu, key) in [("Plan", "backspace"), ("Copy another day", "delete")] {
    tab.click(menu)
    tab.press(key)
    expect tab.texts(css(".lengths .total")) == ["In all 147.76 m"]
    tab.press("escape")
  }

  tab.press("delete")
  expect tab.texts(css(".lengths .total")) == ["In all 140.37 m"]
}

test "a shortcut in the middle of a drag only cancels the drag" {
  tab = open_with(gateway())
  point_to(tab, gateway().anchor(3).tip())
  tab.pointer_down()
  point_to(tab, Point { x: 900.0, y: 900.0, z: 500.0 })
  tab.press("delete")
  point_to(tab, Point { x: 800.0, y: 900.0, z: 500.0 })
  tab.pointer_up()
  expect saved(tab) == gateway()
}
