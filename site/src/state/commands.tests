import test_tabs { css, role }
import ../rules/example { example_plan }
import ../rules/space { Point }
import ../sample { gateway, open_with, point_to, saved }

with test_tabs

test "Escape ends a chain of strands, and then puts the tool down" {
  tab = open_with(gateway())
  tab.press("s")
  tab.press_in("Pole P3", "enter")
  tab.press("escape")
  expect tab.attribute("String", "aria-pressed") == "true" and not tab.is_visible("Done")
  tab.press("escape")
  expect tab.attribute("Select", "aria-pressed") == "true"
}

test "Delete removes the selection, but not from a field or another screen" {
  tab = open_with(gateway())
  tab.click(css(".problem .plain"))
  tab.press_in("Sag", "delete")
  tab.click("Flowers")
  tab.press("delete")
  expect saved(tab) == gateway()
  tab.click("Design")
  tab.press("delete")
  expect saved(tab).strands.keys() == [2]
  tab.press("ctrl+z")
  expect saved(tab) == gateway()
}

test "Backspace and Delete remove nothing behind an open menu" {
  tab = open_with(example_plan())
  tab.click(css(".problem strong", text: "Too low for the groom's horse"))
  for (menu, key) in [("Plan", "backspace"), ("Copy another day", "delete")] {
    tab.click(menu)
    tab.press(key)
    expect tab.texts(css(".lengths .total")) == ["In all 147.76 m"]
    tab.press("escape")
  }

  tab.press("delete")
  expect tab.texts(css(".lengths .total")) == ["In all 140.37 m"]
}

test "whatever is selected, no menu of the page lets a key remove it until that's closed" {
  tab = open_with(gateway())
  tab.press_in(each("Pole P1", css(".problem .plain"), css(".route .plain")), "enter")
  key = each("delete", "backspace")

  // The count fails for a menu that's added later, until it's listed here.
  openers = [css("header [aria-haspopup=menu]"), css("main [aria-haspopup=menu]")]
  expect tab.count(css("[aria-haspopup]")) == openers.size
  opener = openers[each(0..openers.size)]
  if each(true, false) { tab.click(opener) } else { tab.press_in(opener, "enter") }
  tab.press(key)
  expect saved(tab) == gateway() and tab.is_visible(role(:menu))
  tab.press("escape")
  tab.press(key)
  expect saved(tab) != gateway()
}

test "a shortcut in the middle of a drag only cancels the drag" {
  tab = open_with(gateway())
  point_to(tab, gateway().anchor(3).tip())
  tab.pointer_down()
  point_to(tab, Point { x: 900.0, y: 900.0, z: 500.0 })
  tab.press("delete")
  point_to(tab, Point { x: 800.0, y: 900.0, z: 500.0 })
  tab.pointer_up()
  expect saved(tab) == gateway()
}
