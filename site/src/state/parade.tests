import test_tabs { css, wait }
import ../sample { gateway, open_with }

with test_tabs

test "the horse waits at a low strand, and goes on once it's lifted" {
  tab = open_with(gateway())
  tab.set_frame_rate(10)
  tab.click("Rehearse")
  wait(1s)
  expect tab.texts(css(".progress")) == ["On the way…"]
  wait(10s)
  expect tab.texts(css(".progress")) == ["Held up, until the way is cleared."]
  halted_at = tab.attribute(css(".travelers"), "transform")
  tab.click(css(".problem .small"))
  wait(5s)
  expect tab.texts(css(".progress")) == ["Through, with nothing in the way."]
  expect tab.attribute(css(".travelers"), "transform") != halted_at
}

test "a rehearsal ends when its route is removed, and doesn't come back with Undo" {
  tab = open_with(gateway())
  tab.click("Rehearse")
  expect tab.count(css(".progress")) == 1
  tab.click(css(".routes .plain"))
  tab.click("Remove")
  tab.click("Undo")
  expect tab.count(css(".progress")) == 0 and tab.is_visible("Rehearse")
}
