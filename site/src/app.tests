import test_tabs { css, open_tab }

with test_tabs

test "the five days say which of them need attention" {
  tab = open_tab("/")
  expect tab.texts(css(".days strong")) == ["Haldi", "Mehndi", "Sangeet", "Baraat", "Reception"]
  expect tab.texts(css(".verdict"))
    == ["All clear", "All clear", "All clear", "2 to fix", "All clear"]
}

test "each day is drawn with its own routes and its own light" {
  tab = open_tab("/")
  expect tab.count(css(".carpet.for-horse")) == 1 and tab.count(css(".stage.after-dark")) == 0
  tab.click(css(".days strong", text: "Sangeet"))
  expect tab.count(css(".carpet.for-horse")) == 0 and tab.count(css(".stage.after-dark")) == 1
}
