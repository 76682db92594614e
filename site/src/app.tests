import test_tabs { css, open_tab }

with test_tabs

test "each sample is drawn with its title and the ends of its scales" {
  tab = open_tab("/")
  expect tab.texts(css(".rule-title")).size == 4
  expect tab.texts(css("[data-scale=first] .end"))[..2] == ["10", "200"]
}
