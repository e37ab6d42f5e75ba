import test_tabs { css, open_tab }

test "every card is drawn with its stars" with test_tabs {
  tab = open_tab("/")
  expect tab.count(css(".animal-card")) == 30
  kettle = "[aria-label='Kettle the dragon: 2 Fire, 1 Tide']"
  expect tab.count(css("{kettle} .star.talent-fire")) == 2
  expect tab.count(css("{kettle} .star.talent-tide")) == 1
}
