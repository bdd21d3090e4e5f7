import test_tabs { css, open_tab }

with test_tabs

test "the plan shows the sofas, their fittings and the chalk where the room has them" {
  tab = open_tab("/")
  expect tab.texts(css(".owner")) == ["Mina’s", "Theo’s"]
  expect tab.attribute(css(".piece:last-of-type .body"), "transform")
    == "translate(450,420) rotate(0)"
  expect tab.count(css("#plan .felt")) == 4 and tab.count(css("#plan .rubber")) == 4
  expect tab.attribute(css(".chalk polygon"), "points") == "508,46 732,46 732,174 508,174"
}
