import test_tabs { css, open_tab }
import ./reader { button, open_rule }

test "the stairs give the best score by each hour, and the choice behind it" with test_tabs {
  tab = open_tab("/")
  open_rule(tab, "Heaviest first")
  expect tab.texts(css(".stair")).join(" ")
    == "0 0 0 0 0 2 2 2 2 2 2 8 8 8 8 8 8 8 8 13 13 13 13 13 13"
  expect tab.texts(css(".options .winner")) == ["End with D: best(14) + 5 = 13"]

  tab.type("Hour", "14")
  expect tab.texts(css(".options > *"))
    == ["best(14) = 8", "Wait: best(13) = 8", "End with C: best(9) + 3 = 5"]
  expect tab.texts(css(".options .winner")) == ["Wait: best(13) = 8"]
  expect tab.texts(css(".staircase .bar")) == ["B 8"]

  tab.click(button("weights", "Clear"))
  tab.type("Hour", "0")
  expect tab.texts(css(".options > *")) == ["best(0) = 0", "Nothing is over when the day begins."]
}

test "every option that ties is a winner, and another rule's board forgets the hour"
    with test_tabs {
  tab = open_tab("/")
  tab.type("Hour", "13")
  expect tab.texts(css(".options h3")) == ["best(13) = 2"]
  expect tab.texts(css(".options .winner")) == ["Wait: best(12) = 2", "End with E: best(5) + 1 = 2"]
  expect tab.texts(css(".staircase .bar b")) == ["A", "C"]

  open_rule(tab, "Most per hour first")
  expect tab.texts(css(".options h3")) == ["best(23) = 12"]
  expect tab.texts(css(".options .winner")) == ["End with E: best(19) + 2 = 12"]
}

test "a stair is as tall as its score, and a click chooses its hour" with test_tabs {
  tab = open_tab("/")
  stairs = tab.bounding_boxes(css(".stair"))
  (floor, top) = (stairs[0].height, stairs[24].height)
  expect top > 100.0 and (stairs[9].height - (floor + top) / 2.0).abs() < 1.0
  tab.click(css(".stair:nth-child(10)"))
  expect tab.texts(css(".options h3")) == ["best(9) = 2"]
}
