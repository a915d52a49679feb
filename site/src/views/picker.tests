import test_tabs { css, open_tab }
import ./reader { button, drag, labeled, open_rule, pick, picked, piece }

with test_tabs

test "a pick replaces those that it overlaps, and a second click drops it" {
  tab = open_tab("/")
  pick(tab, "BDG")
  expect picked(tab) == "BDG" and tab.is_visible("You have 3, and there's a way to fit 4.")
  pick(tab, "C")
  expect picked(tab) == "CG"
  expect tab.texts(css(".picker .tone-yours")) == ["C", "G", "C", "G"]
  expect tab.texts(css(".picker .tone-idle:not(.blocked)")) == ["A", "J"]
  pick(tab, "G")
  tab.reload()
  expect picked(tab) == "C"
}

test "only a best answer leads on, and the rule's own is pointed out" {
  tab = open_tab("/")
  pick(tab, "ACF")
  expect not tab.is_visible("On to the proof")
  pick(tab, "H")
  expect tab.is_visible("On to the proof") and tab.has_text(css(".picker"), "it's the rule's own")
  tab.click("Drop my picks")
  tab.click("Pick for me")
  expect picked(tab) == "BDGJ" and tab.has_text(css(".picker"), "You have 4, and nobody can")
}

test "of intervals that start together, the later finish and then the earlier letter is picked for you" {
  tab = open_tab("/")
  open_rule(tab, "Earliest finish first")
  tab.click(button("shortcuts", "Clear"))
  for (name, start, end) in [
    ("A", 0.0, 2.0), ("B", 1.0, 3.0), ("C", 5.0, 7.0), ("D", 5.0, 9.0), ("E", 5.0, 9.0),
  ] {
    drag(tab, name, start, end)
  }

  tab.click("Pick for me")
  expect picked(tab) == "BD"
}

test "picks stay legal when their board changes" {
  tab = open_tab("/")
  pick(tab, "BDGJ")
  tab.click("Change this board")
  for _ in 0..2 { tab.press_in(piece("D"), "left") }
  tab.click(labeled("shortcuts", "Remove J"))
  expect picked(tab) == "BG"

  // A new interval isn't picked just because it has the letter of one that was.
  tab.click(button("shortcuts", "Clear"))
  expect tab.has_text(css(".picker"), "This board is empty.")
  tab.click(labeled("shortcuts", "Add B"))
  expect picked(tab) == ""
}
