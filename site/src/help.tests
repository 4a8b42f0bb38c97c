import test_tabs { css, open_tab, wait }
import ./desk/helpers { pick }

with test_tabs

test "the help pauses the clock, and keys do nothing behind it" {
  tab = open_tab("/")
  tab.click("Run")
  tab.click("Help")
  tab.press("a")
  wait(3s)
  tab.click("Close")
  expect tab.count(css("dialog")) == 0
  expect tab.texts(css(".clock")) == ["14:00"] and tab.count(css(".crew.moving")) == 0
}

test "each shortcut does what the help says" {
  tab = open_tab("/")
  tab.press("p")
  expect tab.is_visible("Pause")
  tab.press("p")
  pick(tab, 1)
  tab.press("escape")
  expect tab.count(css(".choice")) == 0
  tab.press("a")
  expect tab.texts(css("[data-row='2'] small")) == ["To Mill Lane, 8 min"]
  tab.press("r")
  expect tab.count(css(".desk")) == 0
  tab.press("?")
  expect tab.count(css("dialog")) == 1
}

test "a proposal can't be accepted unseen from the review" {
  tab = open_tab("/")
  for key in ["r", "a", "r"] { tab.press(key) }
  expect tab.count(css(".desk")) == 1 and tab.count(css(".crew.moving")) == 0
}

test "the help explains the orders for breaks, and their notices" {
  tab = open_tab("/")
  tab.click("Help")
  expect ["Start now", "Hold", "Release", "notice"].all(word => tab.has_text(css("dialog"), word))
}

test "the help explains Send" {
  tab = open_tab("/")
  tab.click("Help")
  expect ["Send", "two minutes sooner", "stands down"].all(
    word => tab.has_text(css("dialog"), word)
  )
}

test "the help opens at its start, even where it has to scroll" {
  tab = open_tab("/")
  tab.resize(360, 640)
  tab.click("Help")
  expect tab.bounding_box(css("dialog h2")).y > 0.0
}

test "the help doesn't promise another crew to the call that a sent one leaves" {
  tab = open_tab("/")
  tab.click("Help")
  expect tab.has_text(css("dialog"), "takes its turn in the queue")
  expect not tab.has_text(css("dialog"), "gets another crew")
}
