import test_tabs { css, open_tab, wait }
import ./helpers {
  break_line, desk_at, pick, post_label, previewed_gains, previewed_losses, run_until,
}

with test_tabs

const to_market = "Send to Market Square: +13,500 residents, 22 min"

test "a crew that's picked on the map is sent to the post that's clicked" {
  tab = open_tab("/")
  tab.resize(1366, 768)
  expect tab.bounding_box(css("[data-crew='7']")).width > 0.0
  tab.click(css("[data-crew='7']"))
  expect tab.count(css(".choice")) == 14
  tab.hover(css(".choice[aria-label^='Send to Market'] rect"))
  expect tab.count(css(".arrow")) == 1 and tab.count(css(".district.gained")) == 5
  tab.click(css(".choice[aria-label^='Send to Market'] rect"))
  expect tab.texts(css("[data-row='7'] small")) == ["To Market Square, 22 min"]
  expect tab.count(css(".choice")) == 0
}

test "a move can be ordered with the keyboard" {
  tab = open_tab("/")
  tab.press_in(css("[data-row='7']"), "enter")
  tab.press_in(to_market, "enter")
  expect tab.texts(css("[data-row='7'] b")) == ["Moving up"]
}

// Medic 4 alone covers 11,100 residents, and Brewery Yard's 2,300 too while Medic 3 is away. Medic
// 1 already covers all around Quarry Gate.
test "a move that would lose coverage says so" {
  tab = open_tab("/")
  pick(tab, 4)
  expect tab.texts(css(".choice[aria-label^='Send to Quarry'] .change")) == ["−13,400"]
}

test "a busy crew can't be picked" {
  tab = open_tab("/")
  expect tab.is_disabled(css("[data-row='3']"))
  tab.click(css("[data-crew='3']"))
  expect tab.count(css(".choice")) == 0
}

test "the clock waits while a post is being picked, and goes on when that's canceled" {
  tab = open_tab("/")
  tab.click("Run")
  pick(tab, 7)
  wait(2s)
  expect tab.texts(css(".clock")) == ["14:00"]
  tab.click(each("Cancel", css("[data-row='7']")))
  wait(1s)
  expect tab.texts(css(".clock")) == ["14:01"] and tab.count(css(".crew.moving")) == 0
}

test "accepting a proposal abandons a move that was half made" {
  tab = open_tab("/")
  pick(tab, 7)
  tab.click("Accept the move to Mill Lane")
  expect tab.count(css(".choice")) == 0 and tab.count(css(".crew.moving")) == 1
}

// Medic 1 has to settle by 15:30, so at 15:08 it can drive for 17 minutes.
test "a post that's too far for the crew's break says so" {
  tab = desk_at("15:08")
  pick(tab, 1)
  expect break_line(tab, 1) == ["Break at 15:10"]
  expect tab.texts(css(".choice[aria-label^='Send to Market'] text"))[1..] == ["17 min"]
  expect tab.texts(css(".choice[aria-label^='Send to Stadium'] text"))[1..]
    == ["18 min", "loses its break"]
}

// Medic 2 has yet to leave Larch Green, but from Mill Lane it will cover all of the gap except
// Chandlers Row, which has 2,900 residents. Medic 7 leaves 3,600 when it goes.
test "a move's figure counts a crew that's on its way, and will be at its post by then" {
  tab = open_tab("/")
  tab.click("Accept the move to Mill Lane")
  pick(tab, 7)
  expect tab.texts(css(".choice[aria-label^='Send to Market'] .change")) == ["−700"]
}

test "a move's figure allows for the crews that will come free before it's done" {
  (time, crew, post, gain) = each(
    ("14:35", 2, "Mill Lane", "−1,400"),
    ("14:37", 2, "Mill Lane", "+1,000"),
    ("14:46", 8, "Cider Press", "+400"),
  )
  tab = desk_at(time)
  pick(tab, crew)
  expect post_label(tab, post)[0] == gain
}

test "a move's preview allows for the crews that will come free before it's done" {
  tab = desk_at("14:37")
  pick(tab, 2)
  tab.focus(css(".choice[aria-label^='Send to Mill Lane']"))
  expect tab.count(css(".district.gained")) == 1 and tab.count(css(".district.lost")) == 1
  expect tab.attribute(css(".district.gained"), "data-place") == "Weavers Court"
  expect tab.attribute(css(".district.lost"), "data-place") == "Sawmill"
}

// Medic 3 has just come free, and has to have settled by 16:00.
test "no post warns of a break that's already out of reach" {
  tab = desk_at("15:59")
  pick(tab, 3)
  expect tab.count(css(".choice")) == 14 and tab.count(css(".choice .cost")) == 0
}

test "a card that went while it had the focus isn't previewed in place of her own move" {
  tab = desk_at("14:00")
  accept = "Accept the move to West Circle"
  tab.hover(css(".clock"))
  tab.focus(accept)
  run_until(tab, "14:20")
  expect not tab.is_visible(accept)
  run_until(tab, "14:36")
  expect tab.is_visible(accept) and tab.count(css(".arrow, .gained, .lost")) == 0

  pick(tab, 8)
  tab.hover(css(".choice[aria-label^='Send to Observatory'] rect"))
  expect tab.attribute(css(".arrow"), "d")?.starts_with("M898.0 462.0") == true
  expect previewed_gains(tab).is_empty()
  expect previewed_losses(tab)
    == ["Airfield", "Cider Press", "Lighthouse", "Long Acre", "Pear Tree", "Sheepwash", "The Dunes"]
  tab.hover(css(".choice[aria-label^='Send to Cider Press'] rect"))
  expect previewed_gains(tab).size == 5 and previewed_losses(tab) == ["Lighthouse", "Sheepwash"]
}
