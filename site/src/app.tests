import test_tabs { css, open_tab, wait }

with test_tabs

test "the map names the neighborhoods that the first call leaves exposed" {
  tab = open_tab("/")
  expect tab.texts(css(".name.exposed")) == ["Old Town", "Ropewalk"]
}

test "the clock runs only when it's told to, and at the chosen speed" {
  tab = open_tab("/")
  wait(2s)
  expect tab.texts(css(".clock")) == ["14:00"]
  tab.click("Run")
  wait(2200ms)
  tab.click("Pause")
  wait(2s)
  expect tab.texts(css(".clock")) == ["14:03"]
  tab.click("30×")
  tab.click("Run")
  wait(2200ms)
  expect tab.texts(css(".clock")) == ["14:04"]
}

test "an ambulance drives from its station to the call, whose pin then goes" {
  tab = open_tab("/")
  medic = css("[data-crew='3']")
  expect tab.attribute(medic, "style")?.contains("translate(468px, 378px)") == true
  expect tab.attribute(css("[data-call='1']"), "transform") == "translate(398 398)"
  tab.click("Run")
  wait(2500ms)
  expect tab.attribute(medic, "style")?.contains("translate(398px, 398px)") == true
  expect tab.count(css("[data-call='1']")) == 0
}
