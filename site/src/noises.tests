import test_tabs
import ./helpers { open_page }

test "the sound stays off after a reload" with test_tabs {
  tab = open_page()
  expect tab.attribute("Mute", "aria-pressed") == "false"
  tab.click("Mute")
  tab.reload()
  expect tab.attribute("Mute", "aria-pressed") == "true"
}
