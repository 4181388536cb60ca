import test_tabs { open_tab }
import ./helpers/races { holding_for, three_nails_drawn }
import ./helpers/steps { resume, sail }

with test_tabs

const warning = "This gives up the race that you're in."

test "New race warns that it gives up a race once an order is given, and Escape keeps that race" {
  tab = open_tab("/")
  tab.click("New race")
  expect tab.is_visible("Cancel") and not tab.is_visible(warning)
  tab.click("Cancel")
  sail(tab, "Hoopoe", "Ray 4, inner lane")
  tab.click("New race")
  expect tab.is_visible(warning)
  tab.press("escape")
  expect not tab.is_visible("Cancel") and tab.is_enabled("Undo")
}

test "New race gives up nothing once the race is over" {
  tab = resume(holding_for(three_nails_drawn(), 6))
  tab.click("New race")
  expect tab.is_visible("Cancel") and not tab.is_visible(warning)
}
