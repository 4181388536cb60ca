import test_tabs { open_tab }
import ./game { Order }
import ./helpers/positions { spot }
import ./helpers/steps { saved_order, text_of }

with test_tabs

test "Enter or Space picks the ring that has the focus, and gives no order" {
  tab = open_tab("/")
  tab.focus("Ray 3, middle lane")
  tab.press(each("enter", "space"))
  expect text_of(tab, "[data-heading=ahead] small") == "Lose 1 plank | Speed 4"
  expect tab.is_enabled("Give the order") and tab.is_disabled("Undo")
  tab.press("g")
  expect saved_order(tab, 0) == Order { ship: 0, goal: spot(3, :middle), heading: :ahead }
}
