import json
import test_tabs { BrowserTab, css, open_tab, wait }
import ./game { Order }
import ./helpers/races { saved_race, three_heaps }
import ./helpers/steps { card, race_a_friend, resume, sail, sail_first_round, text_of, yet_to_sail }

with test_tabs

const names: List<Text> = ["Hoopoe", "Falcon", "Roc", "Minnow", "Dolphin", "Whale"]

fn on_chart(tab: BrowserTab, part: Str) -> List<Int> {
  names.map(name => Int(tab.count(css(".vessel[data-ship={name}] {part}"))))
}

test "the mountain takes just what the page forecast, and only once" {
  set_time_limit(120s)
  tab = race_a_friend()
  sail_first_round(tab)
  expect text_of(tab, ".prompt") == "The mountain pulls…"
  expect text_of(tab, ".fleet li small")
    == "Risks 1 plank | Risks a nail | Sheltered | Sheltered | Risks 1 plank | Sheltered"
  expect [1, 2, 3, 4, 5].map(ray => tab.count(css(".beam[data-ray='{ray}']"))) == [0, 1, 1, 1, 0]
  expect on_chart(tab, ".nail.doomed") == [1, 1, 0, 0, 1, 0]

  wait(1m)
  expect on_chart(tab, ".nail") == [9, 10, 14, 10, 10, 14]
  expect on_chart(tab, ".plank") == [6, 8, 10, 7, 7, 10]
  expect tab.count(css(".caught")) == 3 and tab.count(css(".flotsam")) == 2
  expect text_of(tab, ".prompt, .round") == "Pearl's order | Round 2 of 7"
  tab.click("The mountain has drawn 3 nails")
  expect tab.texts(css(".log li")) == [
    "Round 1: Dolphin lost a nail, and with it 1 spare plank.",
    "Round 1: Falcon lost a nail.",
    "Round 1: Hoopoe lost a nail, and with it 1 spare plank.",
  ]
}

test "crates that fall with their plank leave the score" {
  set_time_limit(120s)
  tab = race_a_friend()

  // Otherwise the caption would have faded by the time that it's read.
  tab.set_reduced_motion(true)
  sail_first_round(tab)
  wait(5s)
  sail(tab, "Dolphin", "Ray 6, inner lane")
  sail(tab, "Falcon", "Ray 8, inner lane")
  expect text_of(tab, "li[data-ship=Falcon] small") == "Risks 2 crates"
  sail(tab, "Minnow", "Ray 6, middle lane, behind Dolphin")
  sail(tab, "Hoopoe", "Ray 4, inner lane", :hard_out)
  sail(tab, "Whale", "Ray 5, middle lane")
  sail(tab, "Roc", "Ray 2, outer lane")
  wait(5s)
  expect on_chart(tab, ".crate") == [3, 3, 7, 3, 5, 7]
  expect text_of(tab, ".score") == "0 landed · 13 to come | 0 landed · 15 to come"
  expect text_of(tab, ".wreckage text") == "−2 crates"

  // The wreckage is cleared away by the next order.
  sail(tab, "Falcon", "Ray 12, inner lane")
  expect tab.count(css(".wreckage")) == 0
}

test "with reduced motion, a loss is still shown on the chart" {
  set_time_limit(120s)
  tab = race_a_friend()
  tab.set_reduced_motion(true)
  sail_first_round(tab)
  wait(2s)
  expect text_of(tab, ".wreckage text") == "−1 plank | −1 plank"
}

test "Undo takes back an order and the computer's answer, even one that's still to come" {
  tab = open_tab("/")
  expect tab.is_disabled("Undo")
  sail(tab, "Roc", "Ray 2, outer lane")
  wait(each(0s, 1s, 5s))
  tab.click("Undo")
  wait(10s)
  expect yet_to_sail(tab) == 6
  expect tab.is_disabled("Undo") and tab.is_disabled("Give the order")
}

test "Undo after a pull puts the nails back" {
  set_time_limit(120s)
  tab = race_a_friend()
  sail_first_round(tab)
  wait(5s)
  tab.click("Undo")
  wait(5s)
  expect on_chart(tab, ".nail") == [10, 11, 14, 10, 11, 14] and yet_to_sail(tab) == 1
}

test "holding U down takes back one order, and not the whole race" {
  tab = race_a_friend()
  sail_first_round(tab)
  tab.key_down("u")
  for _ in 0..10 { tab.key_repeat("u") }
  tab.key_up("u")
  expect yet_to_sail(tab) == 1
  tab.press("u")
  expect yet_to_sail(tab) == 2
}

test "a new race stops the computer's move, and Cancel leaves the race alone" {
  tab = open_tab("/")
  sail(tab, "Roc", "Ray 2, outer lane")
  tab.click("New race")
  tab.click("Cancel")
  expect yet_to_sail(tab) == 5
  tab.click("New race")
  tab.click("The admiral")
  wait(10s)
  expect yet_to_sail(tab) == 6 and text_of(tab, ".fleet h2") == "Saffron You | Pearl The admiral"
}

test "a new race drops a half-made order" {
  tab = open_tab("/")
  tab.click("Ray 2, outer lane")
  tab.click("New race")
  tab.click("The navigator")
  expect tab.is_disabled("Give the order")
}

test "a race goes on after a reload in the computer's turn" {
  tab = open_tab("/")
  sail(tab, "Roc", "Ray 2, outer lane")
  tab.reload()
  wait(10s)
  expect yet_to_sail(tab) == 4 and tab.is_disabled(card("Roc"))
}

test "with two tabs open, the computer and the mountain still move only once" {
  set_time_limit(120s)
  (first, second) = (open_tab("/"), open_tab("/"))
  for given, tab in [first, second, first] {
    expect yet_to_sail(tab) == 6 - 2 * given
    tab.click(css(".target:last-of-type"))
    tab.click("Give the order")
    wait(20s)
  }

  expect yet_to_sail(second) == 5 and text_of(second, ".round") == "Round 2 of 7"
  expect first.screen() == second.screen()
}

test "a tab that hasn't heard of a new race doesn't give an order in it" {
  tab = open_tab("/")
  tab.store(:local, "logbook", `{"rival":"admiral","moves":[]}`, is_heard: false)
  sail(tab, "Roc", "Ray 2, outer lane")
  wait(10s)
  expect yet_to_sail(tab) == 6 and text_of(tab, ".fleet h2") == "Saffron You | Pearl The admiral"
}

test "a tab that hasn't heard of a race neither undoes its order nor gives it up" {
  tab = race_a_friend()
  sail(tab, "Roc", "Ray 2, outer lane")
  theirs = tab.stored(:local, "logbook")
  tab.click("Undo")
  sail(tab, "Hoopoe", "Ray 4, inner lane")
  tab.store(:local, "logbook", theirs, is_heard: false)
  for label in each("Undo", "New race,A friend").split(',') { tab.click(label) }
  expect tab.stored(:local, "logbook") == theirs
  expect text_of(tab, ".fleet.saffron li small") == "Yet to sail | Yet to sail | Risks a nail"
}

test "a damaged or forged logbook can't break the rules" {
  tab = open_tab("/")
  tab.store(:local, "logbook", each("nonsense", `{"rival":"admiral","moves":["pull","pull"]}`))
  tab.reload()
  expect text_of(tab, ".round") == "Round 1 of 7"
  sail(tab, "Roc", "Ray 2, outer lane")
  expect yet_to_sail(tab) == 5
}

test "a saved order that the rules refuse leaves nothing to undo" {
  tab = resume(Logbook { moves: [:order(Order { ship: 2, goal: :harbor, heading: :ahead })] })
  expect yet_to_sail(tab) == 6 and tab.is_disabled("Undo")
}

test "a damaged or forged logbook opens as an unsailed race, and a new one replaces it" {
  tab = open_tab("/")
  tab.store(:local, "logbook", each("nonsense", `{"rival":null,"moves":["pull"]}`))
  tab.reload()
  expect tab.is_visible(css(".premise"))
  tab.click("New race")
  tab.click("The admiral")
  expect tab.stored(:local, "logbook") == `{"rival":"admiral","moves":[],"has_salvage":true}`
}

test "orders, Undo and New race all work while nothing can be saved" {
  tab = race_a_friend()
  tab.set_storage_full(true)
  sail(tab, "Roc", "Ray 2, outer lane")
  sail(tab, "Whale", "Ray 3, inner lane")
  tab.click("Undo")
  expect yet_to_sail(tab) == 5
  tab.click("New race")
  tab.click("The admiral")
  expect yet_to_sail(tab) == 6 and text_of(tab, ".fleet h2") == "Saffron You | Pearl The admiral"
}

const notice = "Your saved race couldn't be read, so this is a new one."
const torn_save = `{"rival":"admiral","moves":[{"ord`

test "a saved race that can't be read gets a notice, until the first order" {
  tab = open_tab("/")
  expect not tab.is_visible(notice)
  tab.store(:local, "logbook", torn_save)
  tab.reload()
  expect tab.is_visible(notice) and yet_to_sail(tab) == 6
  sail(tab, "Roc", "Ray 2, outer lane")
  expect not tab.is_visible(notice)
  tab.reload()
  expect not tab.is_visible(notice) and yet_to_sail(tab) == 5
}

test "the notice shows for each save that can't be read, and for no other" {
  set_time_limit(120s)
  unreadable: List<Text> = [
    "",
    "null",
    "[]",
    `{"rival":"pirate"}`,
    `{"moves":[{"order":{"ship":6}}]}`,
  ]
  readable: List<Text> = [`{"rival":"navigator","moves":[]}`, `{"rival":null,"moves":["pull"]}`]
  tab = open_tab("/")
  for text in unreadable + readable {
    tab.store(:local, "logbook", text)
    tab.reload()
    expect tab.is_visible(notice) == unreadable.has(text)
  }
}

test "only an order or a new race clears the notice, and then it stays gone" {
  set_time_limit(120s)
  (labels, does_stay) = each(
    ("Hint", true),
    ("Rules,Close,New race,Cancel", true),
    ("Hint,Give the order", false),
    ("New race,The navigator", false),
    ("New race,A friend", false),
  )
  (tab, is_full) = (open_tab("/"), each(false, true))
  tab.store(:local, "logbook", torn_save)
  tab.reload()
  tab.set_storage_full(is_full)
  for label in labels.split(',') { tab.click(label) }
  tab.press("u")
  wait(1m)
  expect tab.is_visible(notice) == does_stay
  if not is_full {
    tab.reload()
    expect tab.is_visible(notice) == does_stay
  }
}

test "a tab that shows the notice doesn't give up a race that another has since begun" {
  tab = open_tab("/")
  tab.store(:local, "logbook", torn_save)
  expect tab.is_visible(notice)
  theirs = `{"rival":"admiral","moves":[]}`
  tab.store(:local, "logbook", theirs, is_heard: false)
  tab.click("New race")
  tab.click("The navigator")
  expect tab.stored(:local, "logbook") == theirs and not tab.is_visible(notice)
}

fn saved_salvage(tab: BrowserTab) -> Bool? {
  read_logbook(try tab.stored(:local, "logbook"))?.has_salvage
}

test "a first visit has salvage, as does the race that replaces an unreadable save" {
  tab = open_tab("/")
  if each(false, true) { tab.store(:local, "logbook", torn_save) }
  tab.reload()
  expect not tab.is_visible("No salvage")
  sail(tab, "Roc", "Ray 2, outer lane")
  expect saved_salvage(tab) == true
}

test "the switch sets the race, which Undo and a reload keep, and is on again at the next New race" {
  (tab, has_salvage) = (open_tab("/"), each(false, true))
  tab.click("New race")
  if not has_salvage { tab.click("Salvage") }
  tab.click("A friend")
  sail(tab, "Roc", "Ray 2, outer lane")
  tab.click("Undo")
  tab.reload()
  for _ in 0..2 {
    tab.click("New race")
    expect tab.is_checked("Salvage")
    tab.click("Salvage")
    tab.click("Cancel")
  }

  expect tab.is_visible("No salvage") == not has_salvage and saved_salvage(tab) == has_salvage
}

test "Race again keeps the race's setting" {
  set_time_limit(120s)
  has_salvage = each(false, true)
  tab = resume(Logbook { ..saved_race(), has_salvage })
  tab.click("Race again")
  expect tab.is_checked("Salvage") == has_salvage
  tab.click("The admiral")
  expect yet_to_sail(tab) == 6 and saved_salvage(tab) == has_salvage
}

test "a race that was saved before salvage has no heaps, and says so beside the round" {
  tab = open_tab("/")
  tab.store(:local, "logbook", `{"rival":null,"moves":` + json.encode(three_heaps().moves) + "}")
  tab.reload()
  expect text_of(tab, ".no-salvage, .no-salvage + .round") == "No salvage | Round 3 of 7"
  expect tab.count(css(".heap")) == 0 and on_chart(tab, ".crate") == [3, 3, 4, 3, 3, 7]
}
