// Steps and questions that the page tests share.
import json
import test_tabs { BrowserTab, css, open_tab, wait }
import ../game { Order }
import ../logbook { Logbook }
import ../sea { Heading }

pub fn card(name: Str) -> Text { css("li[data-ship={name}] button") }

pub fn turn(tab: BrowserTab, heading: Heading) { tab.click(css("[data-heading={heading.name}]")) }

pub fn sail(tab: BrowserTab, name: Str, goal: Str, heading: Heading = :ahead) {
  tab.click(card(name))
  tab.click(goal)
  if heading != :ahead { turn(tab, heading) }
  tab.click("Give the order")
}

pub fn text_of(tab: BrowserTab, selector: Str) -> Text { tab.texts(css(selector)).join(" | ") }

pub fn yet_to_sail(tab: BrowserTab) -> Int { tab.count(css(".fleet small", text: "Yet to sail")) }

// The order that the page has saved as this move of the race.
pub fn saved_order(tab: BrowserTab, index: Int) -> Order? {
  book = try json.try_decode<Logbook>(try tab.stored(:local, "logbook"))
  if book.moves.get(index) is some(:order(given)) { given } else { none }
}

// Sails each ship as far as it can go, until the race is over.
pub fn dash_to_the_end(tab: BrowserTab) {
  while tab.count(css(".outcome")) == 0 {
    if tab.count(css(".target")) == 0 {
      wait(3s)
    } else {
      tab.click(css(".target:last-of-type"))
      tab.click("Give the order")
    }
  }
}

pub fn resume(book: Logbook) -> BrowserTab {
  tab = open_tab("/")
  tab.store(:local, "logbook", json.encode(book))
  tab.reload()
  tab
}

pub fn race_a_friend() -> BrowserTab {
  tab = open_tab("/")
  tab.click("New race")
  tab.click("A friend")
  tab
}

// Hoopoe, Falcon and Dolphin are left first on their rays, with the other three behind them.
pub fn sail_first_round(tab: BrowserTab) {
  sail_all_but_dolphin(tab)
  sail(tab, "Dolphin", "Ray 3, inner lane", :half_in)
}

pub fn sail_all_but_dolphin(tab: BrowserTab) {
  sail(tab, "Hoopoe", "Ray 2, inner lane")
  sail(tab, "Whale", "Ray 2, middle lane, behind Hoopoe")
  sail(tab, "Roc", "Ray 2, outer lane, behind Hoopoe")
  sail(tab, "Minnow", "Ray 3, middle lane")
  sail(tab, "Falcon", "Ray 4, inner lane")
}
