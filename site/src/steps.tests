// Steps and questions that the page tests share.
import test_tabs { BrowserTab, css }
import ./sea { Heading }

pub fn card(name: Str) -> Text { css("li[data-ship={name}] button") }

pub fn turn(tab: BrowserTab, heading: Heading) { tab.click(css("[data-heading={heading.name}]")) }

pub fn sail(tab: BrowserTab, name: Str, goal: Str, heading: Heading = :ahead) {
  tab.click(card(name))
  tab.click(goal)
  if heading != :ahead { turn(tab, heading) }
  tab.click("Give the order")
}

pub fn text_of(tab: BrowserTab, selector: Str) -> Text { tab.texts(css(selector)).join(" | ") }
