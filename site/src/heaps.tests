import test_tabs { css, role }
import ./logbook { Logbook }
import ./steps { after_orders, holding_for, resume, text_of, three_heaps }

with test_tabs

test "the chart shows each heap's count, and where it will drift" {
  tab = resume(three_heaps())
  expect text_of(tab, ".heap") == "2 | 2 | 3" and tab.count(css(".wake .next")) == 3
  expect tab.is_visible(
    role(:img, "3 crates adrift at ray 9 middle, drifting next to ray 12 outer")
  )

  // The twelfth ray is 225 degrees round from the harbor, and the outer lane is 1,070 out.
  expect tab.count(css(".next[transform='translate(-756.6 -756.6)']")) == 1
}

test "the chart marks the heaps that the next pull will sweep away" {
  tab = resume(holding_for(three_heaps(), 3))
  expect tab.count(css(".wake .cross")) == 3
  expect tab.is_visible(role(:img, "2 crates adrift at ray 16 outer, to be swept away next"))
}

test "on a phone, the count of a heap that's under a ship can be read, beside her" {
  set_time_limit(120s)

  // Falcon's two crates fall at ray 4, and drift onto Roc.
  book = after_orders(
    Logbook { rival: none, has_salvage: true },
    "Roc 4 inner, Minnow 3 middle, Hoopoe 2 middle, Dolphin 2 inner, Falcon 1 inner, Whale 1 middle, "
      + "Minnow 6 middle, Roc 7 middle, Dolphin 5 inner, Hoopoe 5 middle, Whale 4 middle, Falcon 4 inner",
  )
  tab = resume(book)
  tab.resize(360, 740)
  count = tab.bounding_box(css(".heap[aria-label^='2 crates adrift at ray 7 middle'] text"))
  keel = tab.bounding_box(css(".vessel[data-ship=Roc] .keel"))
  expect count.height >= 12.0 and count.x > keel.x + keel.width

  // Nothing is drawn over a count, and it doesn't stop her from being picked.
  expect tab.count(css(".heap ~ :not(.heap)")) == 0
  tab.click("Take the helm of Roc")
  expect text_of(tab, ".helm h2") == "Roc baghlah, 4 crates"
}
