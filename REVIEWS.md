# Reviews

## 2027-01-08, at a34f842

One bug was found, in the admiral and Hint. None was found in the rules, salvage, the spare nail or saving.

### What was tried

- 182 random races with a friend, on the built page in Chromium, with salvage and without, against a separate model of the rules. They had some 8,000 orders, 300 spare nails, 550 hauls, 600 Undos and 25 sinkings. Every hull, ring, red nail, heading's loss, warning, heap, log line and score agreed, and a reload at the end changed nothing.
- The navigator's and the admiral's choice at each turn from round 3 on, in 5,000 races. Neither kept a laden ship out of the harbor in the last round.
- The mouse and keys, double clicks, keys under a dialog, nine window sizes, and a whole race against the admiral in two tabs.
- Saves that were cut short, replaced and put back, edited to drive a forbidden spare nail, or 100,000 moves long. With storage full, the page says that it couldn't save.
- A ship with four spots that would keep her in time, so with no blockade warning. All four can be taken, but only if her own fleet has one of them.

### Bug: the admiral and Hint throw a cargo away by a needless turn

**Input.** Start a race with a friend, without salvage. Give these orders, heading ahead unless it says otherwise, and then press Hint.

1. Roc 4 inner, Whale 3 middle, Hoopoe 3 inner, Minnow 2 inner half in, Falcon 1 outer, Dolphin 2 middle.
2. Whale 7 inner, Roc 6 middle half out, Minnow 5 inner, Falcon 4 middle, Dolphin 5 middle, Hoopoe 4 inner half in.
3. Hoopoe 4 inner half out, Whale 11 inner, Falcon 7 inner, Minnow 7 middle, Roc 8 middle hard in, Dolphin 9 inner.
4. Dolphin 12 middle, Roc 10 inner half out, Whale 14 inner half in, Falcon 11 inner, Minnow 10 middle, Hoopoe 7 inner.
5. Falcon 13 middle, Whale 16 inner, Hoopoe 11 inner, Dolphin 14 outer, Roc 13 inner half out, Minnow 14 inner half out.

**The right answer.** If Dolphin goes to ray 15 middle with her 3 crates, she heads ahead. That costs one spare plank, as half in does, and she can land in round 7. README.md lets the admiral and Hint give up a cargo "to block or to make room". A turn does neither, since she takes the same spot at any heading.

**What it did.** Hint set Dolphin for ray 15 middle, half in. The helm says "She can't get home before the harbor closes", and shows "Lose 1 plank, Too slow" beside Ahead's "Lose 1 plank, Speed 4". With both sides following Hint from there, Pearl loses by 7 crates to 8. With that one heading changed to ahead, Pearl wins by 10 to 6. With the same moves saved as a race against the admiral, it gave that order itself in three tries of four.

It happens to Saffron too, as at round 5 after these orders, again without salvage. Hint sets Falcon, with 2 crates, for ray 13 middle, hard out. All five headings lose one spare plank, and that's the only one that's too slow.

1. Hoopoe 3 middle, Whale 2 outer, Roc 2 middle, Minnow 4 inner half in, Falcon 3 inner, Dolphin 2 inner.
2. Minnow 5 inner half in, Hoopoe 6 inner half in, Whale 5 middle, Falcon 7 inner, Dolphin 3 middle, Roc 4 outer half out.
3. Falcon 10 inner half out, Minnow 5 inner, Hoopoe 7 inner, Dolphin 5 outer, Roc 4 outer, Whale 8 inner.
4. Minnow 9 inner, Hoopoe 10 middle, Whale 11 inner half out, Falcon 12 inner, Dolphin 7 outer, Roc 6 outer.

It's rare. In 11 of the 5,000 races, some with salvage, the admiral turned a laden ship too slow at a spot where ahead was in time. In 7 of those, ahead would have lost no crate. The navigator never did.

### For the owner to decide

- **The spare nail is refused more often than not.** This is README.md's open question. Send Hoopoe to ray 2 inner, ahead, in round 1, and she loses a nail and a spare plank. In round 2 her switch is disabled, which the ticket doesn't provide for. In the random races, that was so in 57% of the orders for which the ticket would have it enabled.
- **Hint also gives up a cargo so as not to shelter a rival.** As the last ship to sail in round 6, Falcon was made too slow with 2 crates, since her one spot in time would have saved 3 of Whale's. That's a fair trade, but README.md and Rules don't give it as a reason, and a player sees only "She can't get home".

### A gap in the checks

Nothing proves that a ship remembers her last drawn nail through an order, and no test tries it after a haul. In a scratch copy where hauling made her forget it, and so lose her right to the spare nail, all 143 claims and 188 tests passed. The program as it's committed does remember it.
