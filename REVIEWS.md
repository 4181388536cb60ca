# Reviews

## 2027-01-08, at a34f842

One bug was found, in the admiral and Hint. None was found in the rules, salvage, the spare nail or saving.

### What was tried

- 182 random races with a friend, on the built page in Chromium, with salvage and without, against a separate model of the rules. They had some 8,000 orders, 300 spare nails, 550 hauls, 600 Undos and 25 sinkings. Every hull, ring, red nail, heading's loss, warning, heap, log line and score agreed, and a reload at the end changed nothing.
- The navigator's and the admiral's choice at each turn from round 3 on, in 5,000 races. Neither kept a laden ship out of the harbor in the last round.
- The mouse and keys, double clicks, keys under a dialog, nine window sizes, and a whole race against the admiral in two tabs.
- Saves that were cut short, replaced and put back, edited to drive a forbidden spare nail, or 100,000 moves long. With storage full, the page says that it couldn't save.
- A ship with four spots that would keep her in time, so with no blockade warning. All four can be taken, but only if her own fleet has one of them.

### Bug: the admiral and Hint throw a cargo away by a needless turn

**Input.** Start a race with a friend, without salvage. Give these orders, heading ahead unless it says otherwise, and then press Hint.

1. Roc 4 inner, Whale 3 middle, Hoopoe 3 inner, Minnow 2 inner half in, Falcon 1 outer, Dolphin 2 middle.
2. Whale 7 inner, Roc 6 middle half out, Minnow 5 inner, Falcon 4 middle, Dolphin 5 middle, Hoopoe 4 inner half in.
3. Hoopoe 4 inner half out, Whale 11 inner, Falcon 7 inner, Minnow 7 middle, Roc 8 middle hard in, Dolphin 9 inner.
4. Dolphin 12 middle, Roc 10 inner half out, Whale 14 inner half in, Falcon 11 inner, Minnow 10 middle, Hoopoe 7 inner.
5. Falcon 13 middle, Whale 16 inner, Hoopoe 11 inner, Dolphin 14 outer, Roc 13 inner half out, Minnow 14 inner half out.

**The right answer.** If Dolphin goes to ray 15 middle with her 3 crates, she heads ahead. That costs one spare plank, as half in does, and she can land in round 7. README.md lets the admiral and Hint give up a cargo "to block or to make room". A turn does neither, since she takes the same spot at any heading.

**What it did.** Hint set Dolphin for ray 15 middle, half in. The helm says "She can't get home before the harbor closes", and shows "Lose 1 plank, Too slow" beside Ahead's "Lose 1 plank, Speed 4". With both sides following Hint from there, Pearl loses by 7 crates to 8. With that one heading changed to ahead, Pearl wins by 10 to 6. With the same moves saved as a race against the admiral, it gave that order itself in three tries of four.

It happens to Saffron too, as at round 5 after these orders, again without salvage. Hint sets Falcon, with 2 crates, for ray 13 middle, hard out. All five headings lose one spare plank, and that's the only one that's too slow.

1. Hoopoe 3 middle, Whale 2 outer, Roc 2 middle, Minnow 4 inner half in, Falcon 3 inner, Dolphin 2 inner.
2. Minnow 5 inner half in, Hoopoe 6 inner half in, Whale 5 middle, Falcon 7 inner, Dolphin 3 middle, Roc 4 outer half out.
3. Falcon 10 inner half out, Minnow 5 inner, Hoopoe 7 inner, Dolphin 5 outer, Roc 4 outer, Whale 8 inner.
4. Minnow 9 inner, Hoopoe 10 middle, Whale 11 inner half out, Falcon 12 inner, Dolphin 7 outer, Roc 6 outer.

It's rare. In 11 of the 5,000 races, some with salvage, the admiral turned a laden ship too slow at a spot where ahead was in time. In 7 of those, ahead would have lost no crate. The navigator never did.

### For the owner to decide

- **The spare nail is refused more often than not.** This is README.md's open question. Send Hoopoe to ray 2 inner, ahead, in round 1, and she loses a nail and a spare plank. In round 2 her switch is disabled, which the ticket doesn't provide for. In the random races, that was so in 57% of the orders for which the ticket would have it enabled.
- **Hint also gives up a cargo so as not to shelter a rival.** As the last ship to sail in round 6, Falcon was made too slow with 2 crates, since her one spot in time would have saved 3 of Whale's. That's a fair trade, but README.md and Rules don't give it as a reason, and a player sees only "She can't get home".

### A gap in the checks

Nothing proves that a ship remembers her last drawn nail through an order, and no test tries it after a haul. In a scratch copy where hauling made her forget it, and so lose her right to the spare nail, all 143 claims and 188 tests passed. The program as it's committed does remember it.

## 2027-01-08, a second review, at 3432454

Two more bugs were found, both in the admiral and Hint. The code hasn't changed since the review above, so its bug is still open. In that one the tide takes the cargo. In these the ship stays in time, and the mountain takes it.

### What was tried

- 7,200 races, with each rank as either side against each other, with salvage and without. None stuck or panicked. In the half with no random orders mixed in, the navigator won 71% against the deckhand, and the admiral 98% against each of the others.
- 10,000 races that followed Hint from round 5 on. Wherever another heading or the harbor would have kept more crates, the race was played out both ways.
- On the built page in Chromium: a whole race by touch on a phone, Enter and Space held down on buttons, Caps Lock, forced colors, and a processor slowed six times, on which Hint takes half a second.
- Storage that's blocked, cleared by another tab, or full and then freed. A tab that's frozen, or left and brought back with Back, while another plays on. No order was lost without a notice.

### Bug 1: in round 6, the admiral and Hint pick a heading that loses crates, where another loses none

**Input.** Start a race with a friend, without salvage. Give these orders, heading ahead unless it says otherwise, and then press Hint.

1. Roc 4 inner, Minnow 3 inner, Falcon 3 middle, Dolphin 2 middle half in, Hoopoe 2 outer, Whale 2 inner.
2. Minnow 7 inner half out, Hoopoe 5 middle, Whale 6 inner half out, Falcon 6 middle, Dolphin 5 inner half in, Roc 7 middle.
3. Roc 11 inner half out, Whale 9 inner half out, Falcon 10 inner half in, Minnow 8 middle, Hoopoe 7 middle, Dolphin 8 inner half in.
4. Whale 11 middle, Falcon 13 inner half in, Minnow 12 inner half out, Roc 14 inner half out, Dolphin 11 inner half in, Hoopoe 10 inner half out.
5. Falcon 16 inner half in, Dolphin 13 inner half in, Hoopoe 12 middle half in, Whale 14 middle, Roc 17 inner hard in, Minnow 14 inner half out.
6. Dolphin 15 inner, Falcon 18 inner half in.

**The right answer.** If Whale goes to ray 17 middle, she turns hard in. That loses only a nail, and she lands all 7 crates in round 7, when nothing can block her. She takes the same spot at any heading, so another neither blocks nor makes room. SPEC.md has the opponent judge damage by what would detach, including cargo.

**What it did.** Hint set Whale for ray 17 middle, half in, whose button says "Lose 3 crates", beside Hard in's "Lose a nail". With both sides following Hint, she loses the 3 crates, and Pearl loses by 10 to 12. With hard in, the rest of the round goes the same way, and Pearl wins by 13 to 12. With the same moves saved as a race against the admiral, it chose a heading that loses crates in 15 tries of 20.

**How often.** In 304 of the 10,000 races, a ship landed fewer crates than another heading at her spot in round 6 would have brought home. In 93, that one heading cost her side a win or a draw. She was Pearl's in 290 of the 304, and Pearl is the computer's side.

### Bug 2: the admiral and Hint keep a ship out of the harbor, and lose crates, though she blocks nobody

**Input.** As for bug 1, with these orders.

1. Hoopoe 4 inner, Minnow 3 inner, Falcon 3 middle, Dolphin 2 middle, Roc 2 inner, Whale 2 outer.
2. Minnow 6 middle, Falcon 7 inner half in, Dolphin 6 inner half in, Hoopoe 8 inner half out, Whale 5 middle, Roc 5 inner half out.
3. Falcon 10 inner half in, Whale 9 inner, Hoopoe 11 inner half out, Minnow 9 middle, Roc 8 inner half out, Dolphin 7 inner half in.
4. Whale 13 inner half out, Hoopoe 12 middle, Minnow 12 inner half out, Roc 11 inner hard in, Dolphin 9 inner half in, Falcon 10 inner half in.
5. Hoopoe 16 inner half out, Whale 15 middle, Falcon 13 inner half in, Minnow 15 inner half out, Roc 12 inner, Dolphin 11 inner.

**The right answer.** If Whale sails now, she lands her 7 crates, or takes a spot that does her side some good. README.md and Rules let the admiral stay at sea to take a spot that a rival needs. But no Saffron ship can reach the outer lane this round, a ship there shelters nobody, and there's nothing to haul.

**What it did.** Hint set Whale for ray 16 outer, ahead, whose button says "Lose 3 crates". With both sides following Hint, she loses them, and Pearl loses by 7 to 10. If she lands instead, it's a draw at 10 each. The admiral gave that order itself in 4 tries of 20.

**How often.** It's rarer. In 48 of the 10,000 races, a ship that could have landed in round 6 lost crates at a spot that no rival could reach, where she hauled nothing and sheltered no friend.

### For the owner to decide

- **The headings move as they're pressed.** A warning that comes or goes shifts their row by up to 57 pixels on a laptop, and 91 on a phone, so a player who compares them has to aim again. None of 240 double clicks on them gave an order by mistake.
- **A heap's purple number can't be clicked.** It lies just outside its ring, so a click on its middle does nothing, and the helm keeps the ring that was picked before.
- **The letter keys need a Latin layout.** With a Russian one, the H key gives no hint.
