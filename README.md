# Fleets at the Lodestone

Two fleets of three ships race once round a magnetic mountain. After each round, the mountain pulls a nail from the first ship on each of its 18 rays. Planks come loose, their cargo goes adrift for either fleet to haul aboard, and the side that lands more crates wins.

    stet run --watch    # serves it at http://127.0.0.1:8080, and needs Node 22.15 or later
    stet test           # runs the tests, a few of which need Chromium
    stet prove          # proves the claims

It's written in Stet, whose pages are experimental. It has only been tried in Chromium.

## How to play

Pick a ship, pick a ring on the chart, choose a heading, and give the order. A ring with a shield is behind another ship, and is safe for the round. Anywhere else, the helm marks in red the nail that would go and the planks that would fall with it. The inner lane is the fastest and has no shelter. Turning offers a different nail, and slows the next move. A purple number is a heap of crates, which a ship hauls aboard by stopping there. Once a race, **Drive the spare nail** puts back the last nail that a ship lost.

**Rules** has the details and the keys. **New race** offers three computer rivals, or a friend at the same screen. **Hint** sets the helm as the strongest rival would, and **Undo** takes back your last order. The race is saved in the browser.

## Salvage

- **Adrift.** At each pull, the crates on fallen planks go into the water at their ship's spot, even if she sinks. Then every crate in the water drifts three rays on and one lane out, or stays in the outer lane. Those carried past ray 18 are swept away for good.
- **Heaps.** Crates at one spot make one heap, which belongs to nobody, blocks no spot, shelters nobody and never scores. The chart shows its count and, until the race is over, where it will drift next. A click or tap on the count picks the ring at that spot, and does nothing if the ship at the helm has none there. It's no stop for the Tab key.
- **Hauling.** A ship whose order ends at a heap hauls at once, even if she only holds her spot. Passing over a heap hauls nothing, nor does one drifting onto her. She puts one crate on each spare plank, and the rest stay adrift. Planks fill starboard inner, starboard outer, port inner and then port outer, each from stern to bow.
- **A hauled crate is cargo like any other.** It falls with its plank, even in that round, can be hauled again, and scores for the side that lands it.
- **Rivals.** Every rank, and so Hint, counts a haul as a gain if the order keeps her in time, and otherwise doesn't.
- **The account.** The log lists each haul, and what each pull swept away. The outcome says what each side sailed with, hauled, lost overboard and left at sea.
- **Choosing it.** New race has a Salvage switch, which starts on. A first visit has salvage, as does the race that replaces an unreadable save. Undo, a reload and Race again keep the race's setting. Without salvage, fallen crates sink at once, and the page says "No salvage". A race that was saved before there was salvage has none.

## The spare nail

- **One a race.** Each person's fleet has one spare nail, with salvage or without, and shows "Spare nail in hand" until it's used. The computer has none, and Hint never drives one.
- **Driving it** puts back the last nail that the mountain drew from that ship, where it was, joining the same two timbers. It's part of her order, and costs no speed. The mountain can draw it again like any other nail, even in that round.
- **The switch.** "Drive the spare nail" is at the helm, and starts off for each order. It's disabled until a ring at sea is picked, for a ship from which the mountain has drawn no nail, and once her side's spare is used. Picking another ring at sea leaves it as it is. Picking the harbor or another ship turns it off, and so does Hint. While it's on, the pictures of her and every heading's loss show her with the nail back. That includes her card, though her fleet keeps its spare until the order is given.
- **It brings back no plank.** If a plank fell when her last nail was drawn, that nail has only one of its timbers left. The switch is then disabled too, and the helm says why.
- **The log** says who drove it, before any haul of that order, which is below it, as the newest line is first. Its count of nails drawn doesn't go down.
- **Saves.** A race that was saved before there were spare nails replays as it did, with the spares in hand. A saved order that drives a nail which the rules don't allow is dropped whole, like any other that's refused.

## The admiral and Hint

The crates that an order *keeps* are those that the helm shows her left with, after any haul and the pull, or none if it calls her too slow. Shelter counts only behind a ship that has already sailed.

- **In any round,** they never give a heading that's too slow where another at that spot keeps a crate.
- **In round 6,** they give a heading that keeps as many crates as any other at that spot. They keep at sea a ship that could land only if one of these is so:
  - The order keeps at least as many crates as she has now.
  - That spot is within reach of a rival that has yet to sail.
  - A friend has sailed to a spot behind her on that ray, or has yet to sail and has one within reach.
- **In round 7,** they land any ship with crates that can land.
- **They may still give up a cargo by their choice of spot:** to block, to make room, or so as not to shelter a rival.

## What was decided where the brief is silent

- The harbor closes after round 7, and cargo that's still at sea counts for nothing. Equal cargo is a draw.
- The sides give orders in turn, a ship at a time, and take turns to open a round. A ship shelters friends as well as rivals.
- A spot holds one ship, so a rival can make a ship miss the tide by taking the spots that she needs. The admiral, and so Hint, may stay at sea to do that.
- If an order leaves a ship in time, but unable to land on her next move, the helm counts the spots where she could end the next round and, at her best heading, still be in time. It counts as on an empty sea, with her own spot if holding it would serve. If there are three or fewer, it names them. That never stops an order.
- The deckhand never gives a ship with crates an order that the helm would call too slow, if she has an allowed order that lands her or keeps her in time. Crates that the order would haul count as hers. The navigator may give up a cargo, and isn't held to the admiral's rules above.
- While an order is a draft, the chart shows the heap as she'd leave it. "She has no spare plank for the crates here." is said at any heap, even a heap of one.
- Race again opens the New race dialog, with the Salvage switch at the finished race's setting. The owner has decided that this is right.
- The owner has also decided that the spare nail is rightly refused when a plank fell with the last nail, that it has no key, and that the rivals don't plan for it.
- A spot is within a ship's reach if she could get there on an empty sea, even if another ship has it. Her own spot counts, since she can hold it.
- A crate counts in the account each time that it's hauled or lost. Crates that are still adrift when the race ends stay on the chart.
- The mountain draws exactly one nail from a ship. A nail between two planks that fall sinks with them, and isn't counted as drawn.
- Nearness is measured to the mountain's middle on the chart. That's far outside the helm's picture, which only points to it with arrows.
- The beams flare only once the round's last order has been given.
- A ship with no nails left sinks, so the first ship on a ray always has one to lose. The helm warns of that.
- A key that's held down goes on steering, but gives or undoes only one order. There's no redo.
- In a tab that has missed another's save, an order, Undo or New race only brings up the newer race.
- If a saved race can't be read, the page starts a new one, and says so until an order is given or another race is started.

## What's proved

These rules are proved for every position. They share some gaps:

- The proofs are about the race, and not the screen. That the page passes on your order, reads a save rightly and shows what the race says is only tested.
- Two sums that the rules rely on are only tested: how many crates a hull has aboard, and whether a ship is *in time*, which means that on an empty sea she could still land by round 7. Otherwise she's *too slow*.
- Nothing is proved about panics, or about how long anything takes.

**The mountain**

- **The mountain draws a nail only from the first ship on a ray, and exactly one a round.** It draws the one that's nearest to it. Any other nail that she loses was between two planks that fell. A pull leaves every other hull alone. It happens only once all ships have sailed, and can't happen twice in a row. Sailing changes a hull only by the crates that she hauls, and by the spare nail. The mountain lies off the side that her heading turns to it, at her lane's distance. Measuring from there to a nail is only tested. (`Game.pull`, `Game.give`, `Hull.nearest_nail`, `mountain_from`)
- **A plank falls when no nailed chain joins it to the keel, and only then.** From her launch on, a ship has just those of her planks that the nails still aboard hold. A crate is only lost from a hull on a plank that fell. (`Game`, `Hull.pulled_toward`, `held_timbers`)
- **A ship sinks when she has no nails, and only then.** A pull moves no ship otherwise. (`Game`, `Game.pull`)
- A spot is sheltered just when a ship that has already sailed is nearer the mountain on the same ray. A ship that has sailed to any other spot is at risk. Once all ships have sailed, the pull takes just what each one risks. (`Game.shield`, `Game.forecast`, `Game.pull`)

**The race**

- The two fleets start alike, whole and in port. (`Game`, `Game.new`)
- **Turning slows the next move,** by as much as Rules says. A ship at sea keeps the heading that she was given through the pull. (`reach`, `Game.give`, `Game.pull`)
- An order is accepted just when it's that side's turn, the ship has yet to sail this round, the goal is free and within her reach, and she may drive the spare nail if she's told to. She shifts at most one lane, never against her bow, and holds her spot or gains a ray. No two ships share a spot. (`Game`, `Game.allows`, `Ship.can_reach`, `can_shift`)
- The sides take turns while both have a ship to sail, and take turns to open a round. A ship whose turn it is always has somewhere to go. (`Game.give`, `Game.pull`, `Game.goals`)
- The race ends after round 7, or once every ship has landed or sunk. A score starts at 0, and changes only when a ship lands in time, by the crates that are aboard. A side wins just when the race is over and its score is the greater. (`Game.is_over`, `Game.give`, `Game.pull`, `Game.winner`)
- **A warning of a blockade names just the spots that would keep a ship in time next round.** There's one just when she has sailed, is in time, can't land next, and has three or fewer such spots. The order that they're named in is only tested. (`spots_at_risk`, `spots_in_time`)

**Salvage**

- **The crates that are aboard, landed, adrift or gone for good always add up to 30.** None that's gone comes back, and without salvage none is ever adrift. (`Game`, `Game.give`, `Game.pull`)
- **Each side's account adds up to its score,** from the 15 that it sailed with. That what it hauled and lost agrees with the log is only tested. (`account_of`)
- With salvage, a pull puts the crates that fall at their ship's spot. It then carries those, and all that were adrift, three rays on and one lane out, as far as the outer lane. Just those that pass ray 18 are gone. (`Game.pull`, `Game.in_water`, `drifted`)
- An order hauls from the heap where it ends, and from no other, as many crates as that heap and her spare planks allow. A pull hauls nothing. (`Game.give`, `Game.haul`, `Game.pull`)
- **Hauling adds and removes no nail or plank.** It puts one crate on a spare plank, passes over none that fills earlier, and moves no other crate. (`stowed`, `Game.give`)

**The spare nail**

- **A person's fleet drives at most one spare nail in a race, and the computer's drives none,** whatever moves a saved race lists. A person's spare is either in hand or in the log. No order changes a ship's nails without using up her side's spare. (`Logbook.replay`, `Game.new`, `Game.give`, `Game.pull`)
- **It puts back the last nail that was drawn from her,** and changes no other nail, plank or crate, nor where she can sail. She still has just the planks that her nails hold. (`Ship.mended`, `Game.give`, `Game`)
- A ship may drive it just when she's bound for a spot at sea, her side has it in hand, and both timbers of her last drawn nail are aboard. That they're aboard just when no plank fell with the nail is only tested. (`Game.may_drive_spare`, `Game.give`)
- **Only a pull, or driving the spare nail, changes which nail a ship could put back.** A pull that draws a nail from her makes it that one. Any other order, with a haul or without, leaves her last drawn nail as it was, and whether both its timbers are aboard. (`Game.pull`, `Game.give`)

**The opponent**

What's proved is how it prices an order, and which orders it never gives. How it chooses among the rest is only tested, so nothing proves that the navigator, the admiral or Hint picks a good spot.

- **Its measure of damage is the planks that would detach, and the crates on them.** In one pull, a crate outweighs all of a ship's planks. (`damage`, `cargo_outweighs_planks`, `few_planks_fall`)
- **It prices a spot without shelter by what the mountain would really take there,** at that heading, counting any crates that she'd haul. The navigator and the admiral add what the weaker hull can expect to lose later, by odds that are guesses. Reusing its earlier sums never changes a price. (`weigh`, `Lookout`, `Lookout.damage_ahead`)
- Every rank credits an order with the crates that it hauls, just when it keeps her in time. That the credit outweighs the risk to those crates, and that a late haul never makes an order look better, are only tested. (`weigh`)
- **The deckhand only makes a ship with crates too slow if every order that she's allowed would.** That counts the crates that she'd haul. (`choose_order`)
- **The admiral keeps to the rules for headings and landing that are given above, however a tie between orders falls.** The crates that an order keeps are counted by giving it in a copy of the race. That this count is what the helm shows, and what she then lands, is only tested. So is that the admiral is still free to stay out and block or shelter. (`choose_order`, `is_thrifty`)
- It finds an order whenever it's someone's turn, and the race accepts that order. It never drives a spare nail. (`choose_order`)
- Hint never asks any rank but the admiral. This relies on Stet's experimental model of a page, and setting the helm from the answer is only tested. (`suggest`)

**The saved race**

- Every save goes through one check, which is there to stop an out-of-date tab from saving over a newer race. That the check works is only tested. (app.stet, `change_as_seen`)

## What's only tested

- That the nail that goes is the one that the chart draws nearest to the mountain's middle, that the helm's arrows aim there, and that each nail is drawn on the seam that it holds.
- How each rank chooses. The deckhand's and the navigator's orders, and the round that the admiral plays out, are compared with plain versions that make their moves in a real race. Each rank wins most of six races against the one below, with salvage and without. Those races are the main check on what it charges for delay, and on the admiral's being the strongest.
- That without salvage each rank plays as it did before, by a recorded race for each.
- That the rival plays at the chosen rank, and that Hint sets the admiral's order, in positions where no two ranks would agree.
- That in races which the admiral finishes, each ship lands all that any heading at her spot in round 6 was sure to bring home.
- The logbook, on generated races: a refused or forged move counts for nothing, on the page too, the log accounts for every loss, and Undo goes back one of a person's turns.
- That the helm's and the log's sentences give the planks and crates that a pull takes, and say if the ship sinks.
- That what the helm shows of a haul and its loss is what happens, and that the chart and the log give the heaps, the hauls and what's swept away. The heaps are also compared with a plain grid, on generated races.
- **That what the helm shows of an order with the spare nail is what happens,** at each heading in one position. The helm draws the race as that same order would leave it. Also when the switch is enabled and when it turns off, and that an earlier save has its spares in hand. On generated races, a mended ship's nails are compared with those that she had before her last pull.
- That a press on any part of a heap's count does just what one on its ring does, or nothing if there's no ring.
- That a race keeps its salvage setting, and that an earlier save has none.
- Whether a ship will miss the tide, and a blockade's spots in order, against a search of every course on an empty sea, for every round, spot and heading. If more than three spots serve, other ships can still take them all without a warning.
- That a whole race which an earlier page saved replays to the same hulls and score.
- All that the page draws and says, and its keys, saving, and use in two tabs, one of which may be out of date. The animations aren't tested, except for when the beams flare, and that the chart's words show without them.

## What's checked as it runs

- A saved race is read as a list of moves, and each goes through the rules again. Those that are refused are dropped. If it can't be read, a new race starts, with a notice.
- Any index, sum or `require` that Stet didn't prove safe is checked, and panics if it fails.

## The code

It's all in site/src.

| Part | Files |
|-|-|
| The rules | chain, hull, shipyard, stowage, sea, drift, ship, game, blockade, account, logbook |
| Lemmas about a hull that has lost nails, or had one put back | wear |
| The opponent | damage, thrift, opponent |
| Shapes and sentences | lofting, plotting, words |
| The page's state | race, draft, commands |
| The chart | chart, scenery, mountain, diagram, heaps, targets, wreckage |
| The rest of the page | app, helm, fleet, reports, help, new_race |

It uses Stet's look, icons, dialog, shortcuts and storage. These parts might have fitted, and were left:

- **extra/zoomable.** The chart always fits the page's width, and the helm already enlarges a hull. Its arrow keys would also compete with steering.
- **extra/undo.** The saved list of moves is already the history, so Undo shortens that, and works after a reload.
- **extra/data_table.** There's no table: the ships are pictures, and the log is a list of sentences.
- **Toasts and tooltips.** A loss is shown on the chart beside its ship, and each heading's cost is on its button, where it can be read on a phone too.
