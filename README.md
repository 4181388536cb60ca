# Fleets at the Lodestone

Two fleets of three ships race once round a magnetic mountain. After each round, the mountain pulls a nail from the first ship on each of its 18 rays. Planks come loose, their cargo goes adrift for either fleet to haul aboard, and the side that lands more crates wins.

The game is a web page, written in Stet.

    stet run --watch    # serves it at http://127.0.0.1:8080, and needs Node 22.15 or later
    stet test           # runs the tests, some of which need Chromium
    stet prove          # proves the claims

## How to play

You sail the Saffron fleet. On your turn you pick a ship, a ring on the chart and a heading. Try this as your first order:

1. Hoopoe is already at the helm, the panel where orders are given. The chart has two rings on ray 3. Click the one that's further from the mountain, which is in the middle lane.
2. The helm marks a nail in red, and says "Unless a ship ends the round between her and the mountain, she loses the red nail, and with it 1 spare plank." The **Ahead** button says "Lose 1 plank" and "Speed 4".
3. Press **Hard in**, which says "Lose a nail" and "Speed 2". She now offers a nail that her planks can do without, but her next move will be slower.
4. Press **Give the order**. Her card says "Risks a nail", and the page says "The navigator is thinking…"

A ring with a shield is behind another ship, and is safe for the round. The inner lane is the fastest, and has no shelter. A purple number is a heap of crates, which a ship hauls aboard by stopping there. Once a race, **Drive the spare nail** puts back the last nail that a ship lost.

**Rules** has pictures and the keys. **New race** offers three computer rivals, or a friend at the same screen. **Hint** sets the helm as the strongest rival would, and **Undo** takes back your last order. The race is saved in the browser.

## Rules that must always hold

- The mountain pulls once a round, after every ship has sailed. It draws exactly one nail, the nearest, from the first ship on each ray, and leaves every other hull alone.
- A plank falls when no nailed chain joins it to the keel, and only then. A crate only leaves a hull on a plank that falls.
- A ship sinks when she has no nails, and only then, so the first ship on a ray always has one to lose.
- No two ships share a spot, and a ship whose turn it is always has somewhere to go.
- The crates that are aboard, landed, adrift or gone for good add up to 30, and none that's gone comes back.
- A person's fleet drives at most one spare nail in a race, and the computer's drives none, whatever a save says.

## The other rules

A few words have exact meanings here. A *spare plank* has no crates on it. A spot is *within reach* of a ship if she could get there in one order on an empty sea, or is there already. A ship is *in time* if she could still land by round 7 on an empty sea, and otherwise she's *too slow*.

### The race

- The fleets start alike, whole and in port. The sides give orders in turn, a ship at a time, and take turns to open a round.
- A ship holds her spot, or gains up to 4 rays if she ends in the inner lane, 3 in the middle and 2 in the outer. She may shift one lane, but not against her bow.
- She keeps her heading through the pull. A half turn slows her next move by one ray and a hard turn by two, though she can always gain one.
- A ship that has sailed this round shelters every ship behind her on that ray, friend or rival.
- A nail's nearness is measured to the mountain's middle on the chart. A nail between two planks that fall sinks with them, and isn't counted as drawn.
- The race ends after round 7, or once every ship has landed or sunk. Only landed crates score, and equal scores are a draw.
- A rival can make a ship miss the tide by taking the spots that she needs.

### Salvage

- At each pull, the crates on fallen planks go into the water at their ship's spot, even if she sinks. Every crate in the water then drifts three rays on and one lane out, as far as the outer lane. Those carried past ray 18 are gone.
- The crates at one spot make a heap, which belongs to nobody, blocks no spot, shelters nobody and never scores.
- A ship whose order ends at a heap hauls at once, even if she only holds her spot. Passing over a heap hauls nothing, nor does one that drifts onto her.
- She puts one crate on each spare plank, and the rest stay adrift. Planks fill starboard inner, starboard outer, port inner and then port outer, each from stern to bow.
- A hauled crate is cargo like any other. It can fall in that same round, be hauled again, and score for whoever lands it.
- Without salvage, fallen crates sink at once, and the page says "No salvage".
- A race keeps its setting through Undo and a reload. A first visit has salvage, and the Salvage switch starts on in New race. Race again opens that dialog with the finished race's setting.

### The spare nail

- Each person's fleet has one, with salvage or without, and shows "Spare nail in hand" until it's driven.
- Driving it is part of an order, and costs no speed. It puts back the last nail that the mountain drew from that ship, between the same two timbers, and brings back no plank. The mountain can draw it again, even in that round.
- A ship may drive it just when her side has it in hand, she's bound for a spot at sea, the mountain has drawn a nail from her, and both timbers of that last nail are still aboard. The switch is disabled otherwise, and if a plank fell with that nail, the helm says so.
- The switch has no key, and starts off for each order. It stays as it is for another ring at sea, and the harbor, another ship or Hint turns it off.
- While it's on, each heading's loss and every picture of her, including her card, has the nail back. Her fleet keeps its spare until the order is given.

### The rivals and Hint

The rivals are the deckhand, the navigator and the admiral, from weakest to strongest, and Hint gives the admiral's order. None of them drives a spare nail or plans for one. Each counts a haul as a gain just when the order keeps the ship in time.

The deckhand never makes a ship with crates too slow if she has an order that lands her or keeps her in time. Crates that she'd haul count as hers. The navigator rules nothing out, and may give up a cargo.

The admiral may give up a cargo by its choice of spot: to block, to make room, or so as not to shelter a rival. But it has three rules, in which an order *keeps* the crates that the helm shows her left with after any haul and the pull, or none if she's too slow.

- It never gives a heading that's too slow if another at that spot keeps a crate.
- In round 6, it gives a heading that keeps as many crates as any other at that spot.
- It lands a ship that can land in round 6 or 7, with these exceptions. In round 7 she may stay out if she's empty. In round 6 she may if the order keeps as many crates as she has, if the spot is within reach of a rival that has yet to sail, or if a friend has sailed to a spot behind her, or has yet to sail and has one within reach.

### The page

- The helm warns of an order that would make a ship too slow, or sink her. Its arrows point to the mountain's middle, which is far outside its picture.
- If an order leaves a ship in time but unable to land next, the helm counts the spots within her reach where, at her best heading, she'd still be in time next round. If there are three or fewer, it names them. No warning stops an order.
- The chart shows each heap's count and, until the race is over, where it will drift. While an order is a draft, it shows the heap as she'd leave it. At a heap of any size, the helm says so if she has no spare plank.
- A click or tap on a heap's count picks the ring at that spot, and does nothing if there's none. The count is no stop for the Tab key.
- The beams flare only once the round's last order has been given.
- The log has the newest line first. It lists each nail that's drawn, each spare nail, each haul, and what each pull swept away. A spare nail is driven before the same order's haul, and so is listed below it. The log's count of nails drawn never goes down.
- The outcome says what each side sailed with, hauled, lost overboard and left at sea. A crate counts each time that it's hauled or lost. Those still adrift stay on the chart.
- A key that's held down goes on steering, but gives or undoes only one order. There's no redo.

### Saves

- A save is a list of moves, and each goes through the rules again as it's read. One that's refused is dropped whole.
- Older saves still open, and replay as they did. One from before salvage has none, and one from before the spare nail has its spares in hand.
- If a save can't be read, the page starts a new race with salvage, and says so until an order is given or another race is started.
- In a tab that has missed another's save, an order, Undo or New race only brings up the newer race.

## Known limits

- The row of headings shifts as warnings come and go.
- The letter keys need a Latin layout.
- Ships on neighboring rays of the inner lane touch on the chart.
- If more than three spots would keep a ship in time, other ships can still take them all without a warning.
- Stet's pages are experimental, and this one has only been tried in Chromium.

## What's proved

These hold in every position. The names say where the claims are.

- **All the rules that must always hold** are proved. (`Game`, `Game.pull`, `Game.goals`, `Hull.pulled_toward`, `held_timbers`, `Logbook.replay`)
- **The mountain** lies off the side that a ship's heading turns to it, at her lane's distance. A spot is sheltered just when a ship that has sailed is nearer on that ray, and a pull takes just what each ship was forecast to lose. It moves no ship, except to sink her. (`mountain_from`, game/shelter, game/sailing)
- **The race** starts, takes turns, moves ships, ends and scores as its rules say. An order is accepted just when it's that side's turn, the ship has yet to sail, the goal is free and within her reach, and she may drive any spare nail that it asks for. It changes no other ship, and changes her hull only by that nail and her haul. (`Game.new`, `Game.give`, `Ship.can_reach`, `reach`, game/turns, game/sailing, game/score)
- **Salvage** spills, drifts, hauls and stows crates as its rules say, and without it none is ever adrift. Hauling changes no nail or plank, and moves no other crate. Each side's account adds up to its score. (game/salvage, `drifted`, `stowed`, `account_of`)
- **The spare nail** is allowed just when its rule says, and puts back her last drawn nail and nothing else. No order changes a ship's nails without using it up. Only a pull or the spare nail itself changes which nail she could put back. (game/spare_nail, `Ship.mended`)
- **A warning of a blockade** comes just when its rule says, and names just those spots. (`spots_at_risk`)
- **Every rival finds an order** on its turn, which the race accepts and which drives no spare nail. The deckhand keeps its rule and the admiral its three, however a tie falls. (`choose_order`)
- **A rival's measure of damage** is the planks that would detach and the crates on them, and in one pull a crate outweighs all of a ship's planks. It prices a spot without shelter by what the mountain would really take there, counting any haul, and credits that haul just when she's in time. The navigator and the admiral add what the weaker hull can expect to lose later, by odds that are guesses. Reusing those sums never changes a price. (`damage`, `cargo_outweighs_planks`, `weigh`, `Lookout`)
- **On the page,** Hint asks only the admiral, and every save goes through the one check for an out-of-date tab. Both rely on Stet's experimental model of a page. (`suggest`, app.stet)

Nothing is proved about time or panics. An index, sum or `require` that Stet didn't prove safe is checked as it runs, and panics if it fails.

## What's only tested

- **Three sums that the proofs rely on** are tested: the crates aboard a hull, the distance from the mountain to a nail, and whether a ship is in time. The last is compared with a search of every course, as are a blockade's spots and their order.
- **All that the page draws, says and does** is tested, including its keys, saving, and use in two tabs. So is that the helm's red nail, losses, hauls and spare nail are what then happens. Of the animations, only the beams' flaring is tested, and that the chart's words show without motion.
- **Reading a save** is tested on forged moves and on a whole race from an earlier page. Generated races test Undo, and that the log accounts for every loss. Each side's account is compared with the log.
- **Salvage and the spare nail** are also compared with slow models. That a nail's timbers are both aboard just when no plank fell with it is only tested.
- **How a rival chooses** among the orders that it doesn't rule out is tested, so nothing proves that it picks a good spot. The deckhand's and the navigator's orders, and the round that the admiral plays out, are compared with plain versions. Each rival wins most of six races against the one below, and repeats a recorded race without salvage.
- **A haul's credit** is tested to outweigh the risk to its crates, and never to make a late order look better.
- **The admiral's count of kept crates** is tested against what the helm shows and what she then lands. So is that it may still stay out to block or shelter, that the rival plays at the chosen rank, and that Hint sets the admiral's order.

## The code

It's all in site/src, with the tests in the .tests files beside it.

| Part | Files |
|-|-|
| Hulls, and lemmas about them | chain, hull, shipyard, stowage, wear |
| The sea and a ship | sea, drift, ship |
| The race, with a part for each rule | game, game/ |
| What's worked out from a race | blockade, account, logbook |
| The rivals | opponent, opponent/, thrift, damage |
| Shapes and sentences | lofting, plotting, words |
| The page's state | race, draft, commands |
| The chart | chart, scenery, mountain, diagram, heaps, targets, wreckage |
| The rest of the page | app, helm, fleet, reports, help, new_race |
| The positions, races and page steps that tests share | helpers/ |

The page uses Stet's look, icons, dialog, shortcuts and storage. These parts might have fitted, and aren't used:

- **extra/zoomable** isn't needed, as the chart fits the page's width and the helm enlarges a hull. Its arrow keys would also compete with steering.
- **extra/undo** isn't needed, as the saved moves are the history, and Undo works after a reload.
- **extra/data_table** has no table to show, as the ships are pictures and the log is a list of sentences.
- **Toasts and tooltips** would hide what's now in view. A loss is shown beside its ship, and each heading's cost is on its button, even on a phone.
