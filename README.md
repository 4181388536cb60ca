# Fleets at the Lodestone

Two fleets of three ships race once round a magnetic mountain. After each round, the mountain pulls a nail from the first ship on each of its 18 rays. Planks come loose, cargo goes down with them, and the side that lands more crates wins.

    stet run --watch    # serves it at http://127.0.0.1:8080, and needs Node 22.15 or later
    stet test           # runs the tests, a few of which need Chromium
    stet prove          # proves the claims

It's written in Stet, whose pages are experimental. It has only been tried in Chromium.

## How to play

Pick a ship, pick a ring on the chart, choose a heading, and give the order. A ring with a shield is behind another ship, and is safe for the round. Anywhere else, the helm marks in red the nail that would go and the planks that would fall with it. The inner lane is the fastest and has no shelter. Turning offers a different nail, and slows the next move.

**Rules** has the details and the keys. **New race** offers three computer rivals, or a friend at the same screen. **Hint** sets the helm as the strongest rival would, and **Undo** takes back your last order. The race is saved in the browser.

## What was decided where the brief is silent

- The harbor closes after round 7, and cargo that's still at sea counts for nothing. Equal cargo is a draw.
- The sides give orders in turn, a ship at a time, and take turns to open a round. A ship shelters friends as well as rivals.
- The mountain draws exactly one nail from a ship. If two planks fall together, the nail between them goes down with them.
- A ship with no nails left sinks, so the first ship on a ray always has one to lose.

## What's proved

These hold in every position, for calls that return. Nothing is proved about panics, or about how long a call takes.

**The mountain**

- **Only the first ship on a ray loses a nail, and exactly one a round.** A pull takes one nail from each first ship, none of whose nails is nearer to the mountain, and leaves every other hull alone. It happens only once all ships have sailed, and can't happen twice in a row. Sailing never changes a hull. Where the mountain lies from a turned hull, and how far a nail is from it, are only tested. (`Game.pull`, `Game.give`, `Hull.nearest_nail`)
- **A plank falls when no nailed chain joins it to the keel, and only then.** From her launch on, a ship has just those of her planks that the nails still aboard hold. A crate is only lost from a hull on a plank that fell. (`Game`, `Hull.pulled_toward`, `held_timbers`)
- **A ship sinks when she has no nails, and only then.** A pull moves no ship otherwise. (`Game`, `Game.pull`)
- A ship that's named as shelter has already sailed, and is nearer the mountain on the same ray. Once all ships have sailed, the forecast for each hull is what the pull then does to it. (`Game.shield`, `Game.pull`)

**The race**

- **Turning slows the next move,** by as much as Rules says. A ship at sea keeps the heading that she was given through the pull. (`reach`, `Game.give`, `Game.pull`)
- An order is accepted just when it's that side's turn, the ship has yet to sail this round, and the goal is free and within her reach. She shifts at most one lane, never against her bow, and holds her spot or gains a ray. No two ships share a spot. (`Game`, `Game.allows`, `Ship.can_reach`, `can_shift`)
- The sides take turns while both have a ship to sail, and take turns to open a round. A ship whose turn it is always has somewhere to go. (`Game.give`, `Game.pull`, `Game.goals`)
- The race ends after round 7, or once every ship has landed or sunk. A score starts at 0, and changes only when a ship lands in time, by the crates that are aboard. A side wins just when the race is over and its score is the greater. Adding up a hull's crates is only tested. (`Game.is_over`, `Game.give`, `Game.pull`, `Game.winner`)

**The opponent**

- **Its measure of damage is the planks that would detach, and the crates on them.** In one pull, a crate outweighs all of a ship's planks. (`damage`, `cargo_outweighs_planks`, `few_planks_fall`)
- **It prices exposure by what the race would take** in that lane and at that heading. A navigator or an admiral adds whatever more the hull that's left can expect to lose later. What it remembers of that search never changes an answer. The odds that it assumes for later rounds are guesses, and how it chooses among the orders that it has priced is only tested. (`weigh`, `Lookout`, `Lookout.damage_ahead`)
- It finds an order whenever it's someone's turn, and the race accepts that order. (`choose_order`)
- Hint never asks any rank but the admiral. This relies on Stet's experimental model of a page, and setting the helm from the answer is only tested. (`suggest`)

## What's only tested

- That the nail that goes is the one that's drawn nearest, and that each nail is drawn on the seam that it holds.
- How each rank chooses. The deckhand's and the navigator's orders, and the round that the admiral plays out, are compared with plain versions that make their moves in a real race. Each rank wins most of six races against the one below. Those races are the main check on what it charges for delay, and on the admiral's being the strongest.
- That the rival plays at the chosen rank, and that Hint sets the admiral's order, in positions where no two ranks would agree.
- The logbook, on generated races: a refused or forged move counts for nothing, the log accounts for every loss, and Undo goes back one of a person's turns.
- The warning that a ship will miss the tide, against a search of every course on an empty sea. Other ships can still make her late without a warning.
- All that the page draws and says, and its keys, saving, and use in two tabs, one of which may be out of date. The animations aren't tested.

## What's checked as it runs

- A saved race is read as a list of moves, and each goes through the rules again. If it can't be read, a new race starts.
- Any index, sum or `require` that Stet didn't prove safe is checked, and panics if it fails.

## The code

It's all in site/src.

| Part | Files |
|-|-|
| The rules | chain, hull, shipyard, sea, ship, game, logbook |
| Lemmas about a hull that has lost nails | wear |
| The opponent | damage, opponent |
| Shapes and sentences | lofting, plotting, words |
| The page's state | race, draft, commands |
| The chart | chart, scenery, mountain, diagram, targets, wreckage |
| The rest of the page | app, helm, fleet, reports, help, new_race |

It uses Stet's look, icons, dialog, shortcuts and storage. These parts might have fitted, and were left:

- **extra/zoomable.** The whole chart is always in view, and the helm already enlarges a hull. Its arrow keys would also compete with steering.
- **extra/undo.** The saved list of moves is already the history, so Undo shortens that, and works after a reload.
- **extra/data_table.** There's no table: the ships are pictures, and the log is a list of sentences.
- **Toasts and tooltips.** A loss is shown on the chart beside its ship, and each heading's cost is on its button, where it can be read on a phone too.
