# Fleets at the Lodestone

Two fleets of three ships race once round a magnetic mountain. After each round, the mountain pulls a nail from the first ship on each of its 18 rays. Planks come loose, cargo goes down with them, and the side that lands more crates wins.

    stet run --watch    # serves it at http://127.0.0.1:8080, and needs Node 22.15 or later
    stet test           # runs the tests, a few of which need Chromium
    stet prove          # proves the claims

It's written in Stet, whose pages are experimental. It has only been tried in Chromium.

## How to play

Pick a ship, pick a ring on the chart, choose a heading, and give the order. A ring with a shield is behind another ship, and is safe for the round. Anywhere else, the helm marks in red the nail that would go and the planks that would fall with it. The inner lane is the fastest and has no shelter. Turning offers a different nail, and slows the next move.

**Rules** has the details and the keys. **New race** offers three computer rivals, or a friend at the same screen. **Hint** sets the helm as the strongest rival would, and **Undo** takes back your last order. The race is saved in the browser.

## What was decided where the brief is silent

- The harbor closes after round 7, and cargo that's still at sea counts for nothing. Equal cargo is a draw.
- The sides give orders in turn, a ship at a time, and take turns to open a round. A ship shelters friends as well as rivals.
- The mountain draws exactly one nail from a ship. If two planks fall together, the nail between them goes down with them.
- A ship with no nails left sinks, so the first ship on a ray always has one to lose.

## What's proved

These hold in every position, for calls that return.

- **Only the first ship on a ray loses a nail, and exactly one a round.** A pull takes one nail from each first ship, none of whose nails is nearer to the mountain, and leaves every other hull alone. It happens only once all ships have sailed, and can't happen twice in a row. Sailing never changes a hull, no ship sails twice in a round, and no two share a spot. (`Game`, `Game.pull`, `Game.give`, `Hull.nearest_nail`)
- **A plank falls when no nailed chain joins it to the keel, and only then.** Every plank that stays is held by nails that are still aboard, and a crate is only lost from a hull on a plank that fell. (`Hull.pulled_toward`, `held_timbers`)
- **The opponent's measure of damage is the planks that would detach, and the crates on them.** One crate outweighs all of a ship's planks. Any order that the opponent chooses is one that the race accepts. (`damage`, `choose_order`)
- Once all ships have sailed, the forecast for each hull is what the pull then does to it.
- A side wins just when the race is over and its count of landed crates is the greater. (`Game.winner`)

## What's only tested

- Where a ship may sail, whose turn it is, when the race ends, and the count of landed crates.
- Where the mountain lies from a turned hull. Tests check that the nail that goes is the one that's drawn nearest, and that each nail is drawn on the seam that it holds.
- That the opponent finds an order, that it steers by its measure of damage, and that each rank wins most of six races against the one below.
- The warning that a ship will miss the tide, against a search of every course on an empty sea. Other ships can still make her late without a warning.
- All that the page draws and says, and its keys, Undo, saving, and use in two tabs at once. The animations aren't tested.

## The code

It's all in site/src.

| Part | Files |
|-|-|
| The rules | chain, hull, shipyard, sea, ship, game, logbook |
| The opponent | damage, opponent |
| Shapes and sentences | lofting, plotting, words |
| The page's state | race, draft, commands |
| The chart | chart, scenery, mountain, diagram, targets, wreckage |
| The rest of the page | app, helm, fleet, reports, help, new_race |

It uses Stet's look, icons, dialog, shortcuts and storage. These parts might have fitted, and were left:

- **extra/zoomable.** The whole chart is always in view, and the helm already enlarges a hull. Its arrow keys would also compete with steering.
- **extra/undo.** The saved list of moves is already the history, so Undo shortens that, and works after a reload.
- **extra/data_table.** There's no table: the ships are pictures, and the log is a list of sentences.
- **Toasts and tooltips.** A loss is shown on the chart beside its ship, and each heading's cost is on its button, where it can be read on a phone too.
