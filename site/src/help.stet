// The rules, with pictures that are worked out by the same code as the race.
import widgets/dialog
import widgets/shortcuts
import ./commands
import ./diagram { Diagram }
import ./drift { rays_adrift }
import ./game { last_round }
import ./heaps { Pile, Tally }
import ./sea { Lane, ray_count }
import ./ship { Ship, launch }
import ./thrift { last_round_at_sea }

pub view Help(on.close) {
  <dialog.Dialog class="help" aria-label="How to play" on.close={on.close()}>
    <header>
      <h2>"How to play"</h2>
      <button on.click={on.close()}>"Close"</button>
    </header>
    <p class="tale">
      "Sailors tell of a black mountain that draws the iron out of passing ships. "
      "Race three ships once round it, and land more crates than your rival."
    </p>
    <Lessons/>
    <div class="fine-print">
      <SailingRules/>
      <shortcuts.Sheet commands={commands.all}/>
    </div>
  </dialog.Dialog>
}

view Lessons() {
  falcon = launch(:saffron, :dhow)

  <div class="lessons">
    <Lesson
      title="Shelter"
      moral="After each round, the first ship on each ray loses one nail. Ships behind her lose nothing."
    >
      <g transform="translate(0 -48) scale(0.8)"><Exposed ship={launch(:pearl, :dhow)}/></g>
      <g transform="translate(0 58) scale(0.8)"><Diagram ship={falcon}/></g>
    </Lesson>
    <Lesson
      title="Turn"
      moral="The nail nearest the mountain goes. Turn to offer one that holds only a spare plank."
    >
      <Exposed ship={Ship { ..falcon, heading: :half_in }}/>
    </Lesson>
    <Lesson
      title="Hold together"
      moral="A nail joins the two timbers that it sits between. A plank falls, crates and all, once no chain of them reaches the keel."
    >
      <Exposed ship={Ship { ..falcon, hull: falcon.loss_in(:inner).left }}/>
    </Lesson>
    <SalvageLesson spilling={Ship { ..falcon, hull: falcon.loss_in(:inner).left }}/>
    <SpareNailLesson whole={falcon}/>
  </div>
}

view SalvageLesson(spilling: Ship) {
  crates = spilling.loss_in(:inner).crates()

  <figure class="wide salvage">
    <svg viewBox="-140 -115 1040 500" aria-hidden="true">
      for ray in 1..=rays_adrift { <path class="ray" d="M{ray * 250} -115V385"/> }
      <Exposed ship={spilling}/>
      <path class="current" d="M125 10Q450 30 660 175"/>
      <path class="arrow" d="M690 197L636 190L666 148Z"/>
      <g transform="translate(750 250)"><Pile crates={crates}/></g>
      <g transform="translate(662 325)"><Tally crates={crates}/></g>
      <g transform="translate(250 250)"><Diagram ship={launch(:pearl, :sambuk)}/></g>
      <path class="course" d="M385 250H630M605 230L630 250L605 270"/>
    </svg>
    <figcaption>
      <p>
        <b>"Salvage. "</b>
        "Fallen crates float. At each pull they drift {rays_adrift} rays on and one lane out, as far as the outer lane. "
        "An arrow shows where, or a red cross if they'll be swept away past ray {ray_count}."
      </p>
      <p>
        "End an order at a heap, or hold your spot there, to haul one crate onto each spare plank. "
        "It's then cargo like any other, and falls if its plank does."
      </p>
    </figcaption>
  </figure>
}

// Once her one lost nail is back, she's whole again.
view SpareNailLesson(whole: Ship) {
  <figure class="wide spare-nail">
    <svg viewBox="-140 -115 640 230" aria-hidden="true">
      <g class="before"><Exposed ship={Ship { ..whole, hull: whole.loss_in(:inner).left }}/></g>
      <path class="course" d="M140 0H225M205 -16L225 0L205 16"/>
      <g class="after" transform="translate(360 0)"><Exposed ship={whole}/></g>
    </svg>
    <figcaption>
      <p>
        <b>"The spare nail. "</b>
        "Each person's fleet has one a race, and the computer has none. "
        "Pick a ring at sea and switch on Drive the spare nail, to put back the last nail that the mountain drew from her."
      </p>
      <p>
        "It costs no speed, and can be drawn again like any other. "
        "It can't go back if a plank fell with it."
      </p>
    </figcaption>
  </figure>
}

view Lesson(title: Str, moral: Str, children: view()) {
  <figure>
    <svg viewBox="-160 -115 320 230" aria-hidden="true">children()</svg>
    <figcaption><b>"{title}. "</b>{moral}</figcaption>
  </figure>
}

view Exposed(ship: Ship) {
  <line class="pull" y1="-115" y2="0"/>
  <g transform="rotate({ship.heading.degrees()})">
    <Diagram ship={ship} threat={ship.loss_in(:inner)}/>
  </g>
}

view SailingRules() {
  <ul>
    <li>
      "The sides take turns, one ship at a time, until all have sailed. A ship gives no sure shelter until she has."
    </li>
    <li>
      "A ship gains up to {Lane.inner.speed} rays if she ends in the inner lane, {Lane.middle.speed} in the middle and "
      "{Lane.outer.speed} in the outer. She may shift one lane, pass other ships, or hold her spot."
    </li>
    <li>
      "Turning slows her next move: a half turn by one ray, and a hard turn by two, though she can always gain one. "
      "She can't shift lanes against her bow."
    </li>
    <li>
      "The harbor closes after round {last_round}, and cargo that's still at sea is lost. "
      "A ship with no nails left sinks."
    </li>
    <li>
      "A spot holds one ship, so a rival can make a ship miss the tide by taking the spots she needs. "
      "The admiral, and so Hint, may stay at sea to do that."
    </li>
    <li>
      "The admiral and Hint may give up a cargo by their choice of spot: to block, to make room, or so as not to shelter a rival. "
      "They never pick a heading that's too slow if another there keeps a crate, and in round {last_round_at_sea} they pick one that keeps the most."
    </li>
    <li>
      "In round {last_round_at_sea}, they only keep a ship from landing if she loses no crates by it, or may block a rival or shelter a friend. "
      "In round {last_round}, they land every ship with crates that can land."
    </li>
    <li>
      "The mountain draws exactly one nail from each ship that it pulls. "
      "A nail between two planks that fall sinks with them, and isn't counted as drawn."
    </li>
    <li>
      "Hauled crates fill the starboard inner planks, then starboard outer, port inner and port outer, each from stern to bow. "
      "Passing over a heap hauls nothing, nor does one that drifts onto a ship. New race can turn salvage off."
    </li>
  </ul>
}
