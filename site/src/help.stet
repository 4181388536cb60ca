// The rules, with pictures that are worked out by the same code as the race.
import widgets/dialog
import widgets/shortcuts
import ./commands
import ./diagram { Diagram }
import ./drift { rays_adrift }
import ./game { last_round }
import ./heaps { Pile, Tally }
import ./sea { Lane, ray_count }
import ./ship { Ship, launch }
import ./thrift { last_round_at_sea }

// A first pull costs Falcon only a nail, and a second would take two crates.
const falcon = launch(:saffron, :dhow)
const falcon_after_a_pull = Ship { ..falcon, hull: falcon.loss_in(:inner).left }

pub view Help(on.close) {
  <dialog.Dialog class="help" aria-label="How to play" on.close={on.close()}>
    <header>
      <h2>"How to play"</h2>
      <button on.click={on.close()}>"Close"</button>
    </header>
    <p class="tale">
      "Sailors tell of a black mountain that draws the iron out of passing ships. "
      "Race three ships once round it, and land more crates than your rival."
    </p>
    <Lessons/>
    <div class="fine-print">
      <SailingRules/>
      <shortcuts.Sheet commands={commands.all}/>
    </div>
  </dialog.Dialog>
}

view Lessons() {
  <div class="lessons">
    <Lesson
      title="Shelter"
      moral="After each round, the first ship on each ray loses one nail. Ships behind her lose nothing."
    >
      <g transform="translate(0 -48) scale(0.8)"><Exposed ship={launch(:pearl, :dhow)}/></g>
      <g transform="translate(0 58) scale(0.8)"><Diagram ship={falcon}/></g>
    </Lesson>
    <Lesson
      title="Turn"
      moral="The nail nearest the mountain goes. Turn to offer one that holds only a spare plank."
    >
      <Exposed ship={Ship { ..falcon, heading: :half_in }}/>
    </Lesson>
    <Lesson
      title="Hold together"
      moral="A nail joins the two timbers that it sits between. A plank falls, crates and all, once no chain of them reaches the keel."
    >
      <Exposed ship={falcon_after_a_pull}/>
    </Lesson>
    <SalvageLesson/>
    <SpareNailLesson/>
  </div>
}

view SalvageLesson() {
  crates = falcon_after_a_pull.loss_in(:inner).crates()

  <WideLesson class="salvage" width={1040} height={500}>
    view picture() {
      for ray in 1..=rays_adrift { <path class="ray" d="M{ray * 250} -115V385"/> }
      <Exposed ship={falcon_after_a_pull}/>
      <path class="current" d="M125 10Q450 30 660 175"/>
      <path class="arrow" d="M690 197L636 190L666 148Z"/>
      <g transform="translate(750 250)"><Pile crates={crates}/></g>
      <g transform="translate(662 325)"><Tally crates={crates}/></g>
      <g transform="translate(250 250)"><Diagram ship={launch(:pearl, :sambuk)}/></g>
      <path class="course" d="M385 250H630M605 230L630 250L605 270"/>
    }
    <p>
      <b>"Salvage. "</b>
      "Fallen crates float. At each pull they drift {rays_adrift} rays on and one lane out, as far as the outer lane. "
      "An arrow shows where, or a red cross if they'll be swept away past ray {ray_count}."
    </p>
    <p>
      "End an order at a heap, or hold your spot there, to haul one crate onto each spare plank. "
      "It's then cargo like any other, and falls if its plank does."
    </p>
  </WideLesson>
}

// Once her one lost nail is back, she's whole again.
view SpareNailLesson() {
  <WideLesson class="spare-nail" width={640} height={230}>
    view picture() {
      <g class="before"><Exposed ship={falcon_after_a_pull}/></g>
      <path class="course" d="M140 0H225M205 -16L225 0L205 16"/>
      <g class="after" transform="translate(360 0)"><Exposed ship={falcon}/></g>
    }
    <p>
      <b>"The spare nail. "</b>
      "Each person's fleet has one a race, and the computer has none. "
      "Pick a ring at sea and switch on Drive the spare nail, to put back the last nail that the mountain drew from her."
    </p>
    <p>
      "It costs no speed, and can be drawn again like any other. "
      "It can't go back if a plank fell with it."
    </p>
  </WideLesson>
}

// A lesson that takes a whole row. Its picture has room for a ship at the origin, in the top left.
view WideLesson(width: Int, height: Int, picture: view(), children: view(), ...figure) {
  <figure class="wide" ...>
    <svg viewBox="-140 -115 {width} {height}" aria-hidden="true">picture()</svg>
    <figcaption>children()</figcaption>
  </figure>
}

view Lesson(title: Str, moral: Str, children: view()) {
  <figure>
    <svg viewBox="-160 -115 320 230" aria-hidden="true">children()</svg>
    <figcaption><b>"{title}. "</b>{moral}</figcaption>
  </figure>
}

view Exposed(ship: Ship) {
  <line class="pull" y1="-115" y2="0"/>
  <g transform="rotate({ship.heading.degrees()})">
    <Diagram ship={ship} threat={ship.loss_in(:inner)}/>
  </g>
}

view SailingRules() {
  <ul>
    <li>
      "The sides take turns, one ship at a time, until all have sailed. A ship gives no sure shelter until she has."
    </li>
    <li>
      "A ship gains up to {Lane.inner.speed} rays if she ends in the inner lane, {Lane.middle.speed} in the middle and "
      "{Lane.outer.speed} in the outer. She may shift one lane, pass other ships, or hold her spot."
    </li>
    <li>
      "Turning slows her next move: a half turn by one ray, and a hard turn by two, though she can always gain one. "
      "She can't shift lanes against her bow."
    </li>
    <li>
      "The harbor closes after round {last_round}, and cargo that's still at sea is lost. "
      "A ship with no nails left sinks."
    </li>
    <li>
      "A spot holds one ship, so a rival can make a ship miss the tide by taking the spots she needs. "
      "The admiral, and so Hint, may stay at sea to do that."
    </li>
    <li>
      "The admiral and Hint may give up a cargo by their choice of spot: to block, to make room, or so as not to shelter a rival. "
      "They never pick a heading that's too slow if another there keeps a crate, and in round {last_round_at_sea} they pick one that keeps the most."
    </li>
    <li>
      "In round {last_round_at_sea}, they only keep a ship from landing if she loses no crates by it, or may block a rival or shelter a friend. "
      "In round {last_round}, they land every ship with crates that can land."
    </li>
    <li>
      "The mountain draws exactly one nail from each ship that it pulls. "
      "A nail between two planks that fall sinks with them, and isn't counted as drawn."
    </li>
    <li>
      "Hauled crates fill the starboard inner planks, then starboard outer, port inner and port outer, each from stern to bow. "
      "Passing over a heap hauls nothing, nor does one that drifts onto a ship. New race can turn salvage off."
    </li>
  </ul>
}
