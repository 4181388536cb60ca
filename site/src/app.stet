import icons { Icon }
import ./chart { Chart }
import ./commands
import ./draft
import ./fleet { Fleet }
import ./helm { Helm }
import ./help { Help }
import ./new_race { NewRace }
import ./race
import ./reports { Outcome, RaceLog, Tide }
import ./ship { Side }
import ./targets { HeapTargets, Targets }
import ./words
import ./wreckage { Wreckage }

// Nothing on the page saves over a race that this tab hasn't shown.
claim never uses Storage.set except [race.change_as_seen]

type Overlay = help | new_race(has_salvage: Bool)

var overlay: Overlay? = none

view Page() {
  <main class="dark" on.keydown={commands.hear(event)}>
    <Masthead/>
    <Chart
      game={draft.preview}
      selected={draft.ship_id}
      is_pulling={race.game.is_pull_due()}
      is_over={race.game.is_over()}
      nails_drawn={race.strikes.size}
    >
      <g><Targets/></g>
      for strike in race.fresh_strikes key strike.ship.name() { <Wreckage strike={strike}/> }
      <HeapTargets/>
    </Chart>
    <Quarterdeck/>
    if @overlay == Overlay.help { <Help on.close={@overlay = none}/> }
    if @overlay is some(:new_race(has_salvage)) {
      <NewRace starts_with_salvage={has_salvage} on.close={@overlay = none}/>
    }
  </main>
}

view Masthead() {
  <header class="masthead">
    <h1>"Fleets at the Lodestone"</h1>
    <div class="tools">
      <Tool on.click={@overlay = :help}><Icon name={icons.book_open}/>"Rules"</Tool>
      <Tool on.click={@overlay = :new_race(has_salvage: true)}>
        <Icon name={icons.flag}/>"New race"
      </Tool>
      <Tool disabled={not race.can_undo} on.click={race.undo()}>
        <Icon name={icons.undo_2}/>"Undo"
      </Tool>
      <Tool disabled={not race.awaits_person} on.click={draft.suggest()}>
        <Icon name={icons.compass}/>"Hint"
      </Tool>
    </div>
    if race.has_lost_save {
      <p class="lost-save" role="alert">
        "Your saved race couldn't be read, so this is a new one."
      </p>
    }
    <p class="turn" role="status">
      <b class="prompt">{words.prompt(race.book, race.game)}</b>
      if not race.game.has_salvage { <span class="no-salvage">"No salvage"</span> }
      if not race.game.is_over() { <Tide game={race.game}/> }
    </p>
  </header>
}

view Tool(children: view(), ...button) {
  <button type="button" class="ghost small" ...>children()</button>
}

view Quarterdeck() {
  <div class="quarterdeck">
    if race.game.is_over() {
      <Outcome
        book={race.book}
        game={race.game}
        on.again={@overlay = :new_race(has_salvage: race.book.has_salvage)}
      />
    } else {
      <Helm id={draft.ship_id else race.last_helmed}/>
    }
    for side in Side.all {
      <Fleet game={race.game} side={side} captain={words.captain(race.book, side)}/>
    }
    <RaceLog entries={race.entries}/>
  </div>
}
