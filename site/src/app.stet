import icons { Icon }
import ./chart { Chart }
import ./commands
import ./draft
import ./fleet { Fleet }
import ./helm { Helm }
import ./new_race { NewRace }
import ./race
import ./reports { Outcome, Tide, Toll }
import ./ship { Side }
import ./targets { Targets }
import ./words
import ./wreckage { Wreckage }

var is_choosing_rival = false

view Page() {
  <main class="dark" on.keydown={commands.hear(event)}>
    <Chart game={draft.preview} selected={draft.ship_id} nails_drawn={race.strikes.size}>
      <g><Targets/></g>
      for strike in race.fresh_strikes key strike.ship.name() { <Wreckage strike={strike}/> }
    </Chart>
    <div class="quarterdeck">
      <Masthead/>
      <p class="turn" role="status">
        <b class="prompt">{words.prompt(race.book, race.game)}</b>
        if not race.game.is_over() { <Tide game={race.game}/> }
      </p>
      if race.game.is_over() {
        <Outcome book={race.book} game={race.game} on.again={race.start(race.book.rival)}/>
      } else {
        <Helm id={draft.ship_id else race.last_helmed}/>
      }
      for side in Side.all {
        <Fleet game={race.game} side={side} captain={words.captain(race.book, side)}/>
      }
      <Toll strikes={race.strikes}/>
    </div>
    if @is_choosing_rival { <NewRace on.close={@is_choosing_rival = false}/> }
  </main>
}

view Masthead() {
  <header class="masthead">
    <h1>"Fleets at the Lodestone"</h1>
    <div class="tools">
      <button class="ghost small" on.click={@is_choosing_rival = true}>
        <Icon name={icons.flag}/>"New race"
      </button>
      <button class="ghost small" disabled={not race.can_undo} on.click={race.undo()}>
        <Icon name={icons.undo_2}/>"Undo"
      </button>
      <button class="ghost small" disabled={not race.awaits_person} on.click={draft.suggest()}>
        <Icon name={icons.compass}/>"Hint"
      </button>
    </div>
  </header>
}
