import ./chart { Chart }
import ./draft
import ./fleet { Fleet }
import ./game { last_round }
import ./helm { Helm }
import ./race
import ./ship { Side }
import ./targets { Targets }
import ./words

view Page() {
  <main class="dark">
    <Chart game={draft.preview} selected={draft.ship_id} nails_drawn={race.strikes.size}>
      <Targets/>
    </Chart>
    <div class="quarterdeck">
      <h1>"Fleets at the Lodestone"</h1>
      <p class="turn" role="status">
        <b class="prompt">{words.prompt(race.book, race.game)}</b>
        if not race.game.is_over() {
          <span class="round">"Round {race.game.round} of {last_round}"</span>
        }
      </p>
      <Helm id={draft.ship_id else race.last_helmed}/>
      for side in Side.all {
        <Fleet game={race.game} side={side} captain={words.captain(race.book, side)}/>
      }
    </div>
  </main>
}
