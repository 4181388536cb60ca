// What has happened so far, and how the race came out.
import ./account { account_of }
import ./game { Game, last_round }
import ./logbook { Entry, Logbook }
import ./ship { Side }
import ./words

// The tide ebbs by one mark a round.
pub view Tide(game: Game) {
  <span class="round">
    if game.round == last_round { "Last round" } else { "Round {game.round} of {last_round}" }
    <span class="tide" aria-hidden="true">
      for round in 1..=last_round {
        <i class.ebbed={round < game.round} class.now={round == game.round}></i>
      }
    </span>
  </span>
}

pub view Outcome(book: Logbook, game: Game, on.again) {
  <section class="outcome" aria-label="Outcome">
    <h2>{words.verdict(book, game)}</h2>
    for side in Side.all {
      <p class="quay {side.name}">
        "{side.label} landed {words.crates(game.landed(side))}"
        <span aria-hidden="true">
          for i in 0..game.landed(side) { <i style.animation-delay="{i * 70}ms"></i> }
        </span>
      </p>
      <p class="account">{words.reckoning(account_of(game, side))}</p>
    }
    <button class="primary" on.click={on.again()}>"Race again"</button>
  </section>
}

pub view RaceLog(entries: List<Entry>) {
  nails = entries.count(entry => entry is :strike(_))

  <details>
    <summary>"The mountain has drawn {nails.with_noun("nail", "nails")}"</summary>
    if entries.is_empty() { <p>"It pulls once every ship has sailed."</p> }
    <ol class="log">
      for i, entry in entries.reversed() key i { <li>{words.log_line(entry)}</li> }
    </ol>
  </details>
}
