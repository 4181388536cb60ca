// The dialog in which a rival, and salvage, are chosen for a new race.
import widgets/dialog
import ./draft
import ./opponent { Rank }
import ./race

table introduction(rival: Rank?) -> (Str, Str) {
  some(:deckhand)  => ("The deckhand", "Sees only the next nail.")
  some(:navigator) => ("The navigator", "Plans each ship's way home, and grudges you shelter.")
  some(:admiral)   => ("The admiral", "Works out your replies, and takes the spot that you need.")
  none             => ("A friend", "Take turns at this screen.")
}

const rivals: List<Rank?> = [:deckhand, :navigator, :admiral, none]

pub view NewRace(starts_with_salvage: Bool, on.close) {
  var has_salvage = starts_with_salvage

  <dialog.Dialog aria-label="Choose your rival" on.close={on.close()}>
    <h2>"Choose your rival"</h2>
    if not race.book.moves.is_empty() and not race.game.is_over() {
      <p>"This gives up the race that you're in."</p>
    }
    <label>
      <input
        type="checkbox"
        role="switch"
        aria-describedby="salvage-hint"
        checked={edit @has_salvage}
      />
      "Salvage"
    </label>
    <small id="salvage-hint">"Fallen crates drift, and either fleet can haul them aboard."</small>
    <div class="rivals">
      for i, rival in rivals key i {
        (name, manner) = introduction(rival)
        <button
          class="plain"
          aria-label={name}
          on.click={
            draft.drop()
            race.start(rival, @has_salvage)
            on.close()
          }
        >
          <b>{name}</b>
          <small>{manner}</small>
        </button>
      }
    </div>
    <footer><button on.click={on.close()}>"Cancel"</button></footer>
  </dialog.Dialog>
}
