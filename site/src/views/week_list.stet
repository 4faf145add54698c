// The five weeks, of which any can be chosen until a letter is posted.
import icons { Icon }
import ../rules/outing { Stars, max_stars }
import ../rules/weeks { Week }
import ../state

pub view WeekList() {
  live is_settled = not state.game.sent.is_empty()

  <section class="weeks" aria-label="The five weeks">
    <ul>
      for choice in Week.all key choice {
        is_chosen = state.game.week == choice
        <li>
          <button
            id="week-{choice.name}"
            class="plain"
            aria-pressed={is_chosen}
            disabled={@is_settled}
            on.click={state.choose_week(choice)}
          >
            <b>"{choice.title} week"</b>
            if state.cabinet.by_week.get(choice) is some(stars) { <Best stars={stars}/> }
          </button>
        </li>
      }
    </ul>
    if @is_settled {
      <p>"Take all your letters back to keep them for another week, or start over to burn them."</p>
    } else {
      <p class="invitation">"Choose your week."</p>
    }
  </section>
}

view Best(stars: Stars) {
  <span class="best" role="img" aria-label="Best: {stars} of {max_stars} stars">
    for star in 0..max_stars {
      <i class.won={star < stars}><Icon name={icons.star}/></i>
    }
  </span>
}
