// The screen on which a letter is written.
import icons { Icon }
import ../rules/sentences { Day }
import ../week
import ./offers { Offers }
import ./preview { Preview }
import ./sheet { Sheet }

pub view Desk(today: Day) {
  live draft = week.game.draft

  <div class="desk">
    <Offers today={today}/>
    <section class="writing" aria-labelledby="writing-title">
      <h2 id="writing-title">"2. Touch the words that should glow"</h2>
      <div class="stack">
        <Sheet/>
        <Preview letter={@draft}/>
        <button class="seal" disabled={@draft.lines.is_empty()} on.click={week.send()}>
          <Icon name={icons.mail}/>"Post the letter"
        </button>
      </div>
    </section>
  </div>
}
