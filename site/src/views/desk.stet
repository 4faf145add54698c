// The screen on which a letter is written.
import icons { Icon }
import ../rules/gaps { forecast_gaps }
import ../rules/sentences { Day }
import ../story/questions { advice, question }
import ../week
import ./offers { Offers }
import ./preview { Preview }
import ./sheet { Sheet }

pub view Desk(today: Day) {
  live draft = week.game.draft
  live reading = week.game.reading()
  live is_muddled = not @draft.lines.is_empty() and @reading is :muddled(_)

  <div class="desk">
    <p class="asked"><strong>"“{question(today)}”"</strong>" {advice(today)}"</p>
    <Offers today={today}/>
    <section class="writing" aria-labelledby="writing-title">
      <h2 id="writing-title">"2. Touch the words that should glow"</h2>
      <Sheet/>
      <Preview
        letter={@draft}
        reading={@reading}
        forecast={week.game.forecast()}
        gaps={forecast_gaps(week.game)}
      />
      <div class="actions">
        <button class="quiet" on.click={week.read_again()}>"Read her letter again"</button>
        <button class="seal" disabled={@draft.lines.is_empty()} on.click={week.send()}>
          <Icon name={icons.mail}/>
          if @is_muddled { "Post it anyway" } else { "Post the letter" }
        </button>
      </div>
    </section>
  </div>
}
