// The screen on which a letter is written.
import icons { Icon }
import ../rules/family { FamilyQuestion }
import ../rules/gaps { forecast_gaps }
import ../rules/sentences { Day, Sentence }
import ../state
import ../story/family_questions { silent_promise }
import ../story/winnies_questions { advice, winnies_question }
import ./family_note { FamilyNote }
import ./offers { Offers }
import ./preview { Preview }
import ./sheet { Sheet }

pub view Desk(today: Day) {
  live draft = state.game.draft
  live reading = state.game.reading()
  live is_in_vain = not @draft.lines.is_empty() and @reading is not :understood(_)

  <div class="desk">
    <p class="winnies-question">
      <strong>"“{winnies_question(today)}”"</strong>" {advice(state.game.week, today)}"
    </p>
    if not state.missing.is_empty() {
      <Caution class="missing" sentences={state.missing}>
        <b>"{today.title}'s letter has come back short."</b>
        " No sentence is used twice, and you have already posted:"
      </Caution>
    }
    if state.game.family_question() is some(question) { <AwaitedAnswer question={question}/> }
    <Offers today={today}/>
    <section class="writing" aria-labelledby="writing-title">
      <h2 id="writing-title">"2. Touch the words that should glow"</h2>
      <Sheet/>
      <Preview
        letter={@draft}
        reading={@reading}
        forecast={state.game.forecast()}
        gaps={forecast_gaps(state.game)}
      />
      <div role="status">
        for day in Day.all key day {
          sentences = state.game.at_stake(day)
          if sentences.is_empty() { continue }
          <Caution id="at-stake-{day.name}" class="at-stake" sentences={sentences}>
            "No sentence is used twice. If you post this, "<b>"{day.title}'s letter will lose:"</b>
          </Caution>
        }
      </div>
      <div class="actions">
        <button class="quiet" on.click={state.read_again()}>"Read her letter again"</button>
        <button class="seal" disabled={@draft.lines.is_empty()} on.click={state.post()}>
          <Icon name={icons.mail}/>
          if @is_in_vain { "Post it anyway" } else { "Post the letter" }
        </button>
      </div>
    </section>
  </div>
}

view Caution(sentences: [Sentence], children: view(), ...div) {
  <div class="paper caution" ...>
    <p>children()</p>
    <ul>
      for sentence in sentences key sentence { <li><q>{sentence.text}</q></li> }
    </ul>
  </div>
}

view AwaitedAnswer(question: FamilyQuestion) {
  live is_answered = question.is_answered_by(state.game.draft.visible())

  <FamilyNote question={question}>
    <p class="answer" class.unanswered={not @is_answered} role="status">
      if @is_answered {
        <b>"Answered."</b>
        " With a sentence for {question.asker.title}, you don't promise to {silent_promise(question)}."
      } else {
        <b>"Unanswered."</b>
        " Without a sentence for {question.asker.title}, you promise to {silent_promise(question)}."
      }
    </p>
  </FamilyNote>
}
