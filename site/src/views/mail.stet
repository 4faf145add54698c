// The screen on which Winnie's latest letter is read.
import icons { Icon }
import ../art/breakfast { Breakfast }
import ../art/people { Cameo }
import ../rules/gaps { gaps_after }
import ../rules/letter { Letter }
import ../rules/plots { outing_after }
import ../rules/sentences { Day }
import ../state
import ../story/family_questions { asking }
import ../story/mishaps { calamity }
import ../story/openings { opening }
import ../story/winnies_questions { advice, reminder, winnies_question }
import ../story/reply { breakfast_news, gap_warning, lamp_news, silence_news, worries }
import ./family_note { FamilyNote }
import ./postscript { Postscript }

pub view Mail(is_lamp_on: Bool) {
  live posted = state.game.sent
  live today = state.game.today()

  <div class="mail">
    <div class="picture"><Breakfast family={state.outing.family}/></div>
    <article class="paper prose reply" aria-label="Winnie's letter">
      <p class="greeting">"Dear Kit,"</p>
      if @posted.last() is some(latest) {
        <News earlier={@posted[..@posted.size - 1]} latest={latest}/>
      } else {
        for paragraph in opening(state.game.week) { <p>{paragraph}</p> }
      }
      troubles = gaps_after(state.game.week, @posted).map(gap => Text(gap_warning(gap)))
        + worries(state.outing)
      if not troubles.is_empty() {
        <p class="worry">"I don't like how things stand. {troubles.join(" ")}"</p>
      }
      <p><strong>{winnies_question(@today)}</strong>" {advice(state.game.week, @today)}"</p>
      if @today is not none and reminder(Day.all[..@posted.size], state.outing) is some(overdue) {
        <p class="overdue">{overdue}</p>
      }
      <p class="greeting signature">"Yours till the rocks melt, Winnie"</p>
      if @today is some(today) { <Postscript day={today} is_lamp_on={is_lamp_on}/> }
      if state.game.family_question() is some(question) {
        <FamilyNote question={question}>
          <small>
            "(Put in a sentence for {question.asker.title}, or silence will be taken for yes. W.)"
          </small>
        </FamilyNote>
      }
    </article>
    <div class="actions">
      if not @posted.is_empty() {
        <button class="quiet" on.click={state.take_back()}>
          <Icon name={icons.undo_2}/>"Take my letter back"
        </button>
      }
      <button class="seal" on.click={state.finish_reading()}>
        if @today is none {
          <Icon name={icons.footprints}/>"Set out"
        } else {
          <Icon name={icons.feather}/>"Write back"
        }
      </button>
    </div>
  </div>
}

view News(earlier: [Letter], latest: Letter) {
  live before = outing_after(state.game.week, earlier)

  for report in breakfast_news(@before.family, latest.visible()) {
    <div class="report {report.sentence.listener.name}">
      <Cameo relative={report.sentence.listener}/>
      <q>{report.sentence.text}</q>
      <p>{report.text}</p>
    </div>
  }

  after = state.outing.family
  silences = after.unanswered.filter(it => not @before.family.unanswered.has(it))

  for question in silences key question {
    asker = question.asker
    <div class="report silence {asker.name}">
      <Cameo relative={asker}/>
      <q>{asking(question)}</q>
      <p>{silence_news(question, @before.family.stage(asker), after.stage(asker))}</p>
    </div>
  }
  <p class="lamp-news">"Then I got out the lamp. {lamp_news(latest, @before.losses)}"</p>
  for loss in state.outing.losses.filter(it => not @before.losses.has(it)) key loss {
    <p class="mishap">
      <strong>"Later."</strong>" {calamity(loss)} So we can't {loss.order().phrase()}."
    </p>
  }
}
