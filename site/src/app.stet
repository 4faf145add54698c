import widgets/dialog
import ./rules/game { outing_after }
import ./views/desk { Desk }
import ./views/mail { Mail }
import ./views/notebook { Notebook }
import ./week

view Page() {
  <div id="room" class="room light">
    <h1>"Letters Under the Lamp"</h1>
    <main id="screen" tabindex="-1">
      if week.is_reading {
        <Mail/>
        <Notebook outing={outing_after(week.game.sent)} title="How things stand"/>
      } else if week.game.today() is some(today) {
        <Desk today={today}/>
        <Notebook outing={week.game.forecast()} title="If you post this letter"/>
      }
    </main>
    <dialog.ConfirmDialog/>
  </div>
}
