import widgets/dialog
import ./views/desk { Desk }
import ./views/mail { Mail }
import ./views/notebook { Notebook }
import ./views/saturday { Saturday }
import ./week

view Page() {
  <div id="room" class="room light">
    <h1>"Letters Under the Lamp"</h1>
    <main id="screen" tabindex="-1">
      if week.is_reading {
        <Mail/>
        <Notebook outing={week.outing} title="How things stand"/>
      } else if week.game.today() is some(today) {
        <Desk today={today}/>
        <Notebook outing={week.game.forecast()} title="If you post this letter"/>
      } else {
        <Saturday outing={week.outing}/>
        <Notebook outing={week.outing} title="The day itself"/>
      }
    </main>
    <dialog.ConfirmDialog/>
  </div>
}
