import widgets/dialog
import ./views/desk { Desk }
import ./views/mail { Mail }
import ./week

view Page() {
  <div id="room" class="room light">
    <h1>"Letters Under the Lamp"</h1>
    <main id="screen" tabindex="-1">
      if week.is_reading {
        <Mail/>
      } else if week.game.today() is some(today) {
        <Desk today={today}/>
      }
    </main>
    <dialog.ConfirmDialog/>
  </div>
}
