import ./views/desk { Desk }
import ./week

view Page() {
  <div class="room light">
    <h1>"Letters Under the Lamp"</h1>
    <main>
      if week.game.today() is some(today) { <Desk today={today}/> }
    </main>
  </div>
}
