import widgets/dialog
import widgets/toasts
import widgets/tooltips
import ./rules/save { Saved }
import ./state
import ./views/desk { Desk }
import ./views/mail { Mail }
import ./views/masthead { Masthead }
import ./views/notebook { Notebook }
import ./views/saturday { Saturday }
import ./views/week_list { WeekList }

// No letter is burned without the player being asked, whichever button it is.
claim before Saved.start_over(_, _) { dialog.confirm returned true }

view Page() {
  var is_lamp_on = false

  <div id="room" class="room light" class.lamplit={@is_lamp_on}>
    <Masthead is_lamp_on={edit @is_lamp_on}/>
    <WeekList/>
    if state.was_damaged { <DamageNotice/> }
    <main id="screen" tabindex="-1">
      if state.is_reading {
        <Mail is_lamp_on={@is_lamp_on}/>
        <Notebook outing={state.outing} title="How things stand"/>
      } else if state.game.today() is some(today) {
        <Desk today={today}/>
        <Notebook outing={state.game.forecast()} title="If you post this letter"/>
      } else {
        <Saturday outing={state.outing}/>
        <Notebook outing={state.outing} title="The day itself"/>
      }
    </main>
    <dialog.ConfirmDialog/>
    <toasts.ToastList/>
    <tooltips.Tooltips/>
  </div>
}

view DamageNotice() {
  <div class="paper row notice" role="alert">
    "Something in your saved game couldn't be read, so the week's letters or a find may be missing."
    <button class="end" on.click={state.forget_damage()}>"Dismiss"</button>
  </div>
}
