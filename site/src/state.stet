// The state of the page, which is saved in the browser.
import storage
import widgets/dialog
import widgets/toasts
import ./rules/game { Game }
import ./rules/loading { read_saved }
import ./rules/save { Saved }
import ./rules/sentences { Sentence }
import ./rules/weeks { Week }

live saved = storage.slot("letters-under-the-lamp", Saved(), from_text: read_saved)

pub live game = @saved.value.game
pub live cabinet = @saved.value.cabinet

// Where the letters that have been posted leave both plots.
pub live outing = @game.outing()

// Whether Winnie's letter is open.
pub live is_reading = @saved.value.is_reading

// The sentences that today's letter came back without.
pub live missing = @saved.value.missing

// Whether some or all of what was saved had to be given up.
pub live was_damaged = @saved.value.was_damaged

// Saving over text that can't be read at all also has the slot put that text aside.
task record_damage {
  run while @saved.is_unreadable

  @saved.change(it => it.set_damaged(true))
}

pub fn forget_damage() {
  @saved.change(it => it.set_damaged(false))
  turn_page()
}

pub fn add(sentence: Sentence) { @saved.change(it => it.add(sentence)) }

pub fn remove(sentence: Sentence) { @saved.change(it => it.remove(sentence)) }

pub fn move(sentence: Sentence, to: Size) { @saved.change(it => it.move(sentence, to)) }

pub fn toggle(sentence: Sentence, position: Int) {
  @saved.change(it => it.toggle(sentence, position))
}

// Once a week is chosen the page isn't turned, so that the keyboard stays in the list of weeks.
pub fn choose_week(week: Week) {
  if @saved.change(it => it.choose(week)) { return }
  report_other_tab()
  turn_page()
}

pub fn post() {
  seen = @game
  if not @saved.change(it => it.post(seen)) { report_other_tab() }
  turn_page()
}

pub fn finish_reading() {
  @saved.change(it => it.set_reading(false))
  turn_page()
}

pub fn read_again() {
  @saved.change(it => it.set_reading(true))
  turn_page()
}

pub fn take_back() {
  if not @saved.change(it => it.take_back()) { report_other_tab() }
  turn_page()
}

pub fn keep_find() { @saved.change(it => it.keep_find()) }

pub action ask_to_start_over(title: Text) {
  skip if running

  seen = @game
  also = if seen.aside.is_empty() { "" } else { " along with all that you have put aside" }
  detail = "This week's letters will be burned{also}, and it will be Monday again. "
    + "Taking all your letters back lets you keep them for another week."
  if await dialog.confirm(title, detail, accept: "Burn them", is_destructive: true) {
    start_over(seen)
  }
}

fn start_over(seen: Game) {
  if not @saved.change(it => it.start_over(seen)) { report_other_tab() }
  turn_page()
}

// A step that was on offer is only refused if another tab has changed the week.
fn report_other_tab() {
  toasts.show("Another tab has changed the week, so nothing was done.")
}

// A new screen is read from its top, by eye and by keyboard.
pub fn turn_page() {
  Window.focus("screen")
  Window.scroll_to("room")
}
