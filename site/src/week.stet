// The state of the page, which is saved in the browser.
import json { Json }
import storage
import widgets/dialog
import ./rules/cabinet { Cabinet }
import ./rules/game { Game, outing_after }
import ./rules/sentences { Sentence }

data Saved is Json { game: Game = Game(), is_reading: Bool = true, cabinet: Cabinet = Cabinet() }

data Salvage is Json { cabinet: Cabinet }

// A week that breaks the rules of play is given up, but the finds of earlier weeks are not.
fn read_saved(text: Str) -> Saved? {
  json.try_decode<Saved>(text) else Saved { cabinet: (try json.try_decode<Salvage>(text)).cabinet }
}

live saved = storage.slot("letters-under-the-lamp", Saved {}, from_text: read_saved)

pub live game = @saved.value.game
pub live cabinet = @saved.value.cabinet

// Where the letters that have been posted leave both plots.
pub live outing = outing_after(@game.sent)

// Whether Winnie's letter is open.
pub live is_reading = @saved.value.is_reading

pub fn add(sentence: Sentence) { @saved.change(it => it.game.add(sentence)) }

pub fn remove(sentence: Sentence) { @saved.change(it => it.game.remove(sentence)) }

pub fn move(sentence: Sentence, to: Size) { @saved.change(it => it.game.move(sentence, to)) }

pub fn toggle(sentence: Sentence, position: Int) {
  @saved.change(it => it.game.toggle(sentence, position))
}

pub fn send() {
  @saved.change(it => if it.game.send() { it.is_reading = true })
  turn_page()
}

pub fn finish_reading() {
  @saved.change(it => it.is_reading = false)
  turn_page()
}

pub fn read_again() {
  @saved.change(it => it.is_reading = true)
  turn_page()
}

pub action take_back() {
  skip if running

  if not @game.draft.lines.is_empty() {
    detail = "The new letter that you have begun will be thrown away."
    if not await dialog.confirm("Take your last letter back?", detail, accept: "Take it back") {
      return
    }
  }

  @saved.change(it => it.game.take_back())
  finish_reading()
}

pub fn keep_find() { @saved.change(it => it.cabinet.keep(it.game)) }

pub action ask_to_begin_again() {
  skip if running

  detail = "This week's letters will be burned, and it will be Monday again."
  if await dialog.confirm("Start over?", detail, accept: "Burn them", is_destructive: true) {
    begin_again()
  }
}

pub fn begin_again() {
  @saved.change(it => it.game = Game())
  read_again()
}

// A new screen is read from its top, by eye and by keyboard.
pub fn turn_page() {
  Window.focus("screen")
  Window.scroll_to("room")
}
