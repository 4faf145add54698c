// The state of the page, which is saved in the browser.
import json { Json }
import storage
import ./rules/game { Game }
import ./rules/sentences { Sentence }

data Saved is Json { game: Game = Game() }

live saved = storage.slot("letters-under-the-lamp", Saved {})

pub live game = @saved.value.game

pub fn add(sentence: Sentence) {
  // Another tab may have used the sentence since it was drawn here.
  @saved.change(it => if it.game.offered().has(sentence) { it.game.draft.add(sentence) })
}

pub fn remove(sentence: Sentence) { @saved.change(it => it.game.draft.remove(sentence)) }

pub fn move(sentence: Sentence, to: Size) { @saved.change(it => it.game.draft.move(sentence, to)) }

pub fn toggle(sentence: Sentence, position: Int) {
  @saved.change(it => it.game.draft.toggle(sentence, position))
}

pub fn send() { _ = @saved.change(it => it.game.send()) }
