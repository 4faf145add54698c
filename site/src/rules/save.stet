// All that the browser keeps. Every tab shares it, so it may have moved on from what one of them
// shows. A step that posts or destroys a letter is therefore told what the player saw.
import json { Json }
import ./cabinet { Cabinet }
import ./game { Game }
import ./letter { Letter }

// `is_reading` says whether Winnie's letter is open.
pub data Saved { game: Game = Game(), is_reading: Bool = true, cabinet: Cabinet = Cabinet() }

pub Saved is Json

data Salvage is Json { cabinet: Cabinet }

// A week that breaks the rules of play is given up, but the finds of earlier weeks are not.
pub fn read_saved(text: Str) -> Saved? {
  json.try_decode<Saved>(text) else Saved { cabinet: (try json.try_decode<Salvage>(text)).cabinet }
}

// Posts the draft and opens her reply, if this is the game that was previewed.
pub fn Saved.send(edit self, seen: Game) -> Bool {
  claim result == (old @game == seen and not seen.draft.lines.is_empty())
  claim if result { @game.sent == seen.sent + [seen.draft] } else { identical(self, old self) }

  if @game != seen or not @game.send() { return false }
  @is_reading = true
  true
}

// Puts the last letter back on the desk, unless that would cost a draft other than `unwanted`.
pub fn Saved.take_back(edit self, unwanted: Letter) -> Bool {
  spec draft = (old @game).draft
  claim result
    == (not (old @game).sent.is_empty() and (draft.lines.is_empty() or draft == unwanted))
  claim if result {
    @game.sent + [@game.draft] == (old @game).sent
  } else {
    identical(self, old self)
  }

  if @game.sent.is_empty() { return false }
  if not @game.draft.lines.is_empty() and @game.draft != unwanted { return false }
  @game.take_back()
  @is_reading = false
  true
}

// Burns the week, if it is the one that the player saw.
pub fn Saved.begin_again(edit self, seen: Game) -> Bool {
  claim result == (old @game == seen)
  claim if result { @game == Game() } else { identical(self, old self) }

  if @game != seen { return false }
  @game = Game()
  @is_reading = true
  true
}
