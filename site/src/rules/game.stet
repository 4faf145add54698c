// A week of letters. Only the letters are kept, and both plots are worked out from them.
import json { Json }
import ./family { Family }
import ./letter { Letter }
import ./outing { Outing }
import ./plan { Order, Plan }
import ./reading { understand }
import ./sentences { Day, Sentence }

pub type Game { pub readonly sent: List<Letter> = [], pub draft: Letter = Letter() }
  claim @sent.size <= Day.all.size

pub Game is Json

pub fn Game.new() -> Game { Game {} }

// This is none on Saturday, when the last letter has gone.
pub fn Game.today(self) -> Day? {
  if @sent.size < Day.all.size { Day.all[@sent.size] } else { none }
}

// Today's sentences, and those left over from earlier days.
pub fn Game.offered(self) -> List<Sentence> {
  today = @today() else return []
  used = heard_in(@sent)
  Sentence.all.filter(sentence => Int(sentence.day) <= Int(today) and not used.has(sentence))
}

fn heard_in(letters: [Letter]) -> List<Sentence> { letters.flat_map(letter => letter.visible()) }

fn orders_in(letters: [Letter]) -> List<Order> {
  letters.flat_map(letter => understand(letter.hidden()).orders())
}

// Where both plots stand once these letters have arrived.
pub fn outing_after(letters: [Letter]) -> Outing {
  Outing { plan: Plan.following(orders_in(letters)), family: Family { heard: heard_in(letters) } }
}

// Where both plots will stand if the draft is sent as it is.
pub fn Game.forecast(self) -> Outing { outing_after(@sent + [@draft]) }

// Returns false if the sheet is empty or the week is over.
pub fn Game.send(edit self) -> Bool {
  claim result == (old @today() is not none and not (old @draft).lines.is_empty())
  claim if result { @sent == old @sent + [old @draft] } else { identical(self, old self) }

  // What you were shown before sending is what happens.
  claim if result { outing_after(@sent) == old @forecast() }

  // The family hears every sentence, whether or not Winnie understands a thing.
  claim if result {
    outing_after(@sent).family.heard
      == outing_after(old @sent).family.heard + (old @draft).visible()
  }

  if @today() is none or @draft.lines.is_empty() { return false }
  @sent.push(replace(edit @draft, Letter()))
  true
}

// The last letter becomes the draft again.
pub fn Game.take_back(edit self) { @draft = @sent.pop() else return }

// However the same sentences are marked, the family does the same.
pub proof fn family_ignores_marks(letters: [Letter], remarked: [Letter]) {
  require letters.size == remarked.size
  require every at in 0..letters.size { letters[at].visible() == remarked[at].visible() }
  claim outing_after(letters).family == outing_after(remarked).family
}
