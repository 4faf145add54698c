// A letter, and the two things that can be read from it.
import json { Json }
import ./sentences { Sentence }

// How many sentences fit on a sheet.
pub const max_lines = 4

// A sentence in a letter. `marks` has the positions of its marked words, in no particular order.
pub data Line is Json { key sentence: Sentence, marks: List<Int> = [] }

// A word as it stands on the page.
pub data Word { text: Text, sentence: Sentence, is_marked: Bool }

pub fn Line.words(self) -> List<Word> {
  claim result.size == @sentence.words().size
  claim every at, word in result {
    word.text == @sentence.words()[at]
      and word.sentence == @sentence
      and word.is_marked == @marks.has(at)
  }

  texts = @sentence.words()
  List.filled_by(texts.size, at => Word {
    text: texts[at],
    sentence: @sentence,
    is_marked: @marks.has(at),
  })
}

pub type Letter { pub readonly lines: List<Line> = [] }
  claim @lines.size <= max_lines
  // No sentence is written twice.
  // allow(slow-guard): the claim above leaves at most four lines to compare.
  claim every later in 0..@lines.size {
    every earlier in 0..later { @lines[earlier].sentence != @lines[later].sentence }
  }

pub Letter is Json

pub fn Letter.new() -> Letter { Letter {} }

// What is read aloud at breakfast.
pub fn Letter.visible(self) -> List<Sentence> {
  claim result.size == @lines.size and every at, line in @lines { result[at] == line.sentence }

  @lines.map(line => line.sentence)
}

// What glows under the lamp.
pub fn Letter.hidden(self) -> List<Word> {
  claim result == @lines.flat_map(line => line.words()).filter(word => word.is_marked)

  var glowing = List<Word>()
  for line in @lines { glowing += line.words().filter(word => word.is_marked) }

  glowing
}

pub fn Letter.is_full(self) -> Bool { @lines.size == max_lines }

// Writes a sentence at the end, unless it is already there or the sheet is full.
pub fn Letter.add(edit self, sentence: Sentence) {
  claim if (old @lines).size < max_lines and not (old @visible()).has(sentence) {
    @lines == old @lines + [Line { sentence, marks: [] }]
  } else {
    identical(self, old self)
  }

  if not @is_full() and not @visible().has(sentence) { @lines.push(Line { sentence }) }
}

pub fn Letter.remove(edit self, sentence: Sentence) {
  claim @lines == without(old @lines, sentence)

  @lines.retain(line => line.sentence != sentence)
}

// This letter with those sentences struck out.
pub fn Letter.except_for(self, sentences: [Sentence]) -> Letter {
  claim result.lines == @lines.filter(line => not sentences.has(line.sentence))

  Letter { lines: @lines.filter(line => not sentences.has(line.sentence)) }
}

// The other sentences, in their order and with their marks.
pub spec fn without(lines: [Line], sentence: Sentence) -> [Line] {
  lines.filter(line => line.sentence != sentence)
}

// Moves a sentence so that it ends up at position `to`.
pub fn Letter.move(edit self, sentence: Sentence, to: Size) {
  // No sentence is lost, and each keeps its own marks.
  claim is_permutation(@lines, old @lines)

  // It lands where it was put, and the others stay in their order.
  claim if (old @visible()).has(sentence) and to < (old @lines).size {
    @lines[to].sentence == sentence and without(@lines, sentence) == without(old @lines, sentence)
  } else {
    identical(self, old self)
  }

  from = @lines.find_where(line => line.sentence == sentence) else return
  if to >= @lines.size { return }
  moved = @lines.remove(from)
  spec others = @lines
  prove old @lines == others[..from] + [moved] + others[from..]
  prove without(others, sentence) == without(old @lines, sentence)
  @lines.insert(to, moved)
  prove @lines == others[..to] + [(old @lines)[from]] + others[to..]
}

// Marks the word at `position` in a sentence, or rubs its mark out.
pub fn Letter.toggle(edit self, sentence: Sentence, position: Int) {
  // The ink is invisible.
  claim @visible() == old @visible()

  // That word changes, and no other in this sentence or the rest.
  claim every at, line in @lines {
    every word: Int {
      spec has_changed = line.marks.has(word) != (old @lines)[at].marks.has(word)
      has_changed == (line.sentence == sentence and word == position)
    }
  }

  at = @lines.find_where(line => line.sentence == sentence) else return
  @lines[at].toggle(position)
}

fn Line.toggle(edit self, position: Int) {
  claim @marks.has(position) != old @marks.has(position)
  claim every other: Int {
    other == position or @marks.has(other) == (old @marks).has(other)
  }

  if @marks.has(position) { @marks.retain(mark => mark != position) } else { @marks.push(position) }
}
