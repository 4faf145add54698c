// Helpers for writing letters in tests.
import ./codebook { bare }
import ./letter { Letter }
import ./sentences { Sentence }

pub fn position_of(word: Str, sentence: Sentence) -> Int {
  sentence.words().find_where(it => bare(it) == word) else panic("{sentence.name} has no {word}")
}

// Each line is a sentence, and the words to mark in it.
pub fn written(lines: [(Sentence, Str)]) -> Letter {
  var draft = Letter()
  for (sentence, marked) in lines {
    draft.add(sentence)
    for word in marked.words() { draft.toggle(sentence, position_of(word, sentence)) }
  }

  draft
}
