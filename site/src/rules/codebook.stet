// What single words mean to Winnie.
import ./letter { Word }
import ./plan { Order }
import ./sentences { Relative }
import ./valley { Hour, Landmark, Site, Tool }

pub table Verb | spellings: [Str] {
  meet         | ["meet", "wait"]
  dig          | ["dig", "search"]
  bring        | ["bring", "pack", "take"]
  start        | ["start", "leave", "come"]
  join         | ["join", "help"]
  avoid        | ["avoid", "dodge", "duck", "hide"]
}

pub type Thing = landmark(Landmark) | site(Site) | tool(Tool) | hour(Hour) | relative(Relative)

pub type Meaning = verb(Verb) | thing(Thing) | filler | unknown

// She passes over these, so that a message can read like English.
pub const fillers: [Str] = [
  "a", "and", "at", "beside", "for", "from", "i", "in", "me", "my", "on", "out", "shall", "the",
  "to", "with", "you",
]

// The things that the Codebook lists beside a verb.
pub table things_for(verb: Verb) -> [Str] {
  :meet           => ["bridge", "lock", "mill", "station"]
  :dig            => ["cave", "quarry", "mine", "falls"]
  :bring          => ["rope", "hammer", "pick", "spade"]
  :start          => ["dawn", "lunch", "tea", "dark"]
  :join or :avoid => ["aunt", "honoria", "colonel", "granny", "cedric", "him", "her"]
}

const letters = ascii_set_where(c => c is 'a'..='z' | 'A'..='Z')

// A word in lower case, without its punctuation or its possessive.
pub fn bare(text: Str) -> Text { text.first_bytes(text.bytes.skip(0, letters)).lower_ascii() }

pub fn meaning(word: Word) -> Meaning {
  text = bare(word.text)
  if Verb.all.first_where(verb => verb.spellings.has(text)) is some(verb) { return :verb(verb) }
  if thing_named(text) is some(thing) { return :thing(thing) }

  // She has heard the visible letter too, so she knows whom a pronoun's sentence is about.
  if text is "him" | "her" { return :thing(:relative(word.sentence.listener)) }
  if fillers.has(text) { :filler } else { :unknown }
}

// She knows a word just when the Codebook lists it, and as the kind of word that it is listed as.
pub proof fn knows_just_what_is_listed(word: Word) {
  spec text = bare(word.text)
  claim every verb: Verb { (meaning(word) == :verb(verb)) == verb.spellings.has(text) }
  claim (meaning(word) is :thing(_)) == any verb: Verb { things_for(verb).has(text) }
  claim (meaning(word) == :filler) == fillers.has(text)
}

fn thing_named(name: Str) -> Thing? {
  if Landmark.from_name(name) is some(landmark) { return :landmark(landmark) }
  if Site.from_name(name) is some(site) { return :site(site) }
  if Tool.from_name(name) is some(tool) { return :tool(tool) }
  if Hour.from_name(name) is some(hour) { return :hour(hour) }
  if name == "honoria" { return :relative(:aunt) }
  :relative(try Relative.from_name(name))
}

// The order that a verb and a thing make, if they make sense together.
pub table order_for(verb: Verb, thing: Thing) -> Order? {
  :meet                   | :landmark(landmark) => :meet(landmark)
  :dig                    | :site(site)         => :dig(site)
  :bring                  | :tool(tool)         => :bring(tool)
  :start or :meet or :dig | :hour(hour)         => :start(hour)
  :join                   | :relative(relative) => :ruse(:join(relative))
  :avoid                  | :relative(relative) => :ruse(:avoid(relative))
  _                       | _                   => none
}
