// The claims about reading take the codebook on trust, so all of it is written out again here.
import ./sentences { Sentence }

fn meaning_of(text: Str) -> Meaning { meaning(Word { text, sentence: :mill, is_marked: true }) }

// Every different word on offer that has a meaning of the wanted kind.
fn on_offer(is_wanted: fn(Meaning) -> Bool) -> Text {
  var found = List<Text>()
  for sentence in Sentence.all {
    for text in sentence.words() {
      word = Word { text, sentence, is_marked: true }
      if is_wanted(meaning(word)) and not found.has(bare(text)) { found.push(bare(text)) }
    }
  }

  found.sorted().join(" ")
}

const things = "bridge lock mill station cave quarry mine falls rope hammer pick spade dawn lunch tea dark aunt honoria colonel granny cedric"

// What she takes a verb to mean with each thing that suits it.
fn orders_with(spelling: Str) -> Text {
  :verb(verb) = meaning_of(spelling) else panic("{spelling} isn't a verb")
  var phrases = List<Text>()
  for name in things.words() {
    :thing(thing) = meaning_of(name) else panic("{name} isn't a thing")
    if order_for(verb, thing) is some(order) { phrases.push(order.phrase()) }
  }

  phrases.join(", ")
}

test "each verb makes these orders with the things, and no others" {
  hours = "start at dawn, start at lunchtime, start at teatime, start after dark"
  for spelling in ["meet", "wait"] {
    expect orders_with(spelling)
      == "meet at the bridge, meet at the lock, meet at the mill, meet at the station, {hours}"
  }

  for spelling in ["dig", "search"] {
    expect orders_with(spelling)
      == "dig at the cave, dig at the quarry, dig at the mine, dig at the falls, {hours}"
  }

  for spelling in ["bring", "pack", "take"] {
    expect orders_with(spelling)
      == "bring the rope, bring the hammer, bring the pick, bring the spade"
  }

  for spelling in ["start", "leave", "come"] { expect orders_with(spelling) == hours }
  for spelling in ["join", "help"] {
    expect orders_with(spelling)
      == "join Aunt Honoria, join Aunt Honoria, join the Colonel, join Granny, join Cedric"
  }

  for spelling in ["avoid", "dodge", "duck", "hide"] {
    expect orders_with(spelling)
      == "avoid Aunt Honoria, avoid Aunt Honoria, avoid the Colonel, avoid Granny, avoid Cedric"
  }
}

test "of all the words on offer, she knows just these" {
  expect on_offer(it => it is :verb(_))
    == "avoid bring come dig dodge duck help hide join leave meet pack search start take wait"
  expect on_offer(it => it is :thing(_)) == "{things} him her".words().list().sorted().join(" ")
  expect on_offer(it => it == :filler)
    == "a and at beside for from i in me my on out shall the to with you"
}

test "capitals, stops and possessives make no difference, but other endings do" {
  expect meaning_of("Granny's,") == :thing(:relative(:granny))
  expect meaning_of("duck?") == :verb(:avoid) and meaning_of("Beside") == :filler
  expect meaning_of("meeting") == :unknown and meaning_of("his") == :unknown
}

test "each sentence names the relative who takes it to heart, and no other" {
  for sentence in Sentence.all {
    for relative in Relative.all {
      expect sentence.text.lower_ascii().contains(relative.name) == (relative == sentence.listener)
    }
  }
}
