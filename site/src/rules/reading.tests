import ./drafts { written }
import ./sentences { Sentence }

fn reading(lines: [(Sentence, Str)]) -> Reading { understand(written(lines).hidden()) }

fn gist(lines: [(Sentence, Str)]) -> Text {
  reading(lines).orders().map(order => order.phrase()).join(", ")
}

test "a verb and then a thing make an order, with or without small words" {
  expect gist([(:meet_beast, "meet"), (:bridge, "bridge")]) == "meet at the bridge"
  expect gist([(:wait, "i wait"), (:mill, "beside the mill")]) == "meet at the mill"
  expect gist([(:search, "search the"), (:falls, "falls")]) == "dig at the falls"
  expect gist([(:pack, "pack"), (:spade, "a spade")]) == "bring the spade"
  expect gist([(:leave, "leave"), (:dark, "dark")]) == "start after dark"
  expect gist([(:duck, "duck"), (:wait, "granny")]) == "avoid Granny"
  expect gist([(:join_chorus, "join"), (:cave, "aunt honoria")]) == "join Aunt Honoria"
}

test "one message can give several orders" {
  expect gist([(:dig_tables, "dig"), (:mine, "mine"), (:bring, "bring"), (:pick, "pick")])
    == "dig at the mine, bring the pick"
  expect gist([(:wait, "wait"), (:lock, "lock"), (:dawn, "dawn")])
    == "meet at the lock, start at dawn"
}

test "a thing goes with the nearest verb, even if an earlier one would suit it" {
  expect reading([(:help_hunt, "help him"), (:avoid, "avoid her")])
    == :muddled(:torn(:ruse(:join(:colonel)), :ruse(:avoid(:aunt))))
  expect reading([(:wait, "wait"), (:lock, "lock"), (:pack, "pack"), (:dawn, "dawn")])
    == :muddled(:mismatch("pack", "dawn"))
}

test "she knows from the visible sentence whom a pronoun means" {
  expect gist([(:help_hunt, "help him")]) == "join the Colonel"
  expect gist([(:avoid, "avoid her")]) == "avoid Aunt Honoria"
}

test "those are the only pronouns on offer, so none can point at the wrong person" {
  with_pronouns = Sentence.all.filter(it => it.words().any(word => bare(word) is "him" | "her"))
  expect with_pronouns == [:avoid, :help_hunt]
}

test "each way of muddling her is told apart" {
  expect reading([(:bridge, "")]) == :muddled(:blank)
  expect reading([(:bridge, "i to me")]) == :muddled(:only_fillers)
  expect reading([(:bridge, "bridge")]) == :muddled(:no_verb("bridge"))
  expect reading([(:bridge, "bridge"), (:wait, "wait")]) == :muddled(:backwards("bridge", "wait"))
  expect reading([(:meet_beast, "meet the")]) == :muddled(:unfinished("meet"))
  expect reading([(:pack, "pack"), (:bridge, "bridge")]) == :muddled(:mismatch("pack", "bridge"))
  expect reading([(:wait, "wait"), (:lock, "lock"), (:mill, "mill")])
    == :muddled(:torn(:meet(:lock), :meet(:mill)))
}

test "a good order is lost with the rest of a muddled message" {
  expect reading([(:wait, "wait"), (:lock, "lock hens")]) == :muddled(:unknown_word("hens"))
  expect reading([(:pack, "pack"), (:wait, "wait"), (:lock, "lock")])
    == :muddled(:unfinished("pack"))
  expect reading([(:wait, "wait"), (:lock, "lock"), (:pack, "pack")])
    == :muddled(:unfinished("pack"))
}
