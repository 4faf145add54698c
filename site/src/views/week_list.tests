import json
import test_tabs { BrowserTab, css, open_tab, role }
import ../player { bests, go_home, open_desk, open_week, post_all, stages, write }
import ../rules/drafts { usual_week, written }
import ../rules/sentences { Sentence }

with test_tabs

const key = "letters-under-the-lamp"

fn chosen(tab: BrowserTab) -> List<Text> { tab.texts(css(".weeks [aria-pressed=true] b")) }

test "newcomers begin in the first week, and each of the others has its head start" {
  tab = open_tab("/")
  expect tab.texts(css(".weeks b"))
    == ["First week", "Wet week", "Bull week", "Well week", "Worst week"]
  expect chosen(tab) == ["First week"] and stages(tab) == [0, 0, 0, 0]
  (choice, start): (Week, List<Int>) = each(
    (Week.wet, [0, 0, 2, 0]),
    (Week.bull, [0, 2, 0, 0]),
    (Week.well, [0, 0, 0, 2]),
    (Week.worst, [2, 0, 0, 0]),
  )
  tab.click(css("#week-{choice.name}"))
  expect chosen(tab) == ["{choice.title} week"] and stages(tab) == start
}

test "choosing a week opens its first letter, keeps the draft, and outlasts a reload" {
  tab = open_desk()
  write(tab, [(:wait, "wait"), (:lock, "lock")])
  tab.click(css("#week-bull"))
  tab.reload()
  tab.click("Write back")
  expect chosen(tab) == ["Bull week"] and tab.texts(css(".message")) == ["wait lock"]
  expect stages(tab) == [0, 3, 1, 0]
}

test "a posted letter settles the week until it is taken back or burned, which keeps the choice" {
  tab = open_week(:well)
  write(tab, [(:wait, "wait"), (:lock, "lock")])
  tab.click("Post the letter")
  expect tab.count(css(".weeks button:disabled")) == 5
  steps: List<Str> = each(["Take my letter back"], ["Start over", "Burn them"])
  for step in steps { tab.click(step) }
  expect tab.count(css(".weeks button:disabled")) == 0 and chosen(tab) == ["Well week"]
}

test "the list names both ways to another week, even on a phone, and so does starting over" {
  (width, height) = each((1280, 800), (390, 800))
  tab = open_desk()
  tab.resize(width, height)
  post_all(tab, usual_week()[..1])
  expect tab.texts(css(".weeks p"))
    == ["Take all your letters back to keep them for another week, or start over to burn them."]
  tab.click("Start over")
  expect tab.has_text(css("dialog"), "Taking all your letters back lets you keep them for another")
}

test "a tab that has fallen behind can't move posted letters to another week" {
  tab = open_tab("/")
  tab.store(:local, key, `{"game":{"sent":[{"lines":[{"sentence":"wait"}]}]}}`, is_heard: false)
  tab.click(css("#week-wet"))
  expect chosen(tab) == ["First week"] and tab.has_text(css(".toast"), "Another tab")
}

test "a letter that was previewed in one week isn't posted in another" {
  tab = open_desk()
  write(tab, [(:wait, "")])
  elsewhere = `{"game":{"week":"wet","draft":{"lines":[{"sentence":"wait"}]}}}`
  tab.store(:local, key, elsewhere, is_heard: false)
  tab.click("Post it anyway")
  expect chosen(tab) == ["Wet week"] and tab.texts(css("[aria-current=step]")) == ["Mon"]
}

test "damaged letters don't cost the choice of week, and an unknown week gives way to the first" {
  (game, title) =
    each((`{"week":"bull","sent":[{}]}`, "Bull week"), (`{"week":"dry"}`, "First week"))
  tab = open_tab("/")
  tab.store(:local, key, `{"game":` + game + "}")
  tab.reload()
  expect chosen(tab) == [Text(title)] and tab.count(role(:alert)) == 1
}

test "an old save opens in the first week, whose best is the cabinet's best" {
  tab = open_tab("/")
  game = `{"sent":` + json.encode(usual_week()[..2]) + `,"draft":{"lines":[]}}`
  cabinet = `{"best":[["cave",2],["mine",3]]}`
  tab.store(:local, key, `{"game":` + game + `,"is_reading":true,"cabinet":` + cabinet + "}")
  for _ in 0..2 {
    tab.reload()
    expect chosen(tab) == ["First week"] and bests(tab) == [3, none, none, none, none]
    expect tab.texts(css(".plan .settled")) == ["meet at the bridge", "dig at the quarry"]
    expect tab.count(role(:alert)) == 0
    if tab.is_visible("Write back") { tab.click("Write back") }
  }
}

test "a week's best is recorded when its find is kept, for that week alone" {
  tab = open_week(:wet)
  post_all(tab, usual_week()[..4] + [written([(:meet_author, "meet"), (:station, "station")])])
  expect bests(tab) == [none, none, none, none, none]
  steps: List<Str> = each(["On to the dig", "Carry it home"], ["Start over", "Burn them"])
  for step in steps { tab.click(step) }
  tab.reload()
  expect bests(tab) == [none, 2, none, none, none]
}

test "gravel is no find, so it isn't a week's best" {
  tab = open_desk()
  post_all(tab, [Sentence.bridge, :cave, :spade, :dark, :avoid].map(it => written([(it, "")])))
  go_home(tab)
  expect bests(tab) == [none, none, none, none, none]
}
