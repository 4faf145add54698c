import test_tabs { BrowserTab, css, open_tab, role }
import ../player { open_desk, open_week, stages, write }

with test_tabs

const key = "letters-under-the-lamp"

fn chosen(tab: BrowserTab) -> List<Text> { tab.texts(css(".weeks [aria-pressed=true] b")) }

test "newcomers begin in the first week, and each of the others has its head start" {
  tab = open_tab("/")
  expect tab.texts(css(".weeks b"))
    == ["First week", "Wet week", "Bull week", "Well week", "Worst week"]
  expect chosen(tab) == ["First week"] and stages(tab) == [0, 0, 0, 0]
  (choice, start): (Week, List<Int>) = each(
    (Week.wet, [0, 0, 2, 0]),
    (Week.bull, [0, 2, 0, 0]),
    (Week.well, [0, 0, 0, 2]),
    (Week.worst, [2, 0, 0, 0]),
  )
  tab.click(css("#week-{choice.name}"))
  expect chosen(tab) == ["{choice.title} week"] and stages(tab) == start
}

test "choosing a week opens its first letter, keeps the draft, and outlasts a reload" {
  tab = open_desk()
  write(tab, [(:wait, "wait"), (:lock, "lock")])
  tab.click(css("#week-bull"))
  tab.reload()
  tab.click("Write back")
  expect chosen(tab) == ["Bull week"] and tab.texts(css(".message")) == ["wait lock"]
  expect stages(tab) == [0, 3, 1, 0]
}

test "a posted letter settles the week until it is taken back or burned, which keeps the choice" {
  tab = open_week(:well)
  write(tab, [(:wait, "wait"), (:lock, "lock")])
  tab.click("Post the letter")
  expect tab.count(css(".weeks button:disabled")) == 5
  steps: List<Str> = each(["Take my letter back"], ["Start over", "Burn them"])
  for step in steps { tab.click(step) }
  expect tab.count(css(".weeks button:disabled")) == 0 and chosen(tab) == ["Well week"]
}

test "a tab that has fallen behind can't move posted letters to another week" {
  tab = open_tab("/")
  tab.store(:local, key, `{"game":{"sent":[{"lines":[{"sentence":"wait"}]}]}}`, is_heard: false)
  tab.click(css("#week-wet"))
  expect chosen(tab) == ["First week"] and tab.has_text(css(".toast"), "Another tab")
}

test "a letter that was previewed in one week isn't posted in another" {
  tab = open_desk()
  write(tab, [(:wait, "")])
  elsewhere = `{"game":{"week":"wet","draft":{"lines":[{"sentence":"wait"}]}}}`
  tab.store(:local, key, elsewhere, is_heard: false)
  tab.click("Post it anyway")
  expect chosen(tab) == ["Wet week"] and tab.texts(css("[aria-current=step]")) == ["Mon"]
}

test "damaged letters don't cost the choice of week, and an unknown week gives way to the first" {
  (game, title) =
    each((`{"week":"bull","sent":[{}]}`, "Bull week"), (`{"week":"dry"}`, "First week"))
  tab = open_tab("/")
  tab.store(:local, key, `{"game":` + game + "}")
  tab.reload()
  expect chosen(tab) == [Text(title)] and tab.count(role(:alert)) == 1
}
