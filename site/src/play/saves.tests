// What a player finds on coming back to a save, whether it is sound, old or damaged.
import json
import test_tabs { css, open_tab, role }
import ../rules/drafts { usual_week }
import ./player { open_desk, post, post_all, reload_with, save_key, take_back, write }
import ./screen { bests, cabinet, chosen_week, message, missing, today }

with test_tabs

test "a half-written letter outlasts a reload" {
  tab = open_desk()
  write(tab, [(:wait, "wait"), (:lock, "lock")])
  tab.reload()
  expect message(tab) == "wait lock"
}

test "an old save opens in the first week, whose best is the cabinet's best" {
  tab = open_tab("/")
  game = `{"sent":` + json.encode(usual_week()[..2]) + `,"draft":{"lines":[]}}`
  finds = `{"best":[["cave",2],["mine",3]]}`
  tab.store(:local, save_key, `{"game":` + game + `,"is_reading":true,"cabinet":` + finds + "}")
  for _ in 0..2 {
    tab.reload()
    expect chosen_week(tab) == "First week" and bests(tab) == [3, none, none, none, none]
    expect tab.texts(css(".plan .settled")) == ["meet at the bridge", "dig at the quarry"]
    expect tab.count(role(:alert)) == 0
    if tab.is_visible("Write back") { tab.click("Write back") }
  }
}

test "a damaged save gives a fresh week" {
  tab = open_desk()
  reload_with(tab, `{"game":{"sent":[{},{},{},{},{},{}]}}`)
  expect today(tab) == "Mon" and tab.is_visible("Write back")
}

test "a saved draft that couldn't have been written gives a fresh week, and spares the cabinet" {
  (lines, shown) = each(
    (`{"sentence":"wait"},{"sentence":"mill"}`, 2),
    (`{"sentence":"wait"},{"sentence":"wait"}`, 0),
    (`{"sentence":"wait"},{"sentence":"hide"}`, 0),
  )
  save = `{"cabinet":{"best":[["mine",3]]},"game":{"draft":{"lines":[` + lines + `]}}}`
  tab = open_tab("/")
  reload_with(tab, save)
  tab.click("Write back")
  tab.reload()
  expect tab.is_visible("{shown} of 4 sentences") and tab.count(css(".line")) == shown
  expect cabinet(tab) == ["at the cave", "at the quarry", "3 of 4 stars", "at the falls"]
}

test "one bad find in a save costs neither the week nor the other finds" {
  save =
    `{"cabinet":{"best":[["mine",3],["cave",9]]},"game":{"sent":[{"lines":[{"sentence":"wait"}]}]}}`
  tab = open_tab("/")
  reload_with(tab, save)
  expect today(tab) == "Tue"
  expect cabinet(tab) == ["at the cave", "at the quarry", "3 of 4 stars", "at the falls"]
}

test "a bad find doesn't cost the desk its missing sentences, and the notice outlasts a reload" {
  tab = open_desk()
  post_all(tab, usual_week()[..1])
  write(tab, [(:meet_beast, "meet"), (:mill, "mill")])
  take_back(tab)
  write(tab, [(:mill, "")])
  post(tab)
  sound = tab.stored(:local, save_key) else panic("nothing was saved")
  damaged = sound.replace(`"best":[]`, `"best":[["mine",3],["cave",9]]`)
  tab.store(:local, save_key, damaged)
  for _ in 0..2 {
    tab.reload()
    expect tab.has_text(role(:alert), "couldn't be read")
    expect today(tab) == "Tue"
    expect message(tab) == "meet" and missing(tab) == [:mill]
    expect cabinet(tab) == ["at the cave", "at the quarry", "3 of 4 stars", "at the falls"]
  }
}

test "damaged letters don't cost the choice of week, and an unknown week gives way to the first" {
  (game, title) =
    each((`{"week":"bull","sent":[{}]}`, "Bull week"), (`{"week":"dry"}`, "First week"))
  tab = open_tab("/")
  reload_with(tab, `{"game":` + game + "}")
  expect chosen_week(tab) == title and tab.count(role(:alert)) == 1
}

test "the player is told when a saved week has been given up" {
  tab = open_tab("/")
  expect tab.count(role(:alert)) == 0
  save = each(
    `{"cabinet":{"best":[]},"game":{"sent":[{}]}}`,
    `{"cabinet":{"best":[["cave",9]]}}`,
    `[1]`,
    `{"game":{"sent":[{"li`,
  )
  reload_with(tab, save)
  expect tab.texts(role(:alert)).join("").contains("couldn't be read")
  tab.click("Dismiss")
  tab.reload()
  expect tab.count(role(:alert)) == 0

  // The text is put aside, in case someone can mend it.
  expect tab.stored_keys(:local).any(key => tab.stored(:local, key) == save)
}
