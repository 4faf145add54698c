import ./drafts { perfect_week, played }

// Each spoils the part of a save that it is put in place of.
table Damage | text: Str {
  nothing    | "null"
  number     | "7"
  word       | `"moon"`
  new_site   | `["moon",2]`
  five_stars | `["mine",5]`
  no_words   | `{"sent":[{"lines":[]}]}`
}

fn part(sound: Str, damage: Damage?) -> Text { damage?.text else sound }

data Find { stars: Stars, damage: Damage? }

type Posted = Int where 0 <= it <= 5

test "whichever parts of a save are damaged, all the others are read as they were" (
  site: Site,
  posted: Posted,
  week_damage: Damage?,
  is_reading: Bool,
  reading_damage: Damage?,
  finds: Map<Site, Find>,
) {
  game = played(perfect_week(site)[..posted])
  best = finds.map((place, find) => part(json.encode((place, find.stars)), find.damage))
  members = [
    `"game":` + part(json.encode(game), week_damage),
    `"is_reading":` + part("{is_reading}", reading_damage),
    `"cabinet":{"best":[` + best.join(",") + "]}",
  ]
  saved = read_saved("\{{members.join(",")}}") else panic("nothing was read")
  expect saved.was_damaged
    == (week_damage is not none
      or reading_damage is not none
      or finds.any((_, find) => find.damage is not none))
  expect saved.game == if week_damage is none { game } else { Game() }

  // A week that starts afresh opens at her first letter.
  expect saved.is_reading == (is_reading or reading_damage is not none or week_damage is not none)
  for place in Site.all {
    expect saved.cabinet.best.get(place)
      == if finds.get(place) is some(find) and find.damage is none { find.stars } else { none }
  }
}

test "damage to the posted letters, or to one that is put aside, spares the others" (
  site: Site,
  sent_damage: Damage?,
  damages: [Damage?; 3],
) {
  week = perfect_week(site)
  days = [Day.wednesday, :thursday, :friday]
  aside = List.filled_by(3, at => part(json.encode((days[at], week[at + 2])), damages[at]))

  // A null is read as an empty list, so the damage goes inside this one.
  sent = "[{part(json.encode(week[0]), sent_damage)}]"
  game = `{"week":"wet","sent":` + sent + `,"aside":[` + aside.join(",") + "]}"
  saved = read_saved(`{"is_reading":false,"game":` + game + "}") else panic("nothing was read")
  expect saved.was_damaged == (sent_damage is not none or damages.any(it => it is not none))
  expect saved.game.week == :wet and saved.is_reading == (sent_damage is not none)
  expect saved.game.sent == week[..if sent_damage is none { 1 } else { 0 }]
  for at, day in days {
    expect saved.game.aside.get(day) == if damages[at] is none { some(week[at + 2]) } else { none }
  }
}

test "a letter that couldn't have been put aside is dropped, and costs nothing else" {
  aside = each(
    "7",
    `[["tuesday",{"lines":[{"sentence":"mill"}]}]]`,
    `[["thursday",{"lines":[{"sentence":"hide"}]}]]`,
    `[["friday",{"lines":[]}]]`,
  )
  game = played(perfect_week(:mine)[..1])
  text = `{"game":{"sent":` + json.encode(game.sent) + `,"aside":` + aside + "}}"
  expect read_saved(text) is some(saved) and saved.was_damaged and saved.game == game
}

test "the missing sentences are given up only if they or their week are damaged" (
  week_damage: Damage?,
  reading_damage: Damage?,
  missing_damage: Damage?,
) {
  game = played(perfect_week(:quarry)[..1])
  members = [
    `"game":` + part(json.encode(game), week_damage),
    `"is_reading":` + part("false", reading_damage),
    `"missing":[` + part(`"wait"`, missing_damage) + "]",
  ]
  saved = read_saved("\{{members.join(",")}}") else panic("nothing was read")
  expect saved.game == if week_damage is none { game } else { Game() }
  expect saved.missing == if week_damage is none and missing_damage is none { [:wait] } else { [] }
}

test "a save from before letters were put aside has none" {
  text = `{"game":{"week":"wet","sent":[{"lines":[{"sentence":"wait","marks":[3]}]}],"draft":{"lines":[{"sentence":"mine","marks":[]}]}},"is_reading":false,"cabinet":{"best":[],"by_week":[]},"was_damaged":false}`
  saved = read_saved(text) else panic("nothing was read")
  expect not saved.was_damaged and saved.game.aside.is_empty() and saved.missing.is_empty()
  expect saved.game.sent.size == 1 and saved.game.draft.visible() == [:mine]
}

test "a save from before damage was recorded is read whole" {
  text =
    `{"game":{"sent":[],"draft":{"lines":[]}},"is_reading":false,"cabinet":{"best":[["mine",3]]}}`
  expect read_saved(text) is some(saved) and not saved.was_damaged and not saved.is_reading
}

test "only a cabinet from before the five weeks is credited to the first, damaged or not" {
  (cabinet, bests): (Str, List<Int>) = each(
    (`{"best":[]}`, [-1, -1, -1, -1, -1]),
    (`{"best":[["mine",3],["cave",9],["falls",1]]}`, [3, -1, -1, -1, -1]),
    (`{"best":[["mine",4]],"by_week":[["wet",4]]}`, [-1, 4, -1, -1, -1]),
    (`{"best":[["mine",4]],"by_week":[["wet",5],["dry",1],["bull",2]]}`, [-1, -1, 2, -1, -1]),
    (`{"best":[["mine",4]],"by_week":null}`, [-1, -1, -1, -1, -1]),
    (`{"best":7,"by_week":[["well",0]]}`, [-1, -1, -1, 0, -1]),
  )
  game = each("\{}", "7")
  saved = read_saved(`{"game":` + game + `,"cabinet":` + cabinet + "}") else panic("not read")
  expect Week.all.map(week => saved.cabinet.by_week.get(week) else -1) == bests
  expect read_saved(json.encode(saved)) == saved
}
