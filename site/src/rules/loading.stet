// What becomes of the text that the browser has kept, whether it is sound, old or damaged.
import json { Json }
import ./cabinet { Cabinet }
import ./game { Game }
import ./letter { Letter }
import ./outing { Stars }
import ./save { Saved }
import ./sentences { Day, Sentence }
import ./valley { Site }
import ./weeks { Week }

// This is none if the text isn't even JSON. The page then starts afresh, and says so.
pub fn read_saved(text: Str) -> Saved? {
  parts = json.parse(text) catch _ { return none }
  saved = json.try_decode<Saved>(text) else salvage(parts)

  // Whatever an old save lacks gets its default, apart from the weeks' bests. If there are none,
  // the cabinet was filled when the first week was the only one.
  if parts.at("cabinet").get("by_week") is not none { return saved }
  saved.with_cabinet(credited_to_first_week(saved.cabinet))
}

fn credited_to_first_week(cabinet: Cabinet) -> Cabinet {
  var by_week = Map<Week, Stars>()
  if cabinet.best.values().max() is some(stars) { by_week[:first] = stars }
  Cabinet(best: cabinet.best, by_week: by_week)
}

// A damaged save loses only the parts that are damaged.
fn salvage(parts: json.Doc) -> Saved {
  cabinet = Cabinet(
    best: readable_stars<Site>(parts.at("cabinet").at("best")),
    by_week: readable_stars<Week>(parts.at("cabinet").at("by_week")),
  )
  aside = readable_items<(Day, Letter)>(parts.at("game").at("aside"))
  if read_without_aside(parts.at("game")) is some(game) {
    is_reading = parts.at("is_reading").as_bool() else true
    missing = decoded<List<Sentence>>(parts.at("missing")) else []
    return Saved.damaged(game.with_aside(aside), is_reading, cabinet, missing)
  }

  // Letters that break the rules of play give way to a fresh Monday, at her first letter.
  monday = Game(week: decoded<Week>(parts.at("game").at("week")) else :first)
  Saved.damaged(monday.with_aside(aside), true, cabinet, [])
}

// Damage to a letter that is put aside mustn't cost the posted ones.
fn read_without_aside(game: json.Node) -> Game? {
  var members = game.tree() catch _ { return none }
  _ = members.remove("aside")
  json.try_decode<Game>(members.json())
}

fn readable_stars<K: Json + Key + Owned + Copy>(list: json.Node) -> Map<K, Stars> {
  Map.of(readable_items<(K, Stars)>(list), pair => pair)
}

fn readable_items<T: Json + Owned>(list: json.Node) -> List<T> {
  items = list.as_list() else return []
  items.filter_map(item => decoded<T>(item))
}

fn decoded<T: Json + Owned>(part: json.Node) -> T? { json.try_decode<T>(part.json()) }
