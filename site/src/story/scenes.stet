// The story of Saturday, in three scenes.
import ../rules/family { Family, rest_hour }
import ../rules/outing { Outing, Stars, helps }
import ../rules/sentences { Relative }
import ../rules/valley { Point, Site }
import ../rules/worry { worry_about }
import ./encounters { Encounter, praise, telling, vigil }
import ./family_questions { silent_promise }
import ./promises { promise }
import ./wording { listed }

pub type Scene = meeting | dig | homecoming

pub fn heading(outing: Outing, scene: Scene) -> Text {
  plan = outing.plan
  match scene {
    :meeting => "The {plan.meeting?.name else "wrong place"}, {plan.starting_hour().phrase}"
    :dig => "The {plan.site?.name else "front drive"}"
    :homecoming => "Winnie's house, late that night"
  }
}

// The relatives whose schemes have reached the scene, and what comes of each.
pub fn cast(outing: Outing, scene: Scene) -> List<(Relative, Encounter)> {
  // The trouble in a scene is just the trouble that she warned of.
  claim every relative: Relative {
    result.has((relative, :blocking))
      == (scene == :meeting
        and worry_about(outing, :getaway) is some(:held_up(_, named))
        and named.has(relative))
  }

  claim every relative: Relative {
    result.has((relative, :interrupting))
      == (scene == :dig
        and worry_about(outing, :peace) is some(:interrupted(_, named))
        and named.has(relative))
  }

  // A crowd is seen digging just when it earns its star.
  claim every relative: Relative {
    result.has((relative, :helping)) == (scene == :dig and helps(outing, relative))
  }

  // Nobody is slipped past without a disguise, and people rest at their hour unless they wait up.
  claim every (relative, encounter) in result {
    (encounter != :avoided or outing.plan.ruse == :avoid(relative))
      and (encounter == :resting)
        == (rest_hour(relative) == outing.plan.starting_hour()
          and not outing.family.waits_up(relative))
  }

  place = place_of(outing, scene) else return []
  present = Relative.all.filter(relative => outing.family.covers(relative, place))
  present.map(relative => (relative, encounter_with(relative, outing, scene, place)))
}

fn place_of(outing: Outing, scene: Scene) -> Point? {
  match scene {
    :meeting => outing.plan.meeting.map(it => it.at)
    :dig => outing.plan.site.map(it => it.at)
    :homecoming => none
  }
}

fn encounter_with(relative: Relative, outing: Outing, scene: Scene, place: Point) -> Encounter {
  if scene == :meeting and outing.in_the_way().has(relative) { return :blocking }
  if scene == :dig and outing.interrupters().has(relative) { return :interrupting }
  if scene == :dig and outing.helper() == relative { return :helping }
  if outing.met_at(place).has(relative) { :avoided } else { :resting }
}

pub fn paragraphs(outing: Outing, scene: Scene) -> List<Text> {
  var events = List<Text>()
  for (relative, encounter) in cast(outing, scene) {
    if outing.is_kept_up(relative) { events.push(vigil(relative)) }
    events.push(telling(relative, encounter))
  }

  match scene {
    :meeting => meeting_story(outing, events)
    :dig => dig_story(outing, events)
    :homecoming => homecoming_story(outing)
  }
}

fn meeting_story(outing: Outing, events: [Text]) -> List<Text> {
  meeting = outing.plan.meeting else {
    since = if outing.losses.any(loss => loss is :flooded(_)) { " after the flood" } else { "" }
    return [
      "You never told Winnie where to meet{since}. You each go round the valley twice, in the same direction, before one of you thinks of standing still.",
    ]
  }

  var story: List<Text> = ["Winnie is at the {meeting.name} before you, clanking slightly."]
  story.extend(events)
  if events.is_empty() {
    story.push(
      "There is not a relative in sight. Somewhere across the fields, people are taking you at your word."
    )
  }

  story.push(
    if outing.earns(:getaway) {
      "You are clean away."
    } else if outing.in_the_way().is_empty() {
      "It would be a clean getaway, if you had anywhere to get away to."
    } else {
      "Two hours of good digging are gone."
    }
  )
  story
}

fn dig_story(outing: Outing, events: [Text]) -> List<Text> {
  site = outing.plan.site else return [
    "Neither of you knows where to dig, so you make a thorough survey of the front drive. It is gravel.",
  ]

  var story: List<Text> = [first_attempt(outing, site)]
  story.extend(events)
  if events.is_empty() { story.push("You have the {site.name} to yourselves.") }
  story.push(
    "You come away with {size_of(outing.stars())} of something gray. Only the lamp will tell."
  )
  story
}

fn first_attempt(outing: Outing, site: Site) -> Text {
  if outing.earns(:tool) { return good_start(site) }
  "What the {site.name} needs is a {site.tool.name}. What you have is a {outing.plan.tool?.name else "teaspoon"}."
}

table good_start(site: Site) -> Str {
  :cave   => "Winnie unwinds the rope from her middle, and you go down it to a floor where nobody has ever stood."
  :quarry => "Winnie opens her violin case, takes out the hammer, and finds the seam at the third blow."
  :mine   => "Winnie takes the umbrella off the pick, and starts where the last miner knocked off."
  :falls  => "Winnie takes the bonnet off the spade, and you wade in where the heavy stones collect."
}

pub table size_of(stars: Stars) -> Str {
  0    => "a speck"
  1    => "a chip"
  2    => "a pocketful"
  3    => "a fine lump"
  else => "a whole barrowload"
}

table glow_of(site: Site) -> Str {
  :cave   => "as pink as a sunset"
  :quarry => "a deep electric blue"
  :mine   => "as green as a cat's eye"
  :falls  => "as orange as live coals"
}

// However well the day went, this is where every promise falls due at once.
fn homecoming_story(outing: Outing) -> List<Text> {
  schemers = Relative.all.filter(relative => outing.family.stage(relative) > 0)
  var story: List<Text> = [
    "You creep in by the back door, and find the whole family waiting, with your letters.",
  ]
  story.push(Relative.all.filter_map(relative => reckoning(outing.family, relative)).join(" "))
  if outing.plan.site is some(site) {
    story.push(
      "Winnie leans on the light switch, and turns on the lamp. Your find is {site.mineral}, and it glows {glow_of(site)}."
    )
    story.push(schemers.map(relative => Text(praise(relative))).join(" "))
  } else {
    story.push(
      "Winnie leans on the light switch, and turns on the lamp. The gravel does nothing. You are booked until Easter."
    )
  }

  story.push("Everybody agrees that you write a lovely letter.")
  story
}

fn reckoning(family: Family, relative: Relative) -> Text? {
  owed = family.taken_to_heart(relative).map(sentence => Text(promise(sentence)))
    + family.taken_for_yes(relative).map(question => Text(silent_promise(question)))
  if owed.is_empty() { return none }
  "You promised {relative.title} to {listed(owed)}."
}
