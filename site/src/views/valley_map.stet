// The map, on which the family's schemes spread toward the expedition's route.
import ../art/people { Head }
import ../art/scenery { Bull, Countryside, Flood, House, LandmarkPicture, SitePicture }
import ../rules/family { Family, headquarters }
import ../rules/outing { Outing }
import ../rules/plan { Plan }
import ../rules/sentences { Relative }
import ../rules/valley { Landmark, Point, Site, winnies_house }
import ../story/mishaps { loss_note }
import ../story/wording { listed }

pub view ValleyMap(outing: Outing) {
  <svg class="map" viewBox="0 0 600 600" role="img" aria-label={description(outing)}>
    <g class="daylit"><Countryside/></g>
    for relative in Relative.all key relative {
      center = headquarters(relative)
      <circle
        class="scheme {relative.name}"
        cx={center.x}
        cy={center.y}
        r={outing.family.reach(relative)}
      />
    }
    <Route plan={outing.plan}/>
    for relative in Relative.all key relative {
      center = headquarters(relative)
      <g class="dimmed" transform="translate({center.x} {center.y}) scale(0.62)">
        <Head relative={relative} is_carried_away={outing.family.is_carried_away(relative)}/>
      </g>
    }
    <Place at={winnies_house} name="Winnie's"><House/></Place>
    for landmark in Landmark.all key landmark {
      <Place at={landmark.at} name={landmark.name}>
        <LandmarkPicture landmark={landmark}/>
        if outing.losses.has(:flooded(landmark)) { <Flood/> }
      </Place>
    }
    for site in Site.all key site {
      <Place at={site.at} name={site.name}>
        <SitePicture site={site}/>
        if outing.losses.has(:bull_at(site)) { <Bull/> }
      </Place>
    }
    for at, place in Landmark.all.map(it => it.at) + Site.all.map(it => it.at) key at {
      <Flags place={place} family={outing.family}/>
    }
  </svg>
}

// A circle's edge can graze a picture, so a flag says for certain that a scheme has arrived.
view Flags(place: Point, family: Family) {
  for at, relative in Relative.all.filter(it => family.covers(it, place)) key relative {
    <path
      class="flag {relative.name}"
      d="M{place.x - 8 + 26 * at} {place.y - 18}v-32l24 10l-24 10"
    />
  }
}

view Place(at: Point, name: Str, children: view()) {
  <g transform="translate({at.x} {at.y})">
    <g class="dimmed" transform="scale(0.85)">children()</g>
    <text y="40">{name}</text>
  </g>
}

view Route(plan: Plan) {
  live stops = [plan.meeting.map(it => it.at), plan.site.map(it => it.at)].filter_map(stop => stop)

  <g class="route">
    <polyline points={([winnies_house] + @stops).map(stop => "{stop.x},{stop.y}").join(" ")}/>
    for at, stop in @stops key at { <circle cx={stop.x} cy={stop.y} r="34"/> }
  </g>
}

// Says in words what the circles, the flood and the bull show.
fn description(outing: Outing) -> Text {
  family = outing.family
  var text = "A map of the valley."
  for relative in Relative.all {
    landmarks = Landmark.all.filter(it => family.covers(relative, it.at)).map(it => "the {it.name}")
    sites = Site.all.filter(it => family.covers(relative, it.at)).map(it => "the {it.name}")
    places = landmarks + sites
    if not places.is_empty() {
      text += " {relative.subject}'s {relative.scheme} covers {listed(places)}."
    }
  }

  for loss in outing.losses {
    if loss is not :down_the_well(_) { text += " {loss_note(loss)}" }
  }

  text
}
