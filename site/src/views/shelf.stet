// The cabinet of finds, with a gap for each that is still in the ground.
import ../art/specimen { Specimen }
import ../rules/outing { max_stars }
import ../rules/valley { Site }
import ../state

pub view Shelf() {
  <section class="shelf" aria-labelledby="shelf-title">
    <h2 id="shelf-title">"Your cabinet"</h2>
    <ul>
      for site in Site.all key site {
        best = state.cabinet.best.get(site)
        <li>
          <svg viewBox="-70 -112 140 120" aria-hidden="true">
            if best is some(stars) {
              <Specimen site={site} stars={stars}/>
            } else {
              <text y="-24">"?"</text>
            }
          </svg>
          <b>{site.mineral}</b>
          <small>
            if best is some(stars) { "{stars} of {max_stars} stars" } else { "at the {site.name}" }
          </small>
        </li>
      }
    </ul>
  </section>
}
