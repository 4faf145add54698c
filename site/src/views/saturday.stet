// The screen on which the expedition takes place, a scene at a time.
import icons { Icon }
import ../art/breakfast { Homecoming }
import ../art/outdoors { Outdoors }
import ../rules/outing { Outing, max_stars }
import ../state
import ../story/scenes { Scene, heading, paragraphs, size_of }
import ./merits { Merits }

pub view Saturday(outing: Outing) {
  var scene = Scene.meeting

  fn go_to(next: Scene) {
    @scene = next
    if next == :homecoming { state.keep_find() }
    state.turn_page()
  }

  <div class="saturday">
    <div class="picture">
      if @scene == :homecoming {
        <Homecoming outing={outing}/>
      } else {
        <Outdoors outing={outing} scene={@scene}/>
      }
    </div>
    <article class="paper prose" key={@scene}>
      <h2>{heading(outing, @scene)}</h2>
      for at, paragraph in paragraphs(outing, @scene) key at { <p>{paragraph}</p> }
      if @scene == :homecoming { <Result outing={outing}/> }
    </article>
    <div class="actions">
      <button class="quiet" on.click={state.take_back()}>
        <Icon name={icons.undo_2}/>"Rewrite Friday's letter"
      </button>
      match @scene {
        :meeting => <button class="seal" on.click={go_to(:dig)}>"On to the dig"</button>
        :dig => <button class="seal" on.click={go_to(:homecoming)}>"Carry it home"</button>
        :homecoming => <button
          class="seal"
          on.click={state.ask_to_start_over("Begin another week?")}
        >
          "Begin another week"
        </button>
      }
    </div>
  </div>
}

view Result(outing: Outing) {
  live find = if outing.plan.site is some(site) {
    "{size_of(outing.stars())} of {site.mineral}"
  } else {
    "some gravel"
  }

  <div class="result">
    <h3>"You found {@find}: {outing.stars()} of {max_stars} stars"</h3>
    <Merits outing={outing}/>
  </div>
}
