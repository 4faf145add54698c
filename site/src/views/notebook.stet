// Both plots at a glance: the map, the size of each scheme, and the plan.
import ../rules/family { Family, last_stage, rest_hour }
import ../rules/outing { Outing }
import ../rules/plan { Topic }
import ../rules/sentences { Relative }
import ../state
import ../story/mishaps { loss_note }
import ./shelf { Shelf }
import ./valley_map { ValleyMap }

table unsettled(topic: Topic) -> Str {
  :meeting => "nowhere to meet"
  :site    => "nowhere to dig"
  :tool    => "no tool"
  :hour    => "no hour fixed, so teatime"
  :ruse    => "no disguise"
}

pub view Notebook(outing: Outing, title: Str) {
  <aside class="notebook" aria-labelledby="notebook-title">
    <h2 id="notebook-title">{title}</h2>
    <div class="paper pages">
      <ValleyMap outing={outing}/>
      <div class="notes">
        <h3>"The family's Saturday"</h3>
        <ul class="schemes">
          for relative in Relative.all key relative {
            <Scheme relative={relative} family={outing.family}/>
          }
        </ul>
        if outing.family.week.is_harder() { <Promises family={outing.family}/> }
        <h3>"Our Saturday"</h3>
        <ul class="plan">
          for topic in Topic.all key topic {
            order = outing.plan.order_on(topic)
            <li class.settled={order is not none}>
              {order.map(it => it.phrase()) else unsettled(topic)}
            </li>
          }
        </ul>
        for loss in outing.losses key loss { <p class="loss">{loss_note(loss)}</p> }
      </div>
    </div>
    if not state.cabinet.best.is_empty() { <Shelf/> }
  </aside>
}

view Scheme(relative: Relative, family: Family) {
  stage = family.stage(relative)

  <li class={relative.name}>
    <span class="pips" role="img" aria-label="Stage {stage} of {last_stage}">
      for pip in 0..last_stage { <i class.reached={pip < stage}></i> }
    </span>
    <b>{relative.scheme}</b>
    if family.waits_up(relative) {
      <small class="waiting-up">"won't rest"</small>
    } else {
      <small>"off {rest_hour(relative).phrase}"</small>
    }
  </li>
}

view Promises(family: Family) {
  <h3>"Promises "<small>"(at three, they wait up)"</small></h3>
  <ul class="promises">
    for relative in Relative.all key relative {
      <li class={relative.name} class.waiting-up={family.waits_up(relative)}>
        "{relative.subject} "<b>{family.promises(relative)}</b>
      </li>
    }
  </ul>
}
