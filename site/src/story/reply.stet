// Winnie's answer to the latest letter.
import ../rules/family { Family, FamilyQuestion, Stage, last_stage }
import ../rules/gaps { Gap }
import ../rules/letter { Letter }
import ../rules/mishap { Loss }
import ../rules/outing { Merit, Outing }
import ../rules/plan { Order }
import ../rules/reading { consider }
import ../rules/sentences { Relative, Sentence }
import ../rules/worry { Worry, worry_about }
import ./family_questions { reaction_to_silence, silent_promise }
import ./reactions { progress, reaction }
import ./thoughts { thought }
import ./wording { listed }

pub data Report { key sentence: Sentence, text: Text }

// What a family does on hearing some more sentences.
pub fn breakfast_news(before: Family, sentences: [Sentence]) -> List<Report> {
  var family = copy before
  var reports = List<Report>()
  for sentence in sentences {
    listener = sentence.listener
    can_grow = family.stage(listener) < last_stage
    family.heard.push(sentence)
    growth = if can_grow { " {progress(listener, family.stage(listener))}" } else { "" }
    reports.push(Report { sentence, text: reaction(sentence) + growth })
  }

  reports
}

// What comes of leaving a question unanswered, as the asker's scheme grows from one stage to
// another.
pub fn silence_news(question: FamilyQuestion, from: Stage, to: Stage) -> Text {
  var news = "You didn't answer, so you have promised to {silent_promise(question)}."
  news += " {reaction_to_silence(question)}"
  for stage in from + 1..=to { news += " {progress(question.asker, stage)}" }
  news
}

// What she does about the glowing message.
pub fn lamp_news(letter: Letter, losses: [Loss]) -> Text {
  // Whatever her complaint, she repeats it and owns up to doing nothing.
  spec seen = consider(letter.hidden(), losses)
  claim if seen is not :understood(_) {
    result.contains(thought(seen)) and result.ends_with("So I have done nothing.")
  }

  reading = consider(letter.hidden(), losses)
  match reading {
    :understood(orders) =>
      orders.map(order => "We {order.phrase()}. {preparation(order)}").join(" ")
    :refused(_) | :muddled(_) => "I sat in the boot cupboard for an hour, thinking, “{thought(reading)}” So I have done nothing."
  }
}

table preparation(order: Order) -> Str {
  :meet(:bridge)   => "I have hidden two buns under the second arch."
  :meet(:lock)     => "I have bought the lock-keeper's silence with a fossil."
  :meet(:mill)     => "I have found a loose board behind the wheel, and left our map there."
  :meet(:station)  => "I have put my boots in Left Luggage under a false name."
  :dig(:cave)      => "I dropped a pebble in, and counted to three before it landed."
  :dig(:quarry)    => "I have been over it with the opera glasses, and there is a purple seam."
  :dig(:mine)      => "I shone the lamp in at the gate, and something green shone back."
  :dig(:falls)     => "I fell in on purpose, to get a look at the gravel."
  :bring(:rope)    => "I am wearing it under my pinafore, and have been told that I am filling out."
  :bring(:hammer)  => "It is in my violin case. My practice is said to have improved."
  :bring(:pick)    => "It is in the umbrella stand, wearing an umbrella."
  :bring(:spade)   => "I have put it to bed in my doll's pram, in a bonnet."
  :start(:dawn)    => "I have moved the cockerel to just under my window."
  :start(:lunch)   => "I have begun leaving my greens, so as to be sent from the table."
  :start(:tea)     => "I have announced that I am giving up cake, for my soul."
  :start(:dark)    => "I have made a bolster that looks more like me than I do."
  :ruse(:join(_))  => "I have sewn us two armbands that say HELPER."
  :ruse(:avoid(_)) => "I have made us a hedge, with eyeholes."
}

// What she says of a question that is still unanswered when the letters run out.
pub table gap_warning(gap: Gap) -> Str {
  :nowhere_to_dig  => "We have nowhere to dig, so we shall earn no stars at all."
  :nowhere_to_meet => "We have nowhere to meet, so we shall lose the star for a clean getaway."
  :no_tool         => "We have no tool, so we shall lose the star for the right tool."
}

// Her other warnings, one for each star that the plan's answers are set to lose.
pub fn worries(outing: Outing) -> List<Text> {
  claim result.size == Merit.all.count(merit => worry_about(outing, merit) is not none)

  Merit.all.filter_map(merit => worry_about(outing, merit)).map(worry => warning(worry, outing))
}

fn warning(worry: Worry, outing: Outing) -> Text {
  match worry {
    :held_up(landmark, relatives) =>
      "At the {landmark.name} we shall run into {schemes(relatives)}.{vigils(relatives, outing)}"
    :interrupted(site, relatives) => "At the {site.name} we shall be interrupted by {schemes(relatives)}.{vigils(relatives, outing)}"
    :wrong_tool(tool, site) =>
      "A {tool.name} is no use at the {site.name}, where we need a {site.tool.name}."
    :no_crowd(relative) =>
      "{relative.subject} won't be at the dig when we are, so there is no crowd to join."
  }
}

fn schemes(relatives: [Relative]) -> Text {
  listed(relatives.map(relative => "{relative.title}'s {relative.scheme}"))
}

// Explains why the hour won't get them past one of these relatives.
fn vigils(relatives: [Relative], outing: Outing) -> Text {
  relative = relatives.first_where(it => outing.is_kept_up(it)) else return ""
  " {relative.subject} has had so many promises as to wait up for us."
}
