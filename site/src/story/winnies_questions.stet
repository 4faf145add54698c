// The parts of Winnie's letters that ask about the plan.
import ../rules/outing { Outing }
import ../rules/plan { Topic }
import ../rules/sentences { Day }
import ../rules/weeks { Week }

pub table winnies_question(day: Day?) -> Str {
  some(:monday)    => "Where shall we meet?"
  some(:tuesday)   => "Where shall we dig?"
  some(:wednesday) => "What shall I bring?"
  some(:thursday)  => "When shall we start?"
  some(:friday)    => "Whom shall we join, or avoid?"
  none             => "It's today!"
}

pub fn advice(week: Week, day: Day?) -> Text {
  is_hour_unsafe = week.is_harder() and day == :thursday
  usual_advice(day)
    + if is_hour_unsafe { " But whoever has had three promises will wait up." } else { "" }
}

table usual_advice(day: Day?) -> Str {
  some(:monday)    => "It could be the bridge, the lock, the mill or the station. Give me a verb and then the place, like MEET BRIDGE."
  some(:tuesday)   => "There is calcite in the cave, fluorite in the quarry, willemite down the mine and sodalite below the falls. All of them glow."
  some(:wednesday) => "I can smuggle out one tool. The cave needs a rope, the quarry a hammer, the mine a pick and the falls a spade."
  some(:thursday)  => "Aunt Honoria is asleep at dawn, the Colonel stops for lunch, Cedric rests his voice at tea, and Granny is in bed by dark."
  some(:friday)    => "I can make one set of disguises. We could AVOID somebody altogether, or JOIN a scheme that has reached our dig, and have its whole crowd digging for us."
  none             => "There is no time for another letter. I have the lamp in my satchel. Wear boots, and look innocent."
}

table topic_of(day: Day) -> Topic {
  :monday    => :meeting
  :tuesday   => :site
  :wednesday => :tool
  :thursday  => :hour
  :friday    => :ruse
}

// Repeats the questions that she asked on these days, if the plan still doesn't answer them.
pub fn reminder(days: [Day], outing: Outing) -> Text? {
  open = days.filter(day => outing.plan.order_on(topic_of(day)) is none)
  if open.is_empty() { return none }

  // She doesn't blame you for an answer that a mishap may have taken.
  is_reopened = open.any(day => outing.losses.any(loss => loss.order().topic() == topic_of(day)))
  lead = if is_reopened { "And I must ask you again" } else { "And you still haven't told me" }
  questions = open.map(day => Text(winnies_question(day))).join(" ")
  "{lead}: {questions} You may have a sentence left over that would do."
}
