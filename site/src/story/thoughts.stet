// What goes through Winnie's head when she holds a letter under the lamp.
import ../rules/mishap { Loss }
import ../rules/reading { Muddle, Reading }

pub fn thought(reading: Reading) -> Text {
  // No complaint opens as if she agreed.
  claim result.starts_with("Right!") == (reading is :understood(_))

  match reading {
    :understood(orders) => "Right! We {orders.map(order => order.phrase()).join(", and ")}."
    :refused(loss) => "We can't {loss.order().phrase()}. {objection(loss)}"
    :muddled(muddle) => puzzlement(muddle)
  }
}

fn puzzlement(muddle: Muddle) -> Text {
  match muddle {
    :blank => "Nothing glows. Is this just a letter?"
    :only_fillers => "All little words, and nothing to do."
    :unknown_word(word) => "‘{word}’? That isn't in our codebook."
    :no_verb(thing) => "‘{thing}’, yes, but what am I to do about it? I need a verb first."
    :backwards(thing, verb) =>
      "‘{thing}’ and then ‘{verb}’? That's back to front. The verb goes first."
    :unfinished(verb) => "‘{verb}’… Where? What? Who? Each verb needs a thing of its own after it."
    :mismatch(verb, thing) => "‘{verb}’ and ‘{thing}’? Those don't go together."
    :torn(first, second) => "Do we {first.phrase()} or {second.phrase()}? We can't do both."
  }
}

table objection(loss: Loss) -> Str {
  :flooded(_)       => "It is flooded, and I only have my width certificate."
  :bull_at(_)       => "The bull has it, and he was there first."
  :down_the_well(_) => "It is down the well, and does not come when called."
}
