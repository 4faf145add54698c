// How Winnie reads a glowing message: from left to right, a verb and then what it applies to.
import ./codebook { Verb, bare, meaning, order_for }
import ./letter { Word }
import ./plan { Order }

// Why she can't act on a message. Each Text is one of its words.
pub type Muddle =
  | blank
  | only_fillers
  | unknown_word(Text)
  | no_verb(thing: Text)
  | backwards(thing: Text, verb: Text)
  | unfinished(verb: Text)
  | mismatch(verb: Text, thing: Text)
  | torn(Order, Order)

pub type Reading = understood(List<Order>) | muddled(Muddle)

// She acts on all of a message or on none of it.
pub fn Reading.orders(self) -> List<Order> {
  if self is :understood(orders) { orders } else { [] }
}

// Whether the message has the order's verb, and somewhere after that its thing.
spec fn spells_out(words: [Word], order: Order) -> Bool {
  any later in 0..words.size {
    any earlier in 0..later {
      meaning(words[earlier]) is :verb(verb)
        and meaning(words[later]) is :thing(thing)
        and order_for(verb, thing) == order
    }
  }
}

pub fn understand(words: [Word]) -> Reading {
  // She never does something that the message didn't say.
  claim every order in result.orders() { spells_out(words, order) }

  // She never guesses her way past a word that she doesn't know.
  claim if result is :understood(_) {
    every word in words { meaning(word) != :unknown }
  }

  var orders = List<Order>()
  var latest: (Int, Verb)? = none
  var is_verb_waiting = false
  for at, word in words {
    invariant every order in orders { spells_out(words, order) }
    invariant every passed in words[..at] { meaning(passed) != :unknown }
    invariant if latest is some((verb_at, verb)) {
      0 <= verb_at < at and meaning(words[verb_at]) == :verb(verb)
    }

    match meaning(word) {
      :filler => {}
      :unknown => return :muddled(:unknown_word(bare(word.text)))
      :verb(verb) => {
        if is_verb_waiting { break }
        latest = (at, verb)
        is_verb_waiting = true
      }
      :thing(thing) => {
        (verb_at, verb) = latest else return :muddled(without_verb(word, words[at..]))
        order = order_for(verb, thing)
          else return :muddled(:mismatch(bare(words[verb_at].text), bare(word.text)))
        if rival(order, orders) is some(other) { return :muddled(:torn(other, order)) }
        if not orders.has(order) { orders.push(order) }
        is_verb_waiting = false
      }
    }
  }

  (last_at, _) = latest else return :muddled(if words.is_empty() { :blank } else { :only_fillers })
  if is_verb_waiting {
    :muddled(:unfinished(bare(words[last_at].text)))
  } else {
    :understood(orders)
  }
}

// An earlier order that answers the same question differently.
fn rival(order: Order, earlier: [Order]) -> Order? {
  earlier.first_where(other => other.topic() == order.topic() and other != order)
}

fn without_verb(thing: Word, rest: [Word]) -> Muddle {
  verb = rest.first_where(word => meaning(word) is :verb(_)) else return :no_verb(bare(thing.text))
  :backwards(bare(thing.text), bare(verb.text))
}
