// How Winnie reads a glowing message: from left to right, a verb and then what it applies to.
import ./codebook { Thing, Verb, bare, meaning, order_for }
import ./letter { Word }
import ./mishap { Loss }
import ./plan { Order }

// Why she can't understand a message. Each Text is one of its words.
pub type Muddle =
  | blank
  | only_fillers
  | unknown_word(Text)
  | no_verb(thing: Text)
  | backwards(thing: Text, verb: Text)
  | unfinished(verb: Text)
  | mismatch(verb: Text, thing: Text)
  | torn(Order, Order)

// Her three verdicts. She refuses a message that makes sense, but orders something that is lost.
pub type Reading = understood(List<Order>) | refused(Loss) | muddled(Muddle)

// She acts on all of a message or on none of it.
pub fn Reading.orders(self) -> List<Order> {
  if self is :understood(orders) { orders } else { [] }
}

// Whether the message has the order's verb, and somewhere after that its thing.
spec fn spells_out(words: [Word], order: Order) -> Bool {
  any later in 0..words.size {
    any earlier in 0..later {
      meaning(words[earlier]) is :verb(verb)
        and meaning(words[later]) is :thing(thing)
        and order_for(verb, thing) == order
    }
  }
}

// The verb that is nearest to the left of a position.
spec fn verb_before(words: [Word], at: Int) -> Verb? {
  if at <= 0 or at > words.size { return none }
  if meaning(words[at - 1]) is :verb(verb) { verb } else { verb_before(words, at - 1) }
}

// The order that a word gives, if it is a thing that goes with the nearest verb before it.
spec fn order_at(words: [Word], at: Int) -> Order? {
  :thing(thing) = meaning(words[at]) else return none
  order_for(try verb_before(words, at), thing)
}

// Whether the last word before a position is a verb, once little words are left out.
spec fn is_left_hanging(words: [Word], at: Int) -> Bool {
  if at <= 0 or at > words.size { return false }
  match meaning(words[at - 1]) {
    :filler => is_left_hanging(words, at - 1)
    :verb(_) => true
    else => false
  }
}

// Whether a word is one that she knows, in a place where it makes sense.
spec fn fits(words: [Word], at: Int) -> Bool {
  match meaning(words[at]) {
    :filler => true
    :unknown => false
    :verb(_) => not is_left_hanging(words, at)
    :thing(_) => order_at(words, at) is not none
  }
}

// Whether two words answer the same question in different ways.
spec fn contradict(words: [Word], one: Int, other: Int) -> Bool {
  order_at(words, one) is some(first)
    and order_at(words, other) is some(second)
    and first.topic() == second.topic()
    and first != second
}

// A good message has a verb, leaves none without a thing, and doesn't contradict itself.
spec fn is_good(words: [Word]) -> Bool {
  verb_before(words, words.size) is not none
    and not is_left_hanging(words, words.size)
    and (every at in 0..words.size { fits(words, at) })
    and every later in 0..words.size {
      every earlier in 0..later { not contradict(words, earlier, later) }
    }
}

pub spec fn has_one_to_a_topic(orders: [Order]) -> Bool {
  every later in 0..orders.size {
    every earlier in 0..later { orders[earlier].topic() != orders[later].topic() }
  }
}

spec fn comes_before_any_verb(words: [Word], at: Int) -> Bool {
  meaning(words[at]) is :thing(_) and verb_before(words, at) is none
}

// Whether the nearest verb before a position is spelled this way.
spec fn is_nearest_verb(words: [Word], at: Int, spelling: Str) -> Bool {
  if at <= 0 or at > words.size { return false }
  if meaning(words[at - 1]) is :verb(_) {
    bare(words[at - 1].text) == spelling
  } else {
    is_nearest_verb(words, at - 1, spelling)
  }
}

// Whether two words would give an order, if they were written this way round.
spec fn suits(first: Word, second: Word) -> Bool {
  meaning(first) is :verb(verb)
    and meaning(second) is :thing(thing)
    and order_for(verb, thing) is not none
}

// Whether what she says is wrong with a message really is, and of the words that she names.
spec fn is_fair_complaint(words: [Word], muddle: Muddle) -> Bool {
  match muddle {
    :blank => words.is_empty()
    :only_fillers => not words.is_empty() and every word in words { meaning(word) == :filler }
    :unknown_word(text) => any word in words {
      meaning(word) == :unknown and bare(word.text) == text
    }
    :no_verb(thing) => any at in 0..words.size {
      bare(words[at].text) == thing
        and comes_before_any_verb(words, at)
        and every other in words { not suits(other, words[at]) }
    }
    :backwards(thing, verb) => any at in 0..words.size {
      bare(words[at].text) == thing
        and comes_before_any_verb(words, at)
        and any later in words[at..] { bare(later.text) == verb and suits(later, words[at]) }
    }
    :unfinished(verb) => any at in 0..=words.size {
      is_left_hanging(words, at)
        and (at == words.size or meaning(words[at]) is :verb(_))
        and is_nearest_verb(words, at, verb)
    }
    :mismatch(verb, thing) => any at in 0..words.size {
      bare(words[at].text) == thing
        and meaning(words[at]) is :thing(_)
        and is_nearest_verb(words, at, verb)
        and not fits(words, at)
    }
    :torn(first, second) => first.topic() == second.topic()
      and first != second
      and spells_out(words, first)
      and spells_out(words, second)
  }
}

// What she makes of the words alone, which is never a refusal.
pub fn understand(words: [Word]) -> Reading {
  // She understands every good message and no other, and so never guesses at an unknown word.
  claim (result is :understood(_)) == is_good(words)

  // She takes all of its orders and no others, pairing each thing with the nearest verb.
  claim if result is :understood(orders) {
    every at in 0..words.size {
      if order_at(words, at) is some(order) { orders.has(order) and result.orders().has(order) }
    }
  }

  claim if not is_good(words) { result.orders().is_empty() }

  claim every order in result.orders() {
    any at in 0..words.size { order_at(words, at) == order }
  }

  // She never does something that the message didn't say.
  claim every order in result.orders() { spells_out(words, order) }

  // She never says that she understands, only to do nothing, or to undo one order with the next.
  claim if result is :understood(orders) { not orders.is_empty() and has_one_to_a_topic(orders) }

  // Any other message muddles her, and the fault that she finds in it is really there.
  claim if not is_good(words) {
    result is :muddled(muddle) and is_fair_complaint(words, muddle)
  }

  var orders = List<Order>()
  var latest: (Int, Verb)? = none
  var is_verb_waiting = false
  for at, word in words {
    invariant every order in orders { spells_out(words, order) }
    invariant if latest is some((verb_at, verb)) {
      0 <= verb_at < at and meaning(words[verb_at]) == :verb(verb)
    }

    invariant if latest is some((verb_at, _)) {
      is_nearest_verb(words, at, bare(words[verb_at].text))
    }

    invariant latest.map(it => it.1) == verb_before(words, at)
    invariant is_verb_waiting == is_left_hanging(words, at)
    invariant if is_verb_waiting { latest is not none }
    invariant if latest is not none and not is_verb_waiting { not orders.is_empty() }
    invariant if latest is none {
      every passed in words[..at] { meaning(passed) == :filler }
    }

    invariant has_one_to_a_topic(orders)
    invariant every passed in 0..at { fits(words, passed) }
    invariant every passed in 0..at {
      if order_at(words, passed) is some(order) { orders.has(order) }
    }

    invariant every order in orders {
      any passed in 0..at { order_at(words, passed) == order }
    }

    invariant every later in 0..at {
      every earlier in 0..later { not contradict(words, earlier, later) }
    }

    match meaning(word) {
      :filler => {}
      :unknown => return :muddled(:unknown_word(bare(word.text)))
      :verb(verb) => {
        if is_verb_waiting { break }
        latest = (at, verb)
        is_verb_waiting = true
      }
      :thing(thing) => {
        (verb_at, verb) = latest else return :muddled(without_verb(word, thing, words[at..]))
        order = order_for(verb, thing)
          else return :muddled(:mismatch(bare(words[verb_at].text), bare(word.text)))
        if rival(order, orders) is some(other) { return :muddled(:torn(other, order)) }
        if not orders.has(order) { orders.push(order) }
        is_verb_waiting = false
      }
    }
  }

  (last_at, _) = latest else return :muddled(if words.is_empty() { :blank } else { :only_fillers })
  if is_verb_waiting {
    :muddled(:unfinished(bare(words[last_at].text)))
  } else {
    :understood(orders)
  }
}

// What she makes of a message once these things have been lost.
pub fn consider(words: [Word], losses: [Loss]) -> Reading {
  // She refuses just the messages that she understands and that order a lost thing, and names it.
  spec plain = understand(words)
  claim if any loss in losses { plain.orders().has(loss.order()) } {
    result is :refused(named) and losses.has(named) and plain.orders().has(named.order())
  } else {
    result == plain
  }

  reading = understand(words)
  loss = losses.first_where(it => reading.orders().has(it.order())) else return reading
  :refused(loss)
}

// An earlier order that answers the same question differently.
fn rival(order: Order, earlier: [Order]) -> Order? {
  earlier.first_where(other => other.topic() == order.topic() and other != order)
}

// A thing that comes before any verb is only back to front if a later verb suits it.
fn without_verb(word: Word, thing: Thing, rest: [Word]) -> Muddle {
  verb = rest.first_where(later => meaning(later) is :verb(it) and order_for(it, thing) is not none)
    else return :no_verb(bare(word.text))
  :backwards(bare(word.text), bare(verb.text))
}
