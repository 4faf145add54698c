// Random weeks, beside a plain model that keeps a running score as the rules are worded. It borrows
// only the reading of a message and the map's circles, which all the weeks share.
import random
import ./codebook { meaning }
import ./drafts { write_in }
import ./family { Family }
import ./game { Game }
import ./letter { Letter, Word }
import ./outing { Merit, Outing }
import ./plan { Order, Topic }
import ./reading { understand }
import ./sentences { Relative, Sentence }
import ./valley { Point }
import ./weeks { Week }

// Relatives go by number: Aunt Honoria, the Colonel, Granny, Cedric.
data Model {
  week: Week,
  posted: Int = 0,
  stages: List<Int> = [0, 0, 0, 0],
  promises: List<Int> = [0, 0, 0, 0],
  answers: List<Order> = [],
  lost: List<Order> = [],
}

fn Model.new(week: Week) -> Model {
  stages: List<Int> = match week {
    :first => [0, 0, 0, 0]
    :wet => [0, 0, 2, 0]
    :bull => [0, 2, 0, 0]
    :well => [0, 0, 0, 2]
    :worst => [2, 0, 0, 0]
  }

  Model { week, stages }
}

fn Model.asker(self) -> Int? {
  if @week == :first or @posted is not (1 | 3) { return none }
  @stages.find(try @stages.min())
}

fn Model.answer(self, topic: Topic) -> Order? { @answers.first_where(it => it.topic() == topic) }

fn Model.promise(edit self, who: Int, stages: Int) {
  @stages[who] = min(@stages[who] + stages, 5)
  @promises[who] += 1
}

// Returns false if she refuses the message.
fn Model.post(edit self, letter: Letter) -> Bool {
  listeners = letter.visible().map(sentence => Int(sentence.listener))
  if @asker() is some(who) and not listeners.has(who) { @promise(who, 2) }
  for who in listeners { @promise(who, 1) }
  @posted += 1
  orders = understand(letter.hidden()).orders()
  if orders.any(order => @lost.has(order)) { return false }
  for order in orders {
    @answers.retain(it => it.topic() != order.topic())
    @answers.push(order)
  }

  true
}

fn Model.suffer(edit self) {
  if @posted == 2 and @week is :bull | :worst { @lose(:dig(:quarry)) }
  if @posted == 3 and @week is :wet | :worst { @lose(:meet(:bridge)) }
  if @posted == 3 and @week == :well { @lose(:bring(:hammer)) }
}

fn Model.lose(edit self, otherwise: Order) {
  @lost.push(@answer(otherwise.topic()) else otherwise)
  @answers.retain(it => it.topic() != otherwise.topic())
}

fn Model.found_at(self, place: Point) -> List<Relative> {
  hour = @answer(:hour) else :start(:tea)
  rests: List<Order> = [:start(:dawn), :start(:lunch), :start(:dark), :start(:tea)]
  Relative.all.filter(relative => {
    who = Int(relative)
    family = Family { heard: Sentence.all.filter(it => it.listener == relative)[..@stages[who]] }
    is_up = rests[who] != hour or (@week != :first and @promises[who] >= 3)
    family.covers(relative, place) and is_up and not @answers.has(:ruse(:avoid(relative)))
  })
}

// Whether each of the four stars is earned.
fn Model.stars(self) -> List<Bool> {
  some(:dig(site)) = @answer(:site) else return [false, false, false, false]
  are_joined = @found_at(site.at).map(relative => @answers.has(:ruse(:join(relative))))
  [
    @answer(:meeting) is some(:meet(landmark)) and @found_at(landmark.at).is_empty(),
    not are_joined.has(false),
    @answers.has(:bring(site.tool)),
    are_joined.has(true),
  ]
}

fn expect_agreement(outing: Outing, model: Model) {
  expect Relative.all.map(it => Int(outing.family.stage(it))) == model.stages
  expect Relative.all.map(it => outing.family.promises(it)) == model.promises
  expect Topic.all.all(topic => outing.plan.order_on(topic) == model.answer(topic))
  expect outing.losses.map(loss => loss.order()) == model.lost
  expect Merit.all.map(merit => outing.earns(merit)) == model.stars()
}

// Marks at random rarely make sense, so this tries pairs of sentences until they do.
fn draw_letter(offered: [Sentence], tries: Int, edit rng: random.Rng) -> Letter {
  var letter = Letter()
  letter.add(offered[rng.below(offered.size)])
  for _ in 0..tries {
    var longer = copy letter
    for _ in 0..2 {
      sentence = offered[rng.below(offered.size)]
      longer.add(sentence)
      words = sentence.words().map(text => Word { text, sentence, is_marked: true })
      known = List
        .filled_by(words.size, at => at)
        .filter(at => meaning(words[at]) is :verb(_) | :thing(_))
      longer.toggle(sentence, known[rng.below(known.size)])
    }

    if understand(longer.hidden()) is :understood(_) { letter = longer }
  }

  letter
}

test "random weeks agree with the model, in the forecast and in her reply" {
  set_time_limit(120s)
  week = Week.all[each(0..5)]
  var rng = random.new(7), refusals = 0, starred = 0
  for _ in 0..400 {
    var game = Game(week: week), model = Model(week)

    // Only a question that is left open until its mishap leaves the lost word on offer.
    unmarked_days = rng.below(4)
    while game.today() is not none {
      expect game.family_question().map(question => Int(question.asker)) == model.asker()
      tries = if model.posted < unmarked_days { 0 } else { rng.below(80) }
      write_in(edit game, draw_letter(game.offered(), tries, edit rng))
      is_accepted = model.post(game.draft)
      expect (game.reading() is :refused(_)) == not is_accepted
      expect_agreement(game.forecast(), model)
      expect game.post() is not none
      model.suffer()
      expect_agreement(game.outing(), model)
      if not is_accepted { refusals += 1 }
    }

    if game.outing().stars() >= 2 { starred += 1 }
  }

  // The letters were good enough to reach the rules that are being compared.
  expect (refusals > 0) == (week != :first) and starred > 0
}
