// Long sessions on the page, beside a plain model that uses none of the rules' code.
import random
import test_tabs { BrowserTab, css, open_tab }
import ../rules/sentences { Day, Relative, Sentence }
import ./player { find_offer, open_desk, seal, strike_out, take_back, touch_word }
import ./screen { flagged, message, missing, today, warned }

with test_tabs

// A number picks one of the things that are there to be picked.
type Step =
  | choose(offer: u8)
  | borrow(line: u8)
  | touch(line: u8, word: u8)
  | strike_out(line: u8)
  | post
  | take_back
  | reload
  | change_tab

// Writing is the likeliest step, so that there is usually something to post.
fn draw_step(edit rng: random.Rng) -> Step {
  (first, second) = (u8(rng.below(256)), u8(rng.below(256)))
  match rng.below(20) {
    0..=5 => :choose(first)
    6..=11 => :touch(first, second)
    12 => :strike_out(first)
    13..=15 => :post
    16 => :take_back
    17 => :reload
    else => :change_tab
  }
}

// Goes back and forth through the week, reusing the sentences of the letters that are put aside.
fn draw_rewriting_step(edit rng: random.Rng) -> Step {
  pick = u8(rng.below(256))
  match rng.below(20) {
    0..=2 => :choose(pick)
    3..=7 => :borrow(pick)
    8 => :strike_out(pick)
    9..=13 => :post
    14..=18 => :take_back
    else => :change_tab
  }
}

data ModelLine { sentence: Sentence, is_marked: List<Bool> }

data Model {
  posted: List<List<ModelLine>> = [],
  draft: List<ModelLine> = [],
  // What is put aside for each day, from Monday to Friday.
  aside: List<List<ModelLine>> = [[], [], [], [], []],
  // What today's letter had when it was put aside, and didn't come back with.
  missing: List<Sentence> = [],
}

fn Model.heard(self) -> List<Sentence> {
  @posted.flat_map(letter => letter.map(line => line.sentence))
}

// Today's sentences come before the leftovers.
fn Model.tray(self) -> List<Sentence> {
  Sentence.all.filter(it => Int(it.day) == @posted.size)
    + Sentence.all.filter(it => Int(it.day) < @posted.size and not @heard().has(it))
}

// The sentences that a day's letter would come back with, as things stand.
fn Model.in_store(self, day: Day) -> List<Sentence> {
  @aside[Int(day)].map(line => line.sentence).filter(sentence => not @heard().has(sentence))
}

// What each day's letter would lose by posting, which is found by trying it.
fn Model.cost_of_posting(self) -> List<(Day, List<Sentence>)> {
  after = Model { ..self, posted: @posted + [@draft] }
  Day.all
    .map(day => (day, @in_store(day).filter(sentence => not after.in_store(day).has(sentence))))
    .filter(((_, lost)) => not lost.is_empty())
}

fn Model.glowing(self) -> List<Text> {
  var words = List<Text>()
  for line in @draft {
    for at, word in line.sentence.text.split(' ').list() {
      if line.is_marked[at] { words.push(word) }
    }
  }

  words
}

fn choose(tab: BrowserTab, edit model: Model, sentence: Sentence) {
  offer = find_offer(tab, sentence)
  if model.draft.find_where(line => line.sentence == sentence) is some(at) {
    model.draft.remove(at)
  } else if model.draft.size < 4 {
    size = sentence.text.split(' ').list().size
    model.draft.push(ModelLine { sentence, is_marked: List.filled(size, false) })
  } else {
    expect tab.is_disabled(offer)
    return
  }

  tab.click(offer)
}

// Every step starts and ends at the desk, so Friday's letter is written but never posted.
fn take_step(tab: BrowserTab, edit model: Model, step: Step) {
  match step {
    :choose(offer) => choose(tab, edit model, copy model.tray()[Int(offer) % model.tray().size])
    :borrow(which) => {
      reserved = model.tray().filter(it => Day.all.any(day => model.in_store(day).has(it)))
      if not reserved.is_empty() {
        choose(tab, edit model, reserved[Int(which) % reserved.size])
      }
    }
    :touch(which, word) if not model.draft.is_empty() => {
      edit line = model.draft[Int(which) % model.draft.size]
      at = Int(word) % line.is_marked.size
      line.is_marked[at] = not line.is_marked[at]
      touch_word(tab, line.sentence, at)
    }
    :strike_out(which) if not model.draft.is_empty() => {
      line = model.draft.remove(Int(which) % model.draft.size)
      strike_out(tab, [line.sentence])
    }
    :post if not model.draft.is_empty() and model.posted.size < 4 => {
      forecast = tab.texts(css(".plan li"))
      seal(tab)
      expect tab.texts(css(".report q")) == model.draft.map(line => Text(line.sentence.text))
      expect tab.texts(css(".plan li")) == forecast
      model.posted.push(replace(edit model.draft, []))
      waiting = replace(edit model.aside[model.posted.size], [])
      model.draft = waiting.filter(line => not model.heard().has(line.sentence))
      model.missing = waiting.filter(line => not model.draft.has(line)).map(line => line.sentence)
      tab.click("Write back")
    }
    :take_back if not model.posted.is_empty() => {
      take_back(tab)
      model.aside[model.posted.size] = model.draft
      model.draft = model.posted.pop() else panic("nothing was posted")
      model.missing = []
    }
    :reload => tab.reload()
    else => {}
  }
}

fn expect_to_show(tab: BrowserTab, model: Model) {
  expect today(tab) == ["Mon", "Tue", "Wed", "Thu", "Fri"][model.posted.size]
  expect flagged(tab) == Day.all.filter(day => not model.aside[Int(day)].is_empty())
  expect warned(tab) == model.cost_of_posting() and missing(tab) == model.missing
  expect tab.count(css(".slip")) == model.tray().size
  expect model.tray().all(sentence => tab.count(css("#offer-{sentence.name}")) == 1)
  expect tab.texts(css(".word")).join(" ")
    == model.draft.map(line => Text(line.sentence.text)).join(" ")
  expect tab.texts(css(".word[aria-pressed=true]")) == model.glowing()
  expect message(tab)
    == model.glowing().join(" ").replace(".", "").replace(",", "").replace("?", "")
  sentences = model.heard() + model.draft.map(line => line.sentence)
  for relative in Relative.all {
    expect tab.count(css(".{relative.name} .reached"))
      == min(sentences.count(sentence => sentence.listener == relative), 5)
  }
}

test "two tabs that take turns at the desk both agree with a plain model" {
  set_time_limit(120s)
  tabs = [open_desk(), open_tab("/")]
  var model = Model {}, turn = 0, rng = random.new(each(1, 2, 3))
  for _ in 0..80 {
    step = draw_step(edit rng)
    if step == :change_tab { turn = 1 - turn }
    take_step(tabs[turn], edit model, step)
    for tab in tabs { expect_to_show(tab, model) }
  }
}

test "however a week is rewritten, both tabs warn of just what posting costs, and name what it cost" {
  set_time_limit(120s)
  tabs = [open_desk(), open_tab("/")]
  var model = Model {}, turn = 0, rng = random.new(each(1, 2, 3))

  // Monday's sentences are on offer all week, so any letter can borrow these from any later one.
  for sentence in model.tray()[..5] {
    choose(tabs[turn], edit model, sentence)
    take_step(tabs[turn], edit model, :post)
  }

  var has_warned = false, has_lost = false
  for _ in 0..80 {
    step = draw_rewriting_step(edit rng)
    if step == :change_tab { turn = 1 - turn }
    take_step(tabs[turn], edit model, step)
    for tab in tabs { expect_to_show(tab, model) }
    if not model.cost_of_posting().is_empty() { has_warned = true }
    if not model.missing.is_empty() { has_lost = true }
  }

  expect has_warned and has_lost
}
