// The sentences on offer. Each hides a useful word in an innocent sense, and is named after it.
import json { Json }

pub table Relative | title: Str     | subject: Str   | scheme: Str {
  aunt             | "Aunt Honoria" | "Aunt Honoria" | "card party"
  colonel          | "the Colonel"  | "The Colonel"  | "Beast hunt"
  granny           | "Granny"       | "Granny"       | "jam-making"
  cedric           | "Cedric"       | "Cedric"       | "pageant"
}

// The days on which a letter is written.
pub table Day | title: Str {
  monday      | "Monday"
  tuesday     | "Tuesday"
  wednesday   | "Wednesday"
  thursday    | "Thursday"
  friday      | "Friday"
}

pub Day is Json

// A sentence is first offered on its `day`, and its `listener` is the one who takes it to heart.
pub table Sentence | day: Day   | listener: Relative | text: Str {
  meet_beast       | :monday    | :colonel           | "I should hate to meet the Beast that the Colonel saw on the moor."
  bridge           | :monday    | :aunt              | "I have always longed for Aunt Honoria to teach me bridge."
  wait             | :monday    | :granny            | "I can hardly wait to taste Granny's damson jam again."
  station          | :monday    | :cedric            | "Cedric was born to play kings, and others above his station."
  lock             | :monday    | :colonel           | "The Colonel ought to lock up the hens, as I hear there are paw prints."
  mill             | :monday    | :granny            | "Beside Granny's, all other jam is run of the mill."
  meet_author      | :monday    | :cedric            | "It is not every day that one gets to meet a playwright like Cedric."

  quarry           | :tuesday   | :colonel           | "They say that the Colonel has never once lost his quarry."
  dig_tables       | :tuesday   | :aunt              | "Could Aunt Honoria dig out the spare card tables?"
  mine             | :tuesday   | :granny            | "If Granny is short of jam jars, she is welcome to all of mine."
  dig_helmet       | :tuesday   | :cedric            | "I shall dig in the attic for a helmet that would fit Cedric."
  cave             | :tuesday   | :aunt              | "The Vicar never plays cards, but he would cave in if Aunt Honoria asked."
  search           | :tuesday   | :granny            | "One might search the whole county and not find a jelly like Granny's."
  falls            | :tuesday   | :cedric            | "I am sure to weep when the curtain falls on Cedric's pageant."

  pick             | :wednesday | :granny            | "It would be a treat to pick blackberries for Granny."
  pack             | :wednesday | :colonel           | "What the Colonel really needs is a pack of hounds."
  spade            | :wednesday | :aunt              | "Would Aunt Honoria ever lead a spade, or is that thought vulgar?"
  bring            | :wednesday | :cedric            | "A real horse would bring the house down, if Cedric could get one."
  rope             | :wednesday | :colonel           | "Perhaps the Colonel could rope in the postman as a tracker."
  take_tricks      | :wednesday | :aunt              | "I hear that Lady Pugh means to take every trick from Aunt Honoria."
  hammer           | :wednesday | :cedric            | "I would gladly help Cedric hammer out a battle scene."

  start            | :thursday  | :colonel           | "Do tell the Colonel that a howl gave me quite a start at bedtime."
  dawn             | :thursday  | :cedric            | "It begins to dawn on me that Cedric's pageant needs a dragon."
  leave            | :thursday  | :granny            | "It seems a shame for Granny to leave the plums to the wasps."
  dark             | :thursday  | :aunt              | "Aunt Honoria should watch the curate, who is a dark horse at cards."
  tea              | :thursday  | :colonel           | "Lying in a wet ditch with the Colonel would be just my cup of tea."
  come             | :thursday  | :aunt              | "Do you suppose the Bishop would come, if Aunt Honoria offered a prize?"
  lunch            | :thursday  | :granny            | "I could eat Granny's turnip jam for lunch every day of my life."

  join_chorus      | :friday    | :cedric            | "If Cedric has written a chorus, everyone is sure to join in."
  duck             | :friday    | :colonel           | "Has the Colonel thought of baiting his trap with a roast duck?"
  help_stir        | :friday    | :granny            | "When Granny has a pan on the boil, I can never help stirring."
  avoid            | :friday    | :aunt              | "Aunt Honoria must invite simply everybody, to avoid hurting her friends."
  help_hunt        | :friday    | :colonel           | "The Colonel is so brave that the brass band ought to help him."
  dodge            | :friday    | :granny            | "Granny must know some clever dodge for making marmalade set."
  join_tables      | :friday    | :aunt              | "Aunt Honoria could seat twice as many if she were to join the tables."
  hide             | :friday    | :cedric            | "Cedric could make a splendid Viking cloak out of a cow's hide."
}

pub Sentence is Json

// The words as they are written, each with its punctuation.
pub fn Sentence.words(self) -> List<Text> { @text.words().list().map(word => Text(word)) }
