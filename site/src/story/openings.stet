// The letter with which Winnie opens each week.
import ../rules/weeks { Week }

pub fn opening(week: Week) -> List<Str> {
  if week.is_harder() { news(week) + harder_rules } else { news(week) }
}

table news(week: Week) -> List<Str> {
  :first => [
    "The expedition is on for Saturday! But there is a horrid new rule that all post is read aloud at breakfast, and I am forbidden rocks since the business with the piano.",
    "So write me something innocent, and paint the words that matter with your invisible ink. I shall read those under my ultraviolet lamp. Only do be careful what you say with the rest.",
    "Aunt Honoria is short of card players, the Colonel thinks he has seen a Beast, Granny has jam on her mind, and Cousin Cedric has written a pageant. None of them must be encouraged.",
  ]
  :wet   => [
    "Another expedition on Saturday, so get out your invisible ink! It has rained for nine days, and Granny, being kept indoors, has begun the jam without any encouragement at all. She has already borrowed the mill.",
    "The river is higher every morning, and a duck has looked in at the scullery window. I should not get too fond of any meeting place before Thursday.",
  ]
  :bull  => [
    "We dig again on Saturday, so shake up your invisible ink! Somebody has trodden in the marrow bed, and the Colonel has taken a plaster cast. It is of his own boot, but he already has sentries at the lock.",
    "The only real Beast is Farmer Gudge's bull, who has been leaning on his gate and gazing at the rocks like a collector. The gate is tied with string. I give it till Wednesday.",
  ]
  :well  => [
    "Saturday again, and invisible ink as usual! Cedric has had a good notice in the parish magazine, which he wrote, and there is no holding him. His Vikings are already landing at the station.",
    "I have found the perfect place to try out our tools, where nobody ever comes. It is the edge of the old well. The lid has rotted away, so there is plenty of room, and by Thursday I should be really good.",
  ]
  :worst => [
    "I hardly like to say “Saturday”, but buy the large bottle of invisible ink. Lady Pugh has called Aunt Honoria's parties “cozy”, and she has been up since five, avenging it. There are card tables on the bridge already.",
    "Also the bull has eaten the string off his gate, the river is rising, and the barometer has fallen off the wall. Granny's knee says that we shall have nowhere to dig by Wednesday. The other knee says that Thursday is no day to meet anybody.",
  ]
}

const harder_rules: List<Str> = [
  "If there is a mishap, whatever it takes from our plan is gone for the week, and I shall have to ask you again. Don't order it anyway, or I shall refuse the whole message and sulk.",
  "And the family has taken to writing back. On Tuesday and Thursday, whoever has the smallest scheme will add a question. Any sentence for them in that day's letter will do as an answer. Otherwise they take silence for yes, which is a promise, and their scheme grows two stages. It is how the Vicar got engaged.",
  "Worst of all, they have started counting. Every sentence is a promise to somebody, and anybody who holds three will wait up for you, instead of resting at their usual hour. There is a slate in the pantry.",
]
