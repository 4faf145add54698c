// What each relative does on Saturday. None of them ever suspects a thing.
import ../rules/sentences { Relative }

// What comes of a scheme that has reached a place on the collectors' route.
pub type Encounter = resting | avoided | blocking | interrupting | helping

pub table telling(relative: Relative, encounter: Encounter) -> Str {
  :aunt    | :resting      => "Rows of card tables stand in the dew. Aunt Honoria has never seen a dawn, and does not intend to begin."
  :aunt    | :avoided      => "Aunt Honoria watches a hedge go by on four legs. She has not been introduced to it, and returns to her cards."
  :aunt    | :blocking     => "“There you are,” says Aunt Honoria. “We are two short at table nine.” It takes three rubbers to get away."
  :aunt    | :interrupting => "You have hardly begun when a card table is unfolded over you. Aunt Honoria will not have tapping during play."
  :aunt    | :helping      => "Seeing your armbands, Aunt Honoria supposes that you are leveling the floor for her tables. She orders every dummy in the tournament to take off his coat and dig."

  :colonel | :resting      => "The Colonel's lines are deserted. He has stopped for lunch, and assumes that the Beast, as a sportsman, has too."
  :colonel | :avoided      => "The Colonel takes cover behind your hedge, and follows it for some way without noticing anything."
  :colonel | :blocking     => "“Halt!” A net comes down. The Colonel is sorry that you are not the Beast, but delighted that you have reported for duty."
  :colonel | :interrupting => "The Colonel hears scratching among the rocks, and sounds the charge. You are sat on by a pug."
  :colonel | :helping      => "“A pit trap!” roars the Colonel, seeing your armbands. “Why did nobody else think of it?” Thirty volunteers dig exactly where Winnie is digging."

  :granny  | :resting      => "A thousand jars are cooling in the moonlight. Granny has been in bed since seven."
  :granny  | :avoided      => "Granny looks your hedge over for blackberries, finds none, and lets it go."
  :granny  | :blocking     => "You would run, but your boots have stuck to the road. Granny has two aprons ready."
  :granny  | :interrupting => "The first thing that you unearth is a jar of greengage. The second is Granny, who wants it back, and you with it."
  :granny  | :helping      => "Granny sees your armbands, and thinks it sweet of you to dig her a jam cellar. The Women's Institute rolls up its sleeves and goes through the rock like butter."

  :cedric  | :resting      => "Cedric is resting his voice over tea. He holds up a card that says HAIL, and you hold up one that says LATER."
  :cedric  | :avoided      => "Cedric takes your hedge for scenery, and tells it that it is not on until Act Six."
  :cedric  | :blocking     => "“Saxons! At last!” cries Cedric. You are pillaged twice, because he was not happy with the first time."
  :cedric  | :interrupting => "Sixty Vikings come over the ridge, and die at length on the very spot where you are digging."
  :cedric  | :helping      => "Cedric sees your armbands and gasps. “A burial mound! For me!” Sixty Vikings dig with their helmets, singing."
}

// Why a relative is there at the hour when they usually rest.
pub table vigil(relative: Relative) -> Str {
  :aunt    => "Aunt Honoria has waited up all night for you, in her hat. She has now seen a dawn, and thinks it overdone."
  :colonel => "The Colonel has gone without lunch to wait for you. A promise is a promise, and he has eaten the bait."
  :granny  => "Granny has waited up for you, with a candle in a jam jar. She is not tired, dear, only disappointed."
  :cedric  => "Cedric has given up his tea to wait for you. He is not resting his voice, as they can tell in the next county."
}

// What a relative takes the glowing stone to be.
pub table praise(relative: Relative) -> Str {
  :aunt    => "Aunt Honoria says that it is a most suitable trophy, and that she has won it."
  :colonel => "The Colonel bares his head. It is the eye of the Beast, and you got it for him."
  :granny  => "Granny taps it with a spoon, and says that it has set beautifully."
  :cedric  => "Cedric takes it for the light of Valhalla, and dies again."
}
