// The questions that the family adds to Winnie's letters, and what comes of not answering them.
import ../rules/family { FamilyQuestion }

pub table asking(question: FamilyQuestion) -> Str {
  :feet     => "Somebody must sit under the table on Saturday, and watch for signaling with the feet. You are the right size. May I put you down?"
  :decoy    => "Require small person to be tethered on moor, as decoy. Bleating an advantage. Will you serve?"
  :jar      => "I have found a jar at the back with no label, dear, and it is humming a little. Would you like to be the one to open it?"
  :sea      => "Fate has robbed me of my North Sea (mumps). It is a lying-down part, with some heaving. Dare I hope that you will play it?"
  :parrot   => "Lady Pugh is bringing her parrot, which looks at people's cards and repeats them. You will, I presume, entertain it in the cloakroom?"
  :bunk     => "Beast, once taken, will need billet for night. Understand you have bunks. Can it have top one?"
  :onions   => "I have been left rather a lot of onions, dear, and it seems unkind not to make them into jam. Will you come and peel?"
  :longship => "The longship must be seen to burn, and somebody must be seen to be in it. It is a short part, but a warm one. Will you go down with her?"
}

// What they will understand silence to have promised.
pub table silent_promise(question: FamilyQuestion) -> Str {
  :feet     => "watch everybody's feet"
  :decoy    => "bleat on the moor"
  :jar      => "open the jar that hums"
  :sea      => "play the North Sea"
  :parrot   => "entertain Lady Pugh's parrot"
  :bunk     => "give the Beast the top bunk"
  :onions   => "peel a hundredweight of onions"
  :longship => "go down with the longship"
}

pub table reaction_to_silence(question: FamilyQuestion) -> Str {
  :feet     => "Aunt Honoria had your letter read twice, found no refusal in it, and has ordered you a cushion."
  :decoy    => "The Colonel says that the best men never make a fuss about volunteering, and has bought the tether."
  :jar      => "Granny says that you were always too shy to ask for things, and is keeping it for you in a bucket of sand."
  :sea      => "Cedric says that you were plainly too moved to speak, and is dyeing a sheet."
  :parrot   => "Aunt Honoria finds it pleasant to know a child who doesn't answer back. The parrot does."
  :bunk     => "“No objection received,” said the Colonel, and has sent round some straw."
  :onions   => "Granny says that she knew you would, and that there is nothing to cry about yet."
  :longship => "Cedric calls your silence the finest thing in modern drama, and has sent out for paraffin."
}
