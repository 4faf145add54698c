// What the family does about each sentence, as Winnie reports it.
import ../rules/family { Stage }
import ../rules/sentences { Relative, Sentence }

pub table reaction(sentence: Sentence) -> Str {
  :meet_beast  => "The Colonel put down his egg. You are the first person who has ever believed him."
  :bridge      => "Aunt Honoria said, “That child has been crying out for guidance,” and sent for the cards."
  :wait        => "Granny has fetched up the damson from each of the last eleven years, so that you can compare."
  :station     => "Cedric said that he had always felt it, and finished his porridge standing on a chair."
  :lock        => "At “paw prints” the Colonel left by the window. The hens are now living in the bathroom."
  :mill        => "Granny had that part read twice. She says it is time the jam judges heard it from an innocent child."
  :meet_author => "Cedric wept at “playwright”, and has put back the six acts that we had talked him out of."

  :quarry      => "The Colonel, who once lost a regiment, said that it was perfectly true, and ordered a net."
  :dig_tables  => "Aunt Honoria went to look for the spare card tables. It turns out that we own fourteen."
  :mine        => "Granny was touched about the jars. She says you may keep your rocks in a sock."
  :dig_helmet  => "Cedric has had his head measured for the helmet. It has gone up a size since you wrote."
  :cave        => "Aunt Honoria called on the Vicar. He held out for four minutes."
  :search      => "Granny has hung a jelly bag from every hook in the house. We drip."
  :falls       => "Cedric is so pleased you will weep that he has killed off five more people, to be safe."

  :pick        => "Granny has put out six buckets for the blackberries, and painted your name on them."
  :pack        => "The Colonel has his pack of hounds: two spaniels, a pug, and something that may be a goat."
  :spade       => "Aunt Honoria spoke on the leading of spades until eleven. She is saving the rest for you."
  :bring       => "Cedric has cast the milkman's horse. It acts well, but stops at every gate."
  :rope        => "The Colonel swore in the postman on the doorstep. Nobody beyond us has had any letters."
  :take_tricks => "At the name of Pugh, Aunt Honoria bent a spoon. You are to stand behind her ladyship and cough."
  :hammer      => "Cedric has written the battle already. You are Second Saxon, and your line is “Ugh.”"

  :start       => "The Colonel wants to know what key the howl was in. He tried several on us over the kippers."
  :dawn        => "Cedric saw the need for a dragon at once. The stair carpet has disappeared."
  :leave       => "Granny went out to the plum tree with a tennis racket. The wasps have asked for terms."
  :dark        => "Aunt Honoria has always wondered why the curate needs such wide sleeves."
  :tea         => "The Colonel blew his nose and said that he would save you the wettest one."
  :come        => "Aunt Honoria has put up a ham as first prize. The Bishop accepted by telegram."
  :lunch       => "Nobody has ever asked for the turnip jam twice. Granny is working out how long you will live."

  :join_chorus => "Cedric had not written a chorus. He has now, and it has thirty-one verses."
  :duck        => "The Colonel has commandeered Sunday's duck. We are to have an egg."
  :help_stir   => "Granny is glad that you are so fond of stirring, and has found you an oar."
  :avoid       => "Aunt Honoria is inviting everybody, including two people who turn out to be dead."
  :help_hunt   => "The Colonel has enlisted the brass band. They are learning to creep."
  :dodge       => "Granny says that there is no dodge, only character, and has ordered ninety oranges to build yours."
  :join_tables => "Aunt Honoria has joined the tables. The far end is in another parish."
  :hide        => "Cedric has chosen his cloak. The cow is still using it."
}

// What a scheme has come to when it reaches a stage.
pub table progress(relative: Relative, stage: Stage) -> Str {
  :aunt    | 0..=1 => "There is to be a small card party on Saturday."
  :aunt    | 2     => "Her party has outgrown the lawn, so there will be bridge on the bridge. She thinks this witty."
  :aunt    | 3     => "Her party is now a tournament, with slow players sent to the cave."
  :aunt    | 4     => "Her tournament is now the County Championship, and has taken over the station waiting room."
  :aunt    | _     => "Her championship is now an International Congress. The finals will be in the quarry."

  :colonel | 0..=1 => "He means to hunt the Beast on Saturday."
  :colonel | 2     => "He reasons that the Beast must drink, and is posting sentries at the lock."
  :colonel | 3     => "He has thirty volunteers, and believes that the lair is in the quarry."
  :colonel | 4     => "He has declared an emergency, and put a checkpoint on the bridge."
  :colonel | _     => "He now calls it the War, and is laying siege to the mine."

  :granny  | 0..=1 => "She will just do a pan or two of jam on Saturday."
  :granny  | 2     => "The kitchen is too small, so she has borrowed the mill."
  :granny  | 3     => "She has called up the Women's Institute, and is storing jars down the mine."
  :granny  | 4     => "Her sugar is now arriving by barge, and has blocked the lock."
  :granny  | _     => "She is cooling the pans under the falls. The river has begun to set."

  :cedric  | 0..=1 => "His Viking pageant will go on this Saturday."
  :cedric  | 2     => "His Vikings are now to land at the station, there being no sea."
  :cedric  | 3     => "He has a cast of sixty, and needs the falls for Valhalla."
  :cedric  | 4     => "He has arranged to sack the mill. The miller thinks it is something to do with flour."
  :cedric  | _     => "The pageant now lasts longer than the invasion did, and ends in the cave."
}
