import ../rules/sentences { Sentence }

// What the family will understand the writer of a sentence to have promised to do.
pub table promise(sentence: Sentence) -> Str {
  :meet_beast  => "help track the Beast"
  :bridge      => "attend a card party"
  :wait        => "taste eleven years of damson"
  :station     => "carry a king's train"
  :lock        => "stand guard over the hens"
  :mill        => "say so to the jam judges"
  :meet_author => "hear all nine acts"

  :quarry      => "carry the big net"
  :dig_tables  => "unfold fourteen card tables"
  :mine        => "hand over your specimen jars"
  :dig_helmet  => "supply one Viking helmet"
  :cave        => "partner the Vicar"
  :search      => "hold the jelly bag"
  :falls       => "weep in the front row"

  :pick        => "fill six buckets"
  :pack        => "walk the hounds"
  :spade       => "be lectured on opening leads"
  :bring       => "follow the horse with a shovel"
  :rope        => "finish the postman's round"
  :take_tricks => "spy on Lady Pugh"
  :hammer      => "be killed in Act Four"

  :start       => "demonstrate the howl"
  :dawn        => "be the back half of a dragon"
  :leave       => "negotiate with the wasps"
  :dark        => "search the curate's sleeves"
  :tea         => "lie in a wet ditch"
  :come        => "make conversation with a bishop"
  :lunch       => "eat turnip jam"

  :join_chorus => "sing the descant"
  :duck        => "sit next to the bait"
  :help_stir   => "stir until told otherwise"
  :avoid       => "lick two hundred envelopes"
  :help_hunt   => "carry the tuba"
  :dodge       => "shred ninety oranges"
  :join_tables => "take the heavy end"
  :hide        => "measure a cow"
}
