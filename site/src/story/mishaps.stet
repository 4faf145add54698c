// How Winnie breaks the news of a mishap. Each has to be true even if the plan had no answer.
import ../rules/mishap { Loss }

pub table calamity(loss: Loss) -> Str {
  :flooded(:bridge)       => "The bridge is flooded! The river has tired of going under it, and now goes over."
  :flooded(:lock)         => "The lock is flooded! The lock-keeper is on his roof, telling the water that it must wait its turn."
  :flooded(:mill)         => "The mill is flooded! The flour has got wet, and the miller is living upstairs on an enormous dumpling."
  :flooded(:station)      => "The station is flooded! The 9.15 came in sideways with a swan on it, and has never been so punctual."
  :bull_at(:cave)         => "The bull has got into the cave! He has discovered the echo, and will not leave until the other bull does."
  :bull_at(:quarry)       => "The bull has got into the quarry! They put up the red flag to warn people, and it has not helped."
  :bull_at(:mine)         => "The bull has got into the mine! He fits it exactly. The canary has given notice."
  :bull_at(:falls)        => "The bull has taken the falls! He stands under them all day, and resents being seen in his bath."
  :down_the_well(:rope)   => "The rope has fallen down the well! I was testing it, and both ends went at once. What one needs to get it out is a rope."
  :down_the_well(:hammer) => "The hammer has fallen down the well! I only leaned over to tap an interesting brick. I wished for it back, but that sort of well costs extra."
  :down_the_well(:pick)   => "The pick has fallen down the well! I was practicing my backswing. On the bright side, the well is now a foot deeper."
  :down_the_well(:spade)  => "The spade has fallen down the well! I sent the bucket after it, so at least they are together."
}

// The same news, as it is noted beside the plan.
pub fn loss_note(loss: Loss) -> Text {
  match loss {
    :flooded(landmark) => "The {landmark.name} is flooded."
    :bull_at(site) => "The bull has the {site.name}."
    :down_the_well(tool) => "The {tool.name} is down the well."
  }
}
