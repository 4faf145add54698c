import ../rules/valley { Landmark, Site, Tool }

test "the news of each loss opens with the thing that was lost" {
  for it in Landmark.all {
    expect calamity(:flooded(it)).starts_with("The {it.name} is flooded!")
  }

  for it in Site.all { expect calamity(:bull_at(it)).contains(" the {it.name}! ") }
  for it in Tool.all {
    expect calamity(:down_the_well(it)).starts_with("The {it.name} has fallen down the well!")
  }
}
