test "there are eight different questions, each with its own promise and reaction" {
  expect Set.of(FamilyQuestion.all.map(it => Text(asking(it)))).size == 8
  expect Set.of(FamilyQuestion.all.map(it => Text(silent_promise(it)))).size == 8
  for question in FamilyQuestion.all {
    expect asking(question).ends_with("?")
    expect reaction_to_silence(question).lower_ascii().contains(question.asker.title.lower_ascii())
  }
}
