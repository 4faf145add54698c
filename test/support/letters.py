"""Sample letters. Each is a list of sentences, with the words to mark in each, or "*" for them all."""

# Monday's, Tuesday's and Wednesday's letters.
USUAL_START = [
    [("wait", "wait"), ("bridge", "bridge")],
    [("dig_tables", "dig"), ("quarry", "quarry")],
    [("pack", "pack"), ("hammer", "hammer")],
]

# After the usual start, these two finish the wet week.
WET_THURSDAY = [("meet_author", "meet"), ("mill", "mill"), ("start", "start"), ("dark", "dark")]
WET_FRIDAY = [("help_hunt", "help him")]

# Two of that Thursday's sentences, for an earlier letter to use up.
BORROWED_FROM_THURSDAY = [("meet_author", "*"), ("mill", "*")]

# That Thursday's letter with a longer message, which she still understands.
SEVEN_WORDS = [
    ("meet_author", "meet"), ("mill", "beside the mill"), ("start", "start at"), ("dark", "dark"),
]

# Full sheets on which every word glows.
LONG_MONDAY = [("meet_beast", "*"), ("lock", "*"), ("meet_author", "*"), ("bridge", "*")]
LONG_WEDNESDAY = [("meet_beast", "*"), ("lock", "*"), ("cave", "*"), ("pick", "*")]
