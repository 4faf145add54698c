// Winnie has invisible ink too, and hides a hint in each postscript.
import ../rules/sentences { Day }

// The words between stars are the ones that glow.
table postscript(day: Day) -> Str {
  :monday    => "The *family* cat *will* sit in the butter, and I *believe* has been at *everything* else. (Do try your own lamp on this.)"
  :tuesday   => "Do not *spread* it about, but *your* geranium *promises* to flower, if *thinly*."
  :wednesday => "The *old* judge *sentences* poachers so slowly that they *can* go home to *change*, and he *plans* to get slower."
  :thursday  => "I cannot *choose* a name for *the* tortoise. For an *hour* he glared at *your* photograph like an *enemy*, and now he *rests*."
  :friday    => "I tried to *join* the handle to the jug, but *whoever* next *reaches* for *the* milk will have a *dig* at me."
}

pub view Postscript(day: Day, is_lamp_on: Bool) {
  <p class="postscript">
    "P.S. "
    for at, piece in postscript(day).split('*').list() key at {
      if is_lamp_on and at % 2 == 1 { <mark>{piece}</mark> } else { {piece} }
    }
  </p>
}
