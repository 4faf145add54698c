// The tray of sentences that a letter is built from.
import ../art/people { Cameo }
import ../rules/sentences { Day, Sentence }
import ../state
import ../story/promises { promise }

pub view Offers(today: Day) {
  live offered = state.game.offered()
  live leftovers = @offered.filter(sentence => sentence.day != today)

  <section class="offers" aria-labelledby="offers-title">
    <h2 id="offers-title">"1. Choose innocent sentences"</h2>
    <Slips sentences={@offered.filter(sentence => sentence.day == today)}/>
    if not @leftovers.is_empty() {
      <details>
        <summary>"Left over from earlier days ({@leftovers.size})"</summary>
        <Slips sentences={@leftovers}/>
      </details>
    }
  </section>
}

view Slips(sentences: [Sentence]) {
  <ul>
    for sentence in sentences key sentence { <li><Slip sentence={sentence}/></li> }
  </ul>
}

view Slip(sentence: Sentence) {
  live is_written = state.game.draft.visible().has(sentence)

  <button
    id="offer-{sentence.name}"
    class="plain slip {sentence.listener.name}"
    aria-pressed={@is_written}
    disabled={state.game.draft.is_full() and not @is_written}
    on.click={if @is_written { state.remove(sentence) } else { state.add(sentence) }}
  >
    <Cameo relative={sentence.listener}/>
    <span class="wording">{sentence.text}</span>
    <small>"Commits you to {promise(sentence)}"</small>
  </button>
}
