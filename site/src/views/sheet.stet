// The letter that is being written, whose words can be marked.
import icons { Icon }
import extra/sortable { Sortable }
import ../rules/codebook { meaning }
import ../rules/letter { Line, max_lines }
import ../state

pub view Sheet() {
  live lines = state.game.draft.lines

  <div class="paper sheet" tabindex="-1">
    <p class="greeting">"Dear Winnie,"</p>
    <div class="lines">
      if @lines.is_empty() {
        <p class="prompt">
          "Choose a sentence or two with the words you need hiding in them. Then touch those words to paint them with invisible ink. The verbs and things in her codebook will be underlined."
        </p>
      }
      <Sortable
        items={@lines}
        id={line => line.sentence}
        name={line => Text(line.sentence.text)}
        label="Your letter"
        by_handle_only
        on.move={state.move(value.id, value.to.index)}
      >
        view row(line) { <WrittenLine line={line}/> }
      </Sortable>
    </div>
    <footer>
      <small>
        <span>"{@lines.size} of {max_lines} sentences"</span>
        if @lines.size > 1 { " · drag the dots to reorder" }
      </small>
      <span class="greeting">"Yours innocently, Kit"</span>
    </footer>
  </div>
}

view WrittenLine(line: Line) {
  <p id="line-{line.sentence.name}" class="line">
    for at, word in line.words() key at {
      <button
        class="plain word"
        class.known={meaning(word) is :verb(_) | :thing(_)}
        aria-pressed={word.is_marked}
        on.click={state.toggle(line.sentence, at)}
      >
        {word.text}
      </button>
    }
  </p>
  <button
    class="plain strike"
    aria-label="Strike out: {line.sentence.text}"
    on.click={state.remove(line.sentence)}
  >
    <Icon name={icons.x}/>
  </button>
}
