// The words that Winnie knows, and how the game goes.
import icons { Icon }
import widgets/dialog
import ../rules/codebook { Verb, fillers, things_for }

table as_written(word: Str) -> Str {
  "i"       => "I"
  "honoria" => "Honoria"
  "cedric"  => "Cedric"
  else      => word
}

fn entry(words: [Str]) -> Text { words.map(word => as_written(word)).join(", ") }

pub view CodebookButton() {
  var is_open = false

  <button class="quiet" on.click={@is_open = true}><Icon name={icons.book_open}/>"Codebook"</button>
  if @is_open {
    <dialog.Dialog aria-label="Our codebook" on.close={@is_open = false}>
      <div class="codebook stack">
        <h2 tabindex="-1" autofocus>"Our codebook"</h2>
        <p>
          "Winnie reads the glowing words in the order they are written. She needs a verb, and then something to go with it."
        </p>
        <dl>
          for verb in Verb.all key verb {
            <dt>{entry(verb.spellings)}</dt>
            <dd>{entry(things_for(verb))}</dd>
          }
        </dl>
        <p>
          "An hour may also follow the verbs for meeting and digging, as in WAIT DAWN. “Him” or “her” means the relative whom that sentence is about."
        </p>
        <p>
          "She passes over these little words: " <b class="little-words">{entry(fillers)}</b>"."
        </p>
        <p>
          "Any other word stumps her, though “Granny's” will do for “granny”. One letter can settle several things, and a later one can change them."
        </p>
        <p>
          "Every sentence, marked or not, grows one relative's scheme on the map. Keep those circles off your meeting place and your dig, or find a way to use them."
        </p>
        <button class="seal" on.click={@is_open = false}>"Close"</button>
      </div>
    </dialog.Dialog>
  }
}
