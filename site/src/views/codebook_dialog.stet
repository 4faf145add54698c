// The words that Winnie knows, and how the game goes.
import icons { Icon }
import widgets/dialog
import ../rules/codebook { Verb }
import ../rules/sentences { Relative }
import ../rules/valley { Hour, Landmark, Site, Tool }

fn things_for(verb: Verb) -> List<Text> {
  match verb {
    :meet => Landmark.all.map(it => Text(it.name))
    :dig => Site.all.map(it => Text(it.name))
    :bring => Tool.all.map(it => Text(it.name))
    :start => Hour.all.map(it => Text(it.name))
    :join | :avoid => Relative.all.map(it => Text(it.name)) + ["him", "her"]
  }
}

pub view CodebookButton() {
  var is_open = false

  <button class="quiet" on.click={@is_open = true}><Icon name={icons.book_open}/>"Codebook"</button>
  if @is_open {
    <dialog.Dialog aria-label="Our codebook" on.close={@is_open = false}>
      <div class="codebook stack">
        <h2 tabindex="-1" autofocus>"Our codebook"</h2>
        <p>
          "Winnie reads the glowing words in the order they are written. She needs a verb, and then something to go with it."
        </p>
        <dl>
          for verb in Verb.all key verb {
            <dt>{verb.spellings.join(", ")}</dt>
            <dd>{things_for(verb).join(", ")}</dd>
          }
        </dl>
        <p>
          "She passes over little words such as “at”, “the” and “me”, but any other word stumps her. One letter can settle several things, and a later one can change them."
        </p>
        <p>
          "Every sentence, marked or not, grows one relative's scheme on the map. Keep those circles off your meeting place and your dig, or find a way to use them."
        </p>
        <button class="seal" on.click={@is_open = false}>"Close"</button>
      </div>
    </dialog.Dialog>
  }
}
