// What a letter says under the lamp, what Winnie makes of it, and the stars that it would earn.
import ../rules/gaps { Gap }
import ../rules/letter { Letter }
import ../rules/outing { Outing }
import ../rules/reading { Reading }
import ../story/reply { gap_warning, worries }
import ../story/thoughts { thought }
import ./merits { Merits }

pub view Preview(letter: Letter, reading: Reading, forecast: Outing, gaps: [Gap]) {
  <div class="preview" class.understood={reading is :understood(_)} role="status">
    <div class="glance">
      <div class="gist">
        <h3>"Under her lamp"</h3>
        <p class="verdict">{verdict(reading)}</p>
        <p class="message">{letter.hidden().map(word => without_stop(word.text)).join(" ")}</p>
      </div>
      <Merits
        class="stars"
        outing={forecast}
        aria-label="The stars as things stand, if you post this letter"
      />
    </div>
    <div class="remarks">
      <p class="thought">"“{thought(reading)}”"</p>
      for gap in gaps key gap { <p class="worry">"“{gap_warning(gap)}”"</p> }
      if not gaps.is_empty() {
        <p class="hint">"“A sentence left over from an earlier day may do.”"</p>
      }
      for worry in worries(forecast) { <p class="worry">"“{worry}”"</p> }
    </div>
  </div>
}

table verdict(reading: Reading) -> Str {
  :understood(_) => "She will understand"
  :refused(_)    => "She will refuse"
  :muddled(_)    => "She won't understand"
}

// The ink goes on a word, and not on the punctuation after it.
fn without_stop(word: Str) -> Text {
  word.strip_suffix(".") else word.strip_suffix(",") else word.strip_suffix("?") else word
}
