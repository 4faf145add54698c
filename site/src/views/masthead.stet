// The bar along the top: the days of the week, and the lamp's switch.
import icons { Icon }
import ../rules/sentences { Day }
import ../state
import ./codebook_dialog { CodebookButton }

pub view Masthead(edit is_lamp_on: Bool) {
  live today = state.game.today()

  <header>
    <h1>"Letters Under the "<em>"Lamp"</em></h1>
    <ol aria-label="The week">
      for day in Day.all key day {
        <li aria-current={if @today == day { "step" } else { "false" }}>
          {day.title.first_bytes(3)}
          if state.game.aside.has(day) { <Flag day={day}/> }
        </li>
      }
      <li aria-current={if @today is none { "step" } else { "false" }}>
        "Sat"
      </li>
    </ol>
    <div class="row">
      if not state.game.sent.is_empty() or not state.game.aside.is_empty() {
        <button class="quiet" on.click={state.ask_to_start_over("Start over?")}>
          "Start over"
        </button>
      }
      <CodebookButton/>
      <button
        class="quiet lamp"
        aria-pressed={@is_lamp_on}
        on.click={@is_lamp_on = not @is_lamp_on}
      >
        <Icon name={icons.lamp_desk}/>"Lamp"
      </button>
    </div>
  </header>
}

view Flag(day: Day) {
  label = "A letter is put aside for {day.title}"

  <span class="put-aside" role="img" aria-label={label} data-tip={label}>
    <Icon name={icons.mail}/>
  </span>
}
