// A panel from a manga, for a reader who hasn't brought a character of her own.
import icons { Icon }
import storage
import ./address
import ./desk
import ./library
import ./riddles { Riddle, riddle_for }
import ./tiles { Glyph }

live turn = storage.slot("practice turn", 0)
live is_hidden = storage.slot("practice hidden", false)
live riddle = riddle_for(library.set.atlas, @turn.value)

var solved: Riddle? = none

// She has identified the character when she arrives at it, by whatever path.
task notice_the_answer {
  restart on address.focus, @riddle

  if @riddle?.unknown == address.focus { @solved = @riddle }
}

fn go_to_next() {
  @solved = none
  @turn.set(@turn.value + 1)
  desk.clear_pins()
}

fn set_hidden(hidden: Bool) { @is_hidden.set(hidden) }

pub view Practice() {
  current = @riddle else return

  if @is_hidden.value {
    <button class="ghost small reopen" on.click={set_hidden(false)}>
      <Icon name={icons.message_circle}/>"Practice with a word from a manga"
    </button>
  } else {
    <section class="practice" aria-label="Practice">
      <p class="bubble">
        for glyph in current.word.chars.list() {
          <Glyph glyph={glyph} class={if glyph == current.unknown { "unknown" } else { "known" }}/>
        }
      </p>
      <Caption riddle={current}/>
    </section>
  }
}

view Caption(riddle: Riddle) {
  var hinted: Riddle? = none

  <div class="caption">
    <div role="status">
      if @solved == riddle {
        <h2>"You found it!"</h2>
        <p>"The word is {riddle.answer}."</p>
      } else {
        <h2>"Can't read the red one?"</h2>
        <p>
          if @hinted == riddle {
            "{riddle.hint}"
          } else {
            "Pin the pieces that you recognize, then pick it out."
          }
        </p>
      }
    </div>
    <div class="row">
      if @solved != riddle and @hinted != riddle {
        <button class="small" on.click={@hinted = riddle}>"Hint"</button>
      }
      <button class="small" data-tip="This clears your pins" on.click={go_to_next()}>
        "Next word"
      </button>
      <button class="small ghost" on.click={set_hidden(true)}>"Hide"</button>
    </div>
  </div>
}
