// The study list: every part that the reader has pinned, and the characters that she chose to keep.
import icons { Icon }
import ./address
import ./desk
import ./library
import ./places { Place }
import ./search { Pin }
import ./spare_font/supply { NoFontNote }
import ./tiles { Glyph, PlaceIcon }

pub view StudyList() {
  var is_covered = false

  <div class="study">
    <header>
      <h1>"Your study list"</h1>
      if desk.study_count > 0 {
        <label>
          <input type="checkbox" role="switch" checked={edit @is_covered}/>"Cover the answers"
        </label>
      }
    </header>
    <section class="panel kept">
      <h2><Icon name={icons.bookmark}/>"Characters you kept"</h2>
      if desk.kept.is_empty() {
        <p class="hint">
          "When you find the character that you were after, choose “Keep for study”."
        </p>
      }
      <ul class="cards" tabindex="-1">
        for glyph in desk.kept.keys().reversed() key (glyph, @is_covered) {
          <KeptCard glyph={glyph} clues={desk.kept[glyph]} is_covered={@is_covered}/>
        }
      </ul>
    </section>
    <section class="panel parts">
      <h2><Icon name={icons.pin}/>"Parts you pinned"</h2>
      if desk.parts.is_empty() {
        <p class="hint">"Each part that you pin lands here, and stays after you clear the pins."</p>
      }
      <ul class="cards" tabindex="-1">
        for glyph in desk.parts.keys().reversed() key (glyph, @is_covered) {
          <PartCard glyph={glyph} place={desk.parts[glyph]} is_covered={@is_covered}/>
        }
      </ul>
    </section>
  </div>
}

view KeptCard(glyph: Char, clues: [Pin], is_covered: Bool) {
  <Card
    glyph={glyph}
    is_covered={is_covered}
    remove_label="Remove the character {glyph}"
    on.remove={desk.drop_kept(glyph)}
  >
    if not clues.is_empty() {
      <p class="hint clues">"Found from {clues.map(describe).join(", ")}"</p>
    }
  </Card>
}

view PartCard(glyph: Char, place: Place, is_covered: Bool) {
  <Card
    glyph={glyph}
    is_covered={is_covered}
    remove_label="Remove the part {glyph}"
    on.remove={desk.drop_part(glyph)}
  >
    <button class="small" on.click={pin_again(glyph, place)}>
      <PlaceIcon place={place}/>"Pin {glyph} {place.phrase}"
    </button>
  </Card>
}

view Card(glyph: Char, is_covered: Bool, remove_label: Str, on.remove, children: view()) {
  var is_shown = false

  <li>
    <a href={address.link_to(glyph)} aria-label="Explore {glyph}">
      <Glyph glyph={glyph} class="kanji"/>
    </a>
    <div class="answer">
      if is_covered and not @is_shown {
        <button class="cover" aria-label="Show {glyph}" on.click={@is_shown = true}>"Show"</button>
      } else if library.set.entry(glyph) is some(entry) {
        <p class="name">{entry.name()}</p>
        if not entry.gloss.readings.is_empty() { <p class="readings">{entry.gloss.readings}</p> }
        children()
      } else {
        <p class="hint">"This is no longer in the set."</p>
      }
      <NoFontNote glyph={glyph}/>
    </div>
    <button class="ghost icon small" aria-label={remove_label} on.click={on.remove()}>
      <Icon name={icons.x}/>
    </button>
  </li>
}

fn describe(pin: Pin) -> Text {
  if pin.place == :anywhere { "{pin.glyph}" } else { "{pin.glyph} {pin.place.phrase}" }
}

fn pin_again(glyph: Char, place: Place) {
  desk.pin(glyph, place: place)
  address.explore(glyph)
}
