// The pins, the candidates that they leave, and the parts that could narrow those further.
import icons { Icon }
import ./address
import ./desk
import ./library
import ./near_miss_list { NearMissList }
import ./places { Place }
import ./search { NextPart, Pin, next_parts, search }
import ./tiles { Glyph, LookalikeTile, Lookalikes, PlaceIcon }

pub view Pinboard() {
  <section class="panel pinboard" id="pinboard" tabindex="-1" aria-label="Pins and candidates">
    <header>
      <h2><Icon name={icons.pin}/>"Pieces you recognize"</h2>
      if not desk.pins.is_empty() {
        <button class="ghost small" on.click={desk.clear_pins()}>"Clear pins"</button>
      }
    </header>
    if desk.pins.is_empty() {
      <p class="hint">
        "Pin any shape that you can make out, here or while you explore. If you see two of it, pin it twice."
      </p>
    } else {
      <ol class="pins">
        for index, pin in desk.pins key index {
          <PinRow index={index} pin={pin}/>
        }
      </ol>
      <Candidates/>
      <NearMissList/>
    }
    <NextParts/>
  </section>
}

view PinRow(index: Int, pin: Pin) {
  live variants = library.set.atlas.variants_of(pin.glyph).map(other => "{other}").join(" ")
  live title = "Pin {index + 1}"

  <li>
    <a class="pinned" href={address.link_to(pin.glyph)} aria-label="Explore {pin.glyph}">
      <Glyph glyph={pin.glyph} class="kanji"/>
    </a>
    <p class="phrase">
      <b>{library.set.entry(pin.glyph)?.name() else "no longer in the set"}</b>
      " {pin.place.phrase}"
    </p>
    <button
      class="ghost small"
      aria-label="{@title}: one more"
      data-tip="I can see another of these"
      on.click={desk.pin(pin.glyph)}
    >
      "+1"
    </button>
    <button
      class="ghost icon small"
      aria-label="{@title}: take out"
      on.click={desk.unpin(index, pin)}
    >
      <Icon name={icons.x}/>
    </button>
    <div class="places" role="group" aria-label="{@title}: position">
      for place in Place.all {
        <button
          class="plain"
          aria-label="{@title}: {place.label}"
          aria-pressed={place == pin.place}
          on.click={desk.move_pin(index, pin, place)}
        >
          <PlaceIcon place={place}/>{place.label}
        </button>
      }
    </div>
    if not @variants.is_empty() {
      <label class="hint">
        <input
          type="checkbox"
          checked={pin.takes_variants}
          on.change={desk.allow_variants(index, pin, checked)}
        />
        <span>"Also match its linked form "<span lang="ja">{@variants}</span></span>
      </label>
    }
  </li>
}

fn candidates_phrase() -> Text { desk.candidates.size.with_noun("candidate", "candidates") }

view Candidates() {
  <p class="count" role="status">{candidates_phrase()}</p>
  if desk.candidates.is_empty() {
    <NoCandidates/>
  } else {
    <Lookalikes>
      view lists(cautioned) {
        <ul class="tiles candidates">
          for found in desk.candidates {
            <li><LookalikeTile glyph={found.glyph} cautioned={cautioned}/></li>
          }
        </ul>
      }
    </Lookalikes>
  }
}

view NoCandidates() {
  live loosened = desk.pins.map(pin => Pin { ..pin, place: :anywhere })
  live elsewhere = search(library.set.atlas, @loosened).size

  if @elsewhere > 0 {
    <p class="hint">"Nothing has these pieces in those positions."</p>
    if not desk.misses.any(miss => miss.suggestion.change == :allow_anywhere) {
      <button on.click={desk.forget_places()}>"Allow any position ({@elsewhere})"</button>
    }
  } else {
    <p class="hint">
      "Nothing in this set has a separate piece for every pin. Take one out, or try a shape that looks like it."
    </p>
  }
}

// With no other pins, a character is always among its own candidates, and a bare part never is.
fn leads_only_to_itself(part: NextPart) -> Bool {
  part.remaining == 1 and not library.set.atlas.shapes[part.glyph].is_only_a_part
}

view NextParts() {
  live parts = next_parts(library.set.atlas, desk.pins)
    .filter(part => not (desk.pins.is_empty() and leads_only_to_itself(part)))

  if @parts.is_empty() or desk.candidates.size == 1 { return }
  <h3>
    if desk.pins.is_empty() { "Common pieces first" } else { "What else can you see?" }
  </h3>
  <ul class="next-parts">
    for part in @parts {
      name = library.set.entry(part.glyph)?.name() else ""
      <li>
        <button
          class="plain"
          aria-label="Pin {part.glyph}"
          data-tip={name}
          on.click={desk.pin(part.glyph)}
        >
          <Glyph glyph={part.glyph} class="kanji"/>
          <small>"{part.remaining}"</small>
        </button>
      </li>
    }
  </ul>
  <p class="hint">"Each number is how many candidates that piece would leave."</p>
}

// On a narrow screen the board is far below the explorer, so this shows what a pin has done.
pub view PinSummary() {
  if desk.pins.is_empty() { return }
  <button class="primary summary" on.click={Window.scroll_to("pinboard")}>
    <Icon name={icons.pin}/>
    <span lang="ja">{desk.pins.map(pin => "{pin.glyph}").join(" ")}</span>
    <span>{candidates_phrase()}</span>
    if not desk.misses.is_empty() { <span class="lead">"See near misses"</span> }
  </button>
}
