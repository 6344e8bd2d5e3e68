// The changes to one pin that would find something new, set apart from the candidates.
import ./desk
import ./near_misses { LabelRun, NearMiss }
import ./tiles { Cautioned, Glyph, LookalikeTile, Lookalikes }

const max_shown = 5

pub view NearMissList() {
  if desk.misses.is_empty() { return }
  <section class="near-misses">
    <hgroup>
      <h3>"Near misses"</h3>
      <p>"These don't match your pins. They would if you changed one."</p>
    </hgroup>
    <Lookalikes>
      view lists(cautioned) {
        for miss in desk.misses {
          <Offer miss={miss} cautioned={cautioned}/>
        }
      }
    </Lookalikes>
  </section>
}

view Offer(miss: NearMiss, cautioned: Cautioned) {
  <div class="suggestion">
    <button on.click={desk.follow(miss.suggestion)}>
      <Label runs={miss.suggestion.label_among(desk.misses)}/>
    </button>
    <span class="gain">"{miss.gained.size} new"</span>
  </div>
  <ul class="tiles">
    for glyph in miss.gained.first_items(max_shown) {
      <li><LookalikeTile glyph={glyph} cautioned={cautioned}/></li>
    }
  </ul>
}

// The shapes are drawn large, since two that are easily mistaken may differ by one small stroke.
view Label(runs: [LabelRun]) {
  <span>
    for at, run in runs key at {
      match run {
        :words(words) => "{words}"
        :shape(glyph) => <Glyph glyph={glyph} class="shape"/>
      }
    }
  </span>
}
