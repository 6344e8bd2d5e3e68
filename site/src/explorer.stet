// One character, and the three ways to step away from it.
import icons { Icon }
import ./address
import ./atlas { Piece }
import ./characters { Entry }
import ./desk
import ./entry_form { begin_adding, begin_changing }
import ./library
import ./places { Slot, place_of }
import ./spare_font/supply { NoFontNote }
import ./steps { Depth, Holder, Neighbors }
import ./tiles { Cautioned, Glyph, LookalikeTile, Lookalikes, Mark, PieceTile, PlaceIcon }
import ./trail { extend_trail }

var trail = List<Char>()

task follow_the_reader {
  restart on address.focus

  extend_trail(edit @trail, address.focus)
}

// The pieces that answer the pins, if the character in view is a candidate.
live matched = desk.candidates.first_where(found => found.glyph == address.focus)?.pieces else []

pub view Explorer() {
  <div class="explorer">
    <Trail/>
    if library.set.entry(address.focus) is some(entry) {
      <div class="panel stage" key={entry.glyph}>
        <Portrait entry={entry}/>
        <StepIn entry={entry}/>
      </div>
      <Partners glyph={entry.glyph}/>
      <StepOut glyph={entry.glyph}/>
      <StepSideways entry={entry}/>
    } else {
      <section class="panel missing">
        <h1><Glyph glyph={address.focus}/>" isn't in this set"</h1>
        <NoFontNote glyph={address.focus}/>
        <p>"The set is a small one. Look up a character that you know, and start from there."</p>
        <p><button on.click={begin_adding("{address.focus}")}>"Add it to the set"</button></p>
      </section>
    }
  </div>
}

view Trail() {
  <nav class="trail" aria-label="Your path">
    <span class="hint">"Your path"</span>
    for glyph in @trail {
      <a href={address.link_to(glyph)} aria-current={if glyph == address.focus { "page" }}>
        <Glyph glyph={glyph}/>
      </a>
    }
    if library.set.has(address.focus) {
      <button class="ghost small" on.click={begin_changing(address.focus)}>
        <Icon name={icons.pencil}/>"Edit this entry"
      </button>
    }
  </nav>
}

view Portrait(entry: Entry) {
  live variants = library.set.atlas.variants_of(entry.glyph)

  <section class="portrait">
    <h1><Glyph glyph={entry.glyph} class="square"/></h1>
    <p class="meaning">{entry.name()}</p>
    <p class="readings">
      if entry.shape.is_only_a_part {
        "Only a part. That's a nickname for its shape."
      } else {
        {entry.gloss.readings}
      }
    </p>
    <NoFontNote glyph={entry.glyph}/>
    if not @variants.is_empty() {
      <p class="variants hint">
        "Linked variant form"
        for variant in @variants {
          <a href={address.link_to(variant)}><Glyph glyph={variant}/></a>
        }
      </p>
    }
    <div class="actions">
      <button class="primary" on.click={desk.pin(entry.glyph)}>
        <Icon name={icons.pin}/>"Pin this shape"
      </button>
      if not entry.shape.is_only_a_part { <KeepButton glyph={entry.glyph}/> }
    </div>
  </section>
}

view KeepButton(glyph: Char) {
  live is_kept = desk.kept.has(glyph)

  <button on.click={if @is_kept { desk.drop_kept(glyph) } else { desk.keep(glyph) }}>
    <Icon name={if @is_kept { icons.bookmark_check } else { icons.bookmark }}/>
    if @is_kept { "Kept for study" } else { "Keep for study" }
  </button>
}

view StepIn(entry: Entry) {
  <section class="step-in">
    <hgroup>
      <h2><Icon name={icons.zoom_in}/>"Step in"</h2>
      <p>"The shapes that it's drawn from. Their own meanings needn't add up to its meaning."</p>
    </hgroup>
    if entry.shape.parts.is_empty() {
      <p class="leaf">"This set doesn't take "<Glyph glyph={entry.glyph}/>" apart any further."</p>
    } else {
      <div class="branches"><Parts holder={Piece { glyph: entry.glyph, route: [] }}/></div>
    }
    if not entry.gloss.note.is_empty() { <p class="note">{entry.gloss.note}</p> }
  </section>
}

view Parts(holder: Piece) {
  shape = library.set.atlas.shapes.get(holder.glyph) else return

  if shape.parts.is_empty() { return }
  <ul>
    for slot in shape.layout.slots {
      glyph = shape.part_in(slot) else continue
      piece = Piece { glyph, route: copy holder.route + [slot] }
      <li><Branch piece={piece} slot={slot}/><Parts holder={piece}/></li>
    }
  </ul>
}

view Branch(piece: Piece, slot: Slot) {
  live place = place_of(piece.route)
  live pin_label = "Pin {piece.glyph} {@place.phrase}"

  <div class="piece" class.matched={@matched.has(piece)}>
    <span class="slot"><PlaceIcon place={place_of([slot])}/>{slot.label}</span>
    <PieceTile piece={piece}>
      if @matched.has(piece) { <Mark><Icon name={icons.check}/></Mark> }
    </PieceTile>
    <button
      class="plain"
      aria-label={@pin_label}
      data-tip={@pin_label}
      on.click={desk.pin(piece.glyph, place: @place)}
    >
      <Icon name={icons.pin}/>
    </button>
  </div>
}

view Partners(glyph: Char) {
  live partners = library.set.partners_in_order(glyph)

  if @partners.is_empty() { return }
  <section class="panel partners">
    <h2><Icon name={icons.glasses}/>"Easily mistaken for"</h2>
    <Lookalikes>
      view lists(cautioned) {
        <ul class="tiles">
          for partner in @partners {
            <li><LookalikeTile glyph={partner} cautioned={cautioned}/></li>
          }
        </ul>
      }
    </Lookalikes>
  </section>
}

view StepOut(glyph: Char) {
  live holders = steps.holders(library.set.atlas, glyph)

  <section class="panel step-out">
    <hgroup>
      <h2><Icon name={icons.zoom_out}/>"Step out"</h2>
      <p>"Characters that have "<Glyph glyph={glyph}/>" somewhere inside them."</p>
    </hgroup>
    if @holders.is_empty() {
      <p class="leaf">"Nothing in this set holds it."</p>
    } else {
      <Lookalikes>
        view lists(cautioned) { <HolderGroups holders={@holders} cautioned={cautioned}/> }
      </Lookalikes>
    }
  </section>
}

view HolderGroups(holders: [Holder], cautioned: Cautioned) {
  for depth in Depth.all {
    group = holders.filter(holder => holder.depth == depth)
    if group.is_empty() { continue }
    <h3>{depth.heading}</h3>
    <ul class="tiles {depth.name}">
      for holder in group {
        <li>
          <LookalikeTile glyph={holder.glyph} cautioned={cautioned}>
            if holder.count > 1 { <Mark>"×{holder.count}"</Mark> }
          </LookalikeTile>
        </li>
      }
    </ul>
  }
}

view StepSideways(entry: Entry) {
  live groups = steps.sideways(library.set.atlas, entry.glyph)

  <section class="panel step-sideways">
    <hgroup>
      <h2><Icon name={icons.move_horizontal}/>"Step sideways"</h2>
      <p>"Characters that differ in just one place, or have the same parts placed differently."</p>
    </hgroup>
    if entry.shape.parts.is_empty() {
      <p class="leaf">"It's all one piece, so there's no part to change."</p>
    } else if @groups.is_empty() {
      <p class="leaf">"Nothing in this set differs from it by just one part."</p>
    } else {
      <Lookalikes>
        view lists(cautioned) {
          for group in @groups {
            <NeighborGroup group={group} cautioned={cautioned}/>
          }
        }
      </Lookalikes>
    }
  </section>
}

view NeighborGroup(group: Neighbors, cautioned: Cautioned) {
  <h3>
    if group.difference is :within(slot) { <PlaceIcon place={place_of([slot])}/> }
    {group.difference.heading()}
  </h3>
  <ul class="tiles">
    for glyph in group.glyphs {
      <li><LookalikeTile glyph={glyph} cautioned={cautioned}/></li>
    }
  </ul>
}
