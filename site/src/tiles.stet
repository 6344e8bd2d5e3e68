// The small things that every screen draws.
import ./address
import ./atlas { Piece }
import ./library
import ./places { Place }

// The language makes a browser choose the Japanese form of a character that Chinese shares.
pub view Glyph(glyph: Char, ...span) {<span lang="ja" ...>"{glyph}"</span>}

// Only Lookalikes makes one of these, so a list of tiles that leaves out the caution won't compile.
pub check Cautioned {}

// Characters that are listed together because of how they look.
pub view Lookalikes(lists: view(Cautioned)) {
  lists(Cautioned {})
  <p class="hint caution">"Sharing a shape doesn't show that characters share a meaning."</p>
}

pub view LookalikeTile(glyph: Char, cautioned: Cautioned, children: view()) {
  _ = cautioned  // Having one is all that's asked.

  <Tile glyph={glyph}>children()</Tile>
}

// A piece of the character in view, in the diagram under Step in, which has its own caution.
pub view PieceTile(piece: Piece, children: view()) {
  <Tile glyph={piece.glyph}>children()</Tile>
}

// A link to a character. `children` is a mark for its corner.
view Tile(glyph: Char, children: view()) {
  live name = library.set.entry(glyph)?.name() else ""

  <a class="tile" href={address.link_to(glyph)} title={@name} aria-label="{glyph} {@name}">
    <Glyph glyph={glyph} class="kanji"/>
    <small>{@name}</small>
    children()
  </a>
}

pub view Mark(children: view()) {
  <b class="mark">children()</b>
}

table shaded_area(place: Place) -> Literal {
  :anywhere => "M4 4h2v2H4zM10 4h2v2h-2zM7 7h2v2H7zM4 10h2v2H4zM10 10h2v2h-2z"
  :left     => "M1 1h7v14H1z"
  :right    => "M8 1h7v14H8z"
  :top      => "M1 1h14v7H1z"
  :bottom   => "M1 8h14v7H1z"
  :middle   => "M1 6h5V1h4v5h5v4h-5v5H6v-5H1z"
  :outside  => "M1 1h14v14H1zM4.5 4.5v7h7v-7z"
  :inside   => "M4.5 4.5h7v7h-7z"
}

pub view PlaceIcon(place: Place) {
  <svg class="place" viewBox="0 0 16 16" aria-hidden="true">
    <rect x="1" y="1" width="14" height="14" fill="none" stroke="currentColor"/>
    <path d={shaded_area(place)} fill="currentColor"/>
  </svg>
}
