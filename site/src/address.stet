// Where the reader is. It's all in the query string, so Back and bookmarks work on any host.
import router
import ./set_file { read_glyph }

// 林 has somewhere to go in all three directions.
const first_glyph = '林'

pub table Screen | label: Str {
  explore        | "Explore"
  study          | "Study list"
  set            | "Edit the set"
}

pub live screen = Screen.from_name(router.query("screen") else "") else :explore
pub live focus = read_glyph(router.query("at") else "") else first_glyph

pub fn link_to(glyph: Char) -> Href { "?at={glyph}" }

// The character comes along, so that the explorer is as she left it when she goes back.
pub fn screen_link(screen: Screen, glyph: Char) -> Href {
  if screen == :explore { link_to(glyph) } else { "?at={glyph}&screen={screen.name}" }
}

pub fn explore(glyph: Char) { router.push(link_to(glyph)) }
