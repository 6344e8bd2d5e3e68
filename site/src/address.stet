// Where the reader is. It's all in the query string, so Back and bookmarks work on any host.
import router
import ./set_file { read_glyph }

// 林 has somewhere to go in all three directions.
const first_glyph = '林'

pub live focus = read_glyph(router.query("at") else "") else first_glyph

pub fn link_to(glyph: Char) -> Href { "?at={glyph}" }
