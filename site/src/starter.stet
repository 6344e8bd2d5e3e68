import ./characters { Characters }
import ./set_file { read_set }

const starter_text: Str = embed "starter.txt"

pub fn starter_set() -> Characters {
  read_set(starter_text) catch _ { panic("a test reads the starter set") }
}
