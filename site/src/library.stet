// The set of characters that the page is using.
import ./spare_font/install { install_spare_font }
import ./starter { starter_set }

pub var set = starter_set()

task cover_missing_glyphs { install_spare_font(@set.atlas) }
