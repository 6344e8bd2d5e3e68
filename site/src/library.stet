// The set of characters that the page is using.
import ./starter { starter_set }

pub var set = starter_set()
