import widgets/combobox
import ./address
import ./characters { Entry }
import ./library
import ./lookup { look_up }
import ./tiles { Glyph }

pub view LookupField() {
  var typed = ""
  live options = look_up(library.set, @typed)

  <combobox.Combobox
    aria-label="Start from a character that you know"
    placeholder="Start from one you know: tree, neko, 森"
    mode={:auto_highlight}
    no_options="Nothing in this set goes by that."
    text={@typed}
    options={@options}
    on.input={@typed = value}
    on.pick={
      @typed = ""
      address.explore(value.glyph)
    }
  >
    view row(entry) { <EntryOption entry={entry}/> }
  </combobox.Combobox>
}

pub view EntryOption(entry: Entry) {
  <span class="option">
    <Glyph glyph={entry.glyph} class="kanji"/>
    <span>{entry.name()}</span>
    <small>{entry.gloss.readings}</small>
  </span>
}
