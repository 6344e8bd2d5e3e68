// The whole set, as a table to search and edit.
import fields
import icons { Icon }
import extra/data_table { DataTable }
import ./address
import ./characters { Entry }
import ./entry_form { begin_adding, begin_changing }
import ./library
import ./set_actions { SetActions }
import ./set_file { read_glyph }

pub data SetRow {
  glyph: Text,
  meaning: Text,
  readings: Text,
  parts: Text,
  layout: Text,
  variant_of: Text,
}

pub SetRow is fields.Fields

fn row_of(entry: Entry) -> SetRow {
  SetRow {
    glyph: "{entry.glyph}",
    meaning: entry.name(),
    readings: entry.gloss.readings,
    parts: entry.shape.parts.map(part => "{part}").join(" "),
    layout: entry.shape.layout.label,
    variant_of: entry.shape.variant_of.map(other => "{other}") else "",
  }
}

pub view SetScreen() {
  live entries = library.set.entries()
  live part_count = @entries.count(entry => entry.shape.is_only_a_part)
  live columns = [
    data_table.column("glyph", "Character", sortable: false),
    data_table.column("meaning", "Meaning"),
    data_table.column("readings", "Readings"),
    data_table.column("parts", "Parts", sortable: false),
    data_table.column("layout", "Layout", filter: true, searchable: false),
    data_table.column("variant_of", "Variant of"),
    data_table.actions_column("Edit"),
  ]

  // The newest come first, so that one that's just been added is in sight.
  live table = data_table.table(@entries.reversed().map(row_of), row => row.glyph, @columns)

  <header>
    <hgroup>
      <h1>"The character set"</h1>
      <p>
        {(@entries.size - @part_count).with_noun("character", "characters")}
        " and {@part_count.with_noun("other part", "other parts")}. Your changes stay in this browser."
      </p>
    </hgroup>
    <div class="row">
      <SetActions/>
      <button class="primary" on.click={begin_adding("")}>
        <Icon name={icons.plus}/>"Add a character"
      </button>
    </div>
  </header>
  <DataTable table={@table} label="Characters">
    view cell(row, field) {
      glyph = read_glyph(row.glyph) else return
      match field {
        "glyph" => <a class="kanji" lang="ja" href={address.link_to(glyph)}>{row.glyph}</a>
        "parts" | "variant_of" => <span class="shapes" lang="ja">
          {@table.cell_text(row, field)}
        </span>
        "actions" => <button
          class="ghost icon"
          aria-label="Edit {glyph}"
          on.click={begin_changing(glyph)}
        >
          <Icon name={icons.pencil}/>
        </button>
        else => "{@table.cell_text(row, field)}"
      }
    }
  </DataTable>
}
