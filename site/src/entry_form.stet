// The dialog in which a character is added to the set, changed or deleted.
import widgets/combobox
import widgets/dialog
import widgets/toasts
import ./characters { Entry }
import ./draft { EntryDraft, Field }
import ./form_state { FormState }
import ./library
import ./lookup { look_up }
import ./lookup_field { EntryOption }
import ./places { Layout }
import ./problems { Problem }
import ./set_file { read_glyph }

// The form that's open, as it was before she typed anything.
var opened: FormState? = none

pub fn begin_adding(glyph: Str) { @opened = FormState.adding(glyph) }

pub fn begin_changing(glyph: Char) {
  entry = library.set.entry(glyph) else return
  @opened = FormState.changing(entry)
}

pub view EntryDialog() {
  if @opened is some(start) { <EntryForm key={start.typed.glyph} start={start}/> }
}

view EntryForm(start: FormState) {
  var form = copy start
  var partner_lookup = ""
  var problem: Problem? = none
  live seen = @form.seen_entry()
  live title: Text = if @seen is none { "Add a character" } else { "Edit {@form.typed.glyph}" }

  fn save() {
    library.save(@form.typed.entry(), @seen) catch refused {
      handle_refusal(refused)
      return
    }

    if not library.is_unsaved {
      toasts.show("{@form.typed.glyph.trim()} is saved.", kind: :success)
    }

    @opened = none
  }

  fn delete(entry: Entry) {
    library.remove(entry) catch refused {
      handle_refusal(refused)
      return
    }

    offer_undo(entry)
    @opened = none
  }

  fn handle_refusal(refused: Problem) {
    if refused.is_out_of_date { @form.catch_up(library.set) }
    @problem = refused

    // If it were only just in view, at the bottom of the window, a toast could cover it.
    Window.scroll_to("refusal")
  }

  action close_unless_typed_in() {
    skip if running

    if (@form.typed == start.typed and @partner_lookup.is_empty()) or await confirm_discard() {
      @opened = none
    }
  }

  // A stray click or Escape mustn't throw away what's been typed. An AlertDialog ignores the click.
  <dialog.AlertDialog aria-label={@title} on.close={close_unless_typed_in()}>
    <FormWithSave has_clash={not @form.clashes.is_empty()} on.save={save()}>
      <h2>{@title}</h2>
      <Fields
        typed={edit @form.typed}
        partner_lookup={edit @partner_lookup}
        is_new={@seen is none}
        on.layout={@form.choose_layout(value)}
      />
      if @problem is some(refused) {
        <div class="alert danger" role="alert" id="refusal">
          <p>{refused.message}</p>
          if refused.is_out_of_date and @seen is some(entry) {
            <Clashes saved={EntryDraft.of(entry)} fields={@form.clashes}/>
          }
        </div>
      }
      view other_buttons() {
        if @seen is some(entry) {
          <button type="button" class="ghost delete" on.click={delete(entry)}>"Delete"</button>
        }
        <button type="button" on.click={@opened = none}>"Cancel"</button>
      }
    </FormWithSave>
  </dialog.AlertDialog>
}

// While there's a clash, a held Enter or a double click counts as one Save. Otherwise it would save
// again before she could read what that replaces.
view FormWithSave(has_clash: Bool, on.save, children: view(), other_buttons: view()) {
  <form
    on.submit={on.save()}
    on.keydown.enter={if has_clash and event.repeat { event.prevent_default() }}
  >
    children()
    <footer>
      other_buttons()
      <button
        class="primary"
        on.click={if has_clash and event.click_count > 1 { event.prevent_default() }}
      >
        "Save"
      </button>
    </footer>
  </form>
}

view Clashes(saved: EntryDraft, fields: [Field]) {
  if fields.is_empty() { return }
  <p>"If you save, yours will replace what another tab saved:"</p>
  <ul>
    for at, field in fields key at { <li>{saved.describe(field)}</li> }
  </ul>
}

view Fields(edit typed: EntryDraft, edit partner_lookup: Text, is_new: Bool, on.layout: Layout) {
  <div class="fields">
    <label>"Character" <input lang="ja" readonly={not is_new} value={edit @typed.glyph}/></label>
    <label>"Meaning" <input value={edit @typed.meaning}/></label>
    <label>"Readings" <input value={edit @typed.readings}/></label>
  </div>
  <label>
    "Layout"
    <select value={@typed.layout} on.change={on.layout(value)}>
      for layout in Layout.all {
        <option value={layout.name}>{layout.label}</option>
      }
    </select>
  </label>
  <div class="fields">
    for at, slot in @typed.layout.slots key at {
      <GlyphField label="The {slot.label} part" text={edit @typed.parts[at]}/>
    }
  </div>
  <GlyphField label="Variant form of" text={edit @typed.variant_of}/>
  <PartnersField partners={edit @typed.partners} lookup={edit @partner_lookup}/>
  <label>"Note" <input value={edit @typed.note}/></label>
  <label>
    <input type="checkbox" checked={edit @typed.is_only_a_part}/>"Only a part, so never a candidate"
  </label>
}

// She may not be able to type a part, so its meaning or its reading will find it too.
view GlyphField(label: Str, edit text: Text) {
  <label>
    {label}
    <combobox.Combobox
      placeholder="Look up"
      mode={:auto_highlight}
      no_options=""
      text={@text}
      options={look_up(library.set, @text)}
      on.input={@text = value}
      on.pick={@text = "{value.glyph}"}
    >
      view row(entry) { <EntryOption entry={entry}/> }
    </combobox.Combobox>
  </label>
}

// Whatever she leaves in the field becomes a chip too, so a mistake is refused and not dropped.
view PartnersField(edit partners: Set<Text>, edit lookup: Text) {
  <div class="partners-field">
    <label for="partners">"Easily mistaken for"</label>
    <combobox.MultiSelect
      id="partners"
      placeholder="Look up"
      allows_custom={true}
      no_options=""
      chosen={@partners.map(partner => option_for(partner))}
      options={look_up(library.set, @lookup).map(entry => option_for("{entry.glyph}"))}
      on.search={@lookup = value}
      on.change={@partners = Set.of(value.map(option => option.value))}
    >
      view row(option) {
        entry = library.set.entry(read_glyph(option.value) else return) else return
        <EntryOption entry={entry}/>
      }
      view chip(option) { <span class="kanji" lang="ja">{option.label}</span> }
    </combobox.MultiSelect>
  </div>
}

fn option_for(text: Str) -> combobox.Option { combobox.Option { value: text, label: text } }

fn confirm_discard() -> Bool {
  await dialog.confirm(
    "Throw away what you've typed?",
    accept: "Throw it away",
    decline: "Keep editing",
    is_destructive: true,
  )
}

action offer_undo(entry: Entry) {
  overlap if running

  // This is the last copy of the entry, so an Undo that's refused is offered again.
  var is_wanted = await toasts.show_with_button("{entry.glyph} is deleted.", "Undo")
  while is_wanted {
    library.save(entry, none) catch e {
      is_wanted = await toasts.show_with_button(e.message, "Undo", kind: :error, duration: 0s)
      continue
    }

    return
  }
}
