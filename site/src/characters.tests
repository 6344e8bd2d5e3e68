import ./places { Layout }
import ./set_file { read_set, write_set }

const sample = "森 | stack 木林\n林 | beside 木木\n木\n人\n*亻 |||| 人"

fn remove_glyph(edit set: Characters, glyph: Char) { set.remove(set.entry(glyph) else return) }

test "a change to a part reaches everything that holds it" {
  var set = read_set(sample)
  changed = Entry { glyph: '林', shape: Shape { layout: :beside, parts: ['亻', '木'] } }
  set.save(changed, set.entry('林'))
  expect set.atlas.pieces_of('森').map(piece => piece.glyph) == ['森', '木', '林', '亻', '木']
}

test "a loop is blamed on the entry that made it" {
  var set = read_set(sample)
  looped = Entry { glyph: '木', shape: Shape { layout: :beside, parts: ['人', '林'] } }
  expect set.save(looped, set.entry('木')) fails Flaw.inside_itself('木')
}

test "a loop is refused as a loop, even if there are 24 pieces on the way round it" {
  var set = read_set("木\n一 | beside 木木\n二 | stack3 一一一\n三 | stack 二二")
  looped = Entry { glyph: '木', shape: Shape { layout: :beside3, parts: ['三', '三', '三'] } }
  expect set.save(looped, set.entry('木')) fails Flaw.inside_itself('木')
}

test "a shape can be removed only once nothing holds it or links to it" {
  var set = read_set(sample)
  expect remove_glyph(edit set, '林') fails Refusal.still_used('林', '森')
  expect remove_glyph(edit set, '人') fails Refusal.still_used('人', '亻')
  for glyph in ['森', '林', '亻', '人'] { remove_glyph(edit set, glyph) }
  expect set.entries() == [Entry { glyph: '木' }]
}

// With so few glyphs, edits often name each other. They're mostly sound, so that sets grow deep.
const glyphs: List<Char> = ['一', '二', '三', '四', '𠮟']

type Pick = Int where 0 <= it < 5

type Edit =
  | save(glyph: Pick, layout: Layout, parts: [Pick; 3], variant_of: Pick?, is_only_a_part: Bool)
  | build_on_the_last(glyph: Pick, layout: Layout)
  | remove(glyph: Pick)

// It counts down from the character, and gives up deeper than a set without loops can go.
fn model_size(model: [Entry], glyph: Char, depth: Int) -> Int {
  entry = model.first_where(it => it.glyph == glyph) else return 1000
  if depth > glyphs.size { return 1000 }
  1 + entry.shape.parts.sum(part => model_size(model, part, depth + 1))
}

fn model_is_sound(model: [Entry]) -> Bool {
  model.all(entry => {
    link = entry.shape.variant_of
    model_size(model, entry.glyph, 0) <= 24
      and (link is none or model.any(other => other != entry and link == other.glyph))
  })
}

fn entry_for(change: Edit, meaning: Words) -> Entry {
  gloss = Gloss { meaning }
  match change {
    :save(glyph, layout, picks, link, is_only_a_part) => {
      parts = picks[..layout.slots.size].map(pick => glyphs[pick])
      variant_of = link.map(pick => glyphs[pick])
      Entry {
        glyph: glyphs[glyph],
        shape: Shape { layout, parts, variant_of, is_only_a_part },
        gloss,
      }
    }
    :build_on_the_last(glyph, layout) => {
      parts = layout.slots.map(_ => glyphs[max(glyph - 1, 0)])
      Entry { glyph: glyphs[glyph], shape: Shape { layout, parts }, gloss }
    }
    :remove(glyph) => Entry { glyph: glyphs[glyph] }
  }
}

// As on the page, the set is read from its text before each edit, and written again after it.
test "any run of edits agrees with a plain list, and outlasts being saved" (changes: List<Edit>) {
  var model = glyphs.map(glyph => Entry { glyph })
  var text = write_set(Characters.of(model))
  for turn, change in changes {
    entry = entry_for(change, "edit {turn}")
    var wanted = copy model
    match (change, model.find_where(it => it.glyph == entry.glyph)) {
      (:remove(_), _) => wanted.retain(it => it.glyph != entry.glyph)
      (_, some(at)) => wanted[at] = entry
      (_, none) => wanted.push(entry)
    }

    var set = read_set(text), is_accepted = true
    {
      if change is :remove(_) {
        remove_glyph(edit set, entry.glyph)
      } else {
        set.save(entry, set.entry(entry.glyph))
      }
    } catch _ {
      is_accepted = false
    }

    expect is_accepted == model_is_sound(wanted)
    if is_accepted { model = wanted }
    text = write_set(set)
    expect read_set(text).entries() == model
  }
}

// Each of two tabs has a form, which holds an entry as it was when it was last opened.
type FormStep = open(Pick) | toggle_pair(Pick) | delete | undo

test "two tabs' edits to pairs agree with a plain list of pairs" (steps: List<(Bool, FormStep)>) {
  var text = write_set(Characters.of(glyphs.map(glyph => Entry { glyph })))
  var present = copy glyphs, pairs = List<(Char, Char)>(), deleted = List<Entry>()
  var forms = [Entry { glyph: glyphs[0] }, Entry { glyph: glyphs[1] }]
  for (is_second, step) in steps {
    var set = read_set(text)
    seen = copy forms[Int(is_second)]
    is_fresh = present.has(seen.glyph)
      and glyphs.all(other => seen.partners.has(other) == pairs.has((seen.glyph, other)))
    match step {
      :open(pick) => forms[Int(is_second)] = set.entry(glyphs[pick]) else continue
      :toggle_pair(pick) => {
        other = glyphs[pick]
        var entry = copy seen
        if not entry.partners.swap_remove(other) { entry.partners.add(other) }
        is_allowed = is_fresh and other != seen.glyph and present.has(other)
        expect is_done(() => set.save(entry, seen)) == is_allowed
        if is_allowed {
          both_ways = [(seen.glyph, other), (other, seen.glyph)]
          pairs.retain(pair => not both_ways.has(pair))
          if entry.partners.has(other) { pairs.extend(both_ways) }
          forms[Int(is_second)] = entry
        }
      }
      :delete => {
        expect is_done(() => set.remove(seen)) == is_fresh
        if is_fresh {
          present.retain(glyph => glyph != seen.glyph)
          pairs.retain(((a, b)) => a != seen.glyph and b != seen.glyph)
          deleted.push(seen)
        }
      }
      :undo => {
        if deleted.is_empty() { continue }
        entry = deleted.remove(0)
        is_allowed = entry.partners.all(other => present.has(other))
        expect is_done(() => set.save(entry, none)) == is_allowed
        if is_allowed {
          present.push(entry.glyph)
          for other in entry.partners { pairs.extend([(entry.glyph, other), (other, entry.glyph)]) }
        } else {
          deleted.push(entry)
        }
      }
    }

    text = write_set(set)
    expect read_set(text).entries() == set.entries()
    for glyph in glyphs {
      expect set.partners_in_order(glyph) == present.filter(other => pairs.has((glyph, other)))
    }
  }
}

fn is_done(change: fn() fails Flaw | Refusal) -> Bool {
  change() catch _ { return false }
  true
}
