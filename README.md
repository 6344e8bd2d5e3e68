# Characters Inside Characters

A web page for identifying a Japanese character that you can't pronounce or type, from the pieces of
it that you recognize. It has no server. It's written in Stet, whose pages are experimental, and it
has only been tried in Chromium.

    stet run --watch    # serves it at http://127.0.0.1:8080
    stet prove          # proves the claims
    stet test           # runs the tests, some of them in Chromium
    stet release        # writes the site to site/dist, which works from any folder

## Using it

- **Explore.** Look up a character that you know by its meaning or reading, or paste it. Step *in* to
  its parts, *out* to the characters that hold it, or *sideways* to those that differ in one place or
  have the same parts.
- **Pin** the pieces that you can make out, up to six, and say where each one is. The candidates
  narrow as you go, and the page offers the pieces that would narrow them further. In case you've
  misread one, *near misses* show what changing a single pin would find. The manga panel has words to
  practice on.
- **Study.** Each part that you pin joins your study list, along with the characters that you keep.
  Cover the answers to test yourself.
- **Edit the set.** Add, change or delete entries, link variant forms, pair shapes that are easily
  mistaken, and download or open the set as text. Pins, the study list and edits are kept in your
  browser. Once you've edited the set, you keep your own copy until you press Reset, and *Update from
  the starter* adds what it lacks. Escape asks before it closes a form that you've typed in.
  A deletion can be undone for ten seconds, and an Undo that's refused is offered again.

## The rules that it keeps

1. **Parts are found at any depth.** 木 finds 魔, where it's inside 林, inside 麻.
2. **Number counts.** Each pin needs a piece of its own, so two trees never match one. A piece inside
   a pinned one isn't counted again, so 林 and 木 together need three trees.
3. **A position is judged against the whole character.** The 木 of 想 is both at the top and on the
   left, though it can answer only one pin. The 古 of 湖 is in the middle.
4. **A wrap places its parts in both directions.** The wrapper is outside and what it wraps is inside.
   They're also in the positions below, and so are the pieces inside either one, at any depth.

   | Layout | The wrapper is mainly | and also | What it wraps is mainly | and also |
   |-|-|-|-|-|
   | Wrapped from top left (店) | top | left | bottom | right |
   | Wrapped from top right (可) | top | right | bottom | left |
   | Wrapped from bottom left (道) | left | bottom | right | top |
   | Under an arch (聞) | top | nothing more | bottom | middle, across |

   A piece gains an "also" only if it has no main position in that direction, across or up and down.
   So the 口 of 若 is on the right, while the 口 of 何 is on the right and not on the left. If several
   wraps would add different positions in one direction, it gains only the middle, as the 林 of 魔
   does. The pin buttons under Step in go by main positions alone.
5. **Variants match only where the data links them.** 人 matches 亻, and never 入. A link works both
   ways, links aren't chained, and each pin can turn them off.
6. **A shared shape is never offered as proof of a shared meaning.** Lists of lookalikes say so, near
   misses and partners among them. A bare part has a nickname in quotes, and notes point out some of
   the shapes that mislead.
7. **An edit can't break the set.** One is refused if it names a missing part or variant, links a
   shape to itself, puts a character inside itself, gives one more than 24 pieces counting itself, or
   deletes a shape that another uses. In a file, a form or an update, a loop is refused as a loop, and
   the character that's named is inside itself. Nor can an edit undo another tab's: if the entry has
   changed since the form was opened, the form says so, fills in the fields that you left alone, and waits
   for you to try again.
   - Each part is a field of its own. But where either tab has changed the layout, the layout and its
     parts are one field.
   - A part that you typed for a layout which you then left is no change, so going back to the saved layout
     brings back its parts as you had them. Nor is a space at either end of a field a change.
   - Where you both changed one field to different things, the form keeps yours. The refusal names the
     field and shows what's saved in it, which your next Save replaces. A double click or a held Enter
     counts as one Save.
8. **The set is replaced, reset or updated only after a yes.** If the saved set can't be read, the page
   says so and uses the starter. Download then gives the damaged text, to mend and open again, and edits
   are refused until you open a file or press Reset.
9. **Trouble with storage is never hidden.** Every screen has a warning for as long as the set or the
   study list can't be read, or has changes that the browser wouldn't save.
10. **A step sideways always leads back.** Each entry is listed once, none lists itself, and no heading
    appears twice. Steps go by an entry's own parts, not those deeper down, and a linked form is a
    different part. There are three kinds:
    - *The same parts, as many of each,* in any layout or order, as in 未 and 末. These go first. An
      entry with no parts has none.
    - *The same layout, with one part changed,* as in 時 and 持.
    - *Two parts and three,* where the same part is the whole left, right, top or bottom of both. The
      step goes under the opposite side, so 保 is under 休's "A different right", or under "A different
      middle" if both ends are shared. Wraps, boxes and "Drawn through each other" have no whole side.
11. **A pin with no position never wipes one off the study list.** A part's first pin makes its card.
    After that, the card's position is set by a new pin that has one, or by any of a pin's position
    buttons, "Anywhere" included. Turning a pin's linked forms on or off doesn't move the card.
12. **The starter only gains pieces.** Pins that found a character in the first starter still find it. The
    one exception is 田 at the top, for 重, 動, 種 and 働: 重 is 千 over 里, so that 田 is in the middle.
    A set that a reader has saved stays as she saved it, until she updates or resets it. An update leaves
    its 重 as it was.
13. **Easily mistaken shapes come in pairs.** A pair works both ways, isn't chained, and isn't a variant
    link. A shape may have several *partners*, which its page lists in the order of the set's entries.
    - Either shape's form adds or removes a pair. Pairing a shape with itself or a missing one is refused.
    - Deleting a shape removes its pairs, and Undo restores them. If a partner has been deleted too, the
      Undo is refused and offered again, as it is for a missing part.
    - No edit undoes another tab's change to a pair. A form that catches up (rule 7) keeps just the pairs
      that you added or removed in it, and takes the rest from the set, even if the entry was deleted.
    - In the set's text, a seventh field lists a shape's partners, run together. Naming a pair on either
      line, or both, makes one pair. Older files and saved sets open with no pairs.
14. **A near miss changes one pin.** The kinds come in this order, each in the pins' order and then the
    partners'. The last two are offered only when there are no candidates.
    - *Try 衤 for 礻* swaps the shape for one of its own partners, and keeps the pin's position and its
      setting for linked forms. The study list counts that as a new pin, and the old shape's card stays.
    - *Allow 古 anywhere* drops the pin's position, and leaves the study list alone. "Allow any position"
      is offered only if it would help and none of these does.
    - *Take out 寸* removes the pin, if it isn't the only one, and leaves the study list alone.

    Identical pins get one lot of suggestions, which change the first. Labels that would be alike add
    their pin's number, as in "Take out 木 (pin 2)".
15. **A suggestion keeps its word.** It says how many characters it would find that aren't candidates now,
    and shows the first five. One that finds none is left out. Pressing it changes that pin in place and
    no other, or does nothing if another tab has changed that pin.
16. **A near miss never passes for a match.** Pairs change no candidate, count, next piece or step, and a
    near miss that you keep isn't noted as found by your pins.
17. **It works on a phone,** 390 px wide. The floating count says when there are near misses, each position
    button has a visible word, and every starter diagram fits the width. So do the five buttons of "Edit
    the set", and the update's question. Whenever a form is refused, its reason comes into view, however
    you sent it.
18. **An update from the starter loses nothing of yours.** What you wrote is still there, pins that found
    a character still find it, and your pins and study list are left alone. It does three things:
    - It adds each starter entry that your set lacks, even one that you deleted, just as the starter has
      it. These go after your entries, in the starter's order.
    - Where your set leaves an entry in one piece and the starter takes it apart, yours gets the starter's
      layout and parts. It gets the starter's note too, if it has none.
    - It adds each starter pair that your set lacks.

    Rule 7 comes first. If your breakdowns and the starter's would together put a character inside itself,
    or give one more than 24 pieces, the whole update is refused before it asks, and names that character.
19. **An update does just what its question counted,** as in "Add 19 entries, take 6 apart and add 15
    pairs?" A count of zero is left out. Straight afterward there's nothing left to update, and with nothing
    to update the button is disabled. If another tab changes which entries or pairs it would touch while
    the question is open, a yes changes nothing, and says why. Any other edit from that tab is kept.
20. **No entry, pin or card is ever blank,** even on a device with no Japanese font. A character that the
    device has is left to the device. Of the rest:
    - Each one in the starter, its notes or the page's own wording is drawn, and looks the same whatever
      you do to your set.
    - One of your own is drawn from its parts. It can't be if it's in one piece or "Drawn through each
      other", if its wrapper isn't one that the starter uses, or if a part of it can't be drawn.
    - An entry, pin or card that can't be drawn gets a ring of dashes, which is still text that you can
      copy. Its page and its card say that this device has no font for it, and give its code, such as U+6BCD.

### Proved, for any set and any pins

The proofs cover the code that works out answers and makes changes. What's around that code is only tested:
reading your clicks, typing and files, drawing the answers, and saving your work and reading it back. That
the page never crashes or hangs is only tested too.

**Pieces and positions** (atlas.stet, places.stet, position_rules.stet)

- A character's list of pieces has everything that its parts lead to, at any depth, once each, and
  nothing else.
- Two pieces count as separate just when neither is the other or lies inside it.
- A piece is mainly on a side just when it reaches that edge of the character and not the opposite
  one, and in the middle when it reaches neither of two opposite edges. It's inside if anything wraps
  it, and otherwise outside if it's in a wrapper. The edges come from a small picture of each layout,
  which is written by hand, apart from the code's own table.
- A piece gains just what rule 4's "also" columns add, and loses no position. None is both left and
  right, both top and bottom, or both outside and inside.
- A piece's pin button gets one of its main positions, and "anywhere" only if it has none.

**Searching** (search.stet, search_rules.stet)

- The search returns exactly the characters in which each pin can have a separate piece that fits it,
  once each, with the fewest pieces first. A part at any depth is found, and another pin never adds a
  candidate.
- No piece counts for two pins. Pinning one part several times finds only characters that have that
  many of it and its linked forms, and pinning it twice, anywhere, finds all that have two.
- A pin accepts a different shape only if it allows variants and one of the two entries names the other.
- The next parts are exactly those that would leave a candidate if they were pinned anywhere. Each
  one's number is how many the search would then find, and the largest comes first.

**Stepping** (steps.stet)

- Stepping out lists exactly the other entries that hold the shape or a linked form of it, once each,
  with how many they hold and under the right heading. 老 and the 耂 inside it count as one. That the
  search finds the character for just that many pins is only tested.
- Stepping sideways lists exactly rule 10's three kinds of step, each under its heading, with the same
  parts first. No heading appears twice, no entry is listed twice, and none lists itself.
- If one entry lists another sideways, that one lists it too, under the same heading.

Searching and stepping are never given meanings or pairs, so changing only an entry's words or pairs can't
change what they find.

**Near misses** (near_misses.stet, notebook.stet)

- The suggestions are exactly those that rule 14 allows and that would find something new. Their order
  and labels, and that none is offered twice, are only tested.
- Each one lists exactly the characters that would be candidates after it and aren't now, once each. So
  no match is called a near miss. Their order is only tested.
- Following one gives just the pins that it was counted for, if the pins are still the same. It changes
  its own pin in place and no other, and changes nothing if that pin is no longer the one you saw.

**Editing** (atlas.stet, loops.stet, characters.stet, pairs.stet, draft.stet, app.stet)

- Every set is *sound*: each part and linked variant exists, no shape is linked to itself or inside itself,
  none has more than 24 pieces, and each pair works both ways and joins two different shapes that exist.
- When a set's shapes are refused for a loop, too many pieces, a missing part or a bad link, the character
  that's named really has that flaw, and a loop is given ahead of the other three. Other reasons, such as
  a bad line or partner, are only tested, and may be given ahead of a loop.
- In a set that you open, two shapes are paired just when either one's entry names the other.
- Saving or deleting an entry is refused if it has changed since the form last read it. Adding one is
  refused if it's there already.
- Otherwise, saving succeeds just when the set would still be sound. So rewording an entry, or adding a
  shape with no parts, link or pair, isn't refused. Deleting one succeeds just when no other has it as a
  part or names it as a variant.
- Saving or deleting leaves the other entries as they were, but for their pairs with this one, and changes
  nothing if it's refused. Saving adds or removes only the pairs that you added or removed in the form.
- When a form catches up with another tab (rule 7), each field that you changed stays as you have it, and
  every other takes what's saved. It takes each pair that the other tab changed, and leaves the rest.
- It then picks out, to show you, each field in which saving would replace that change. It picks no other,
  but for one that it picked last time and that still differs from what's saved. That it catches up whenever
  it should, how it shows those fields, and going back to the saved layout are only tested.
- Nothing on any screen replaces, resets or updates the set unless it asked a question and got a yes.
  This assumes Stet's experimental model of a page. What the question says is only tested, and so is that
  storing a single edit, which needs no yes, keeps the rest of the set and leaves a damaged one alone.

**Updating,** from any starter (update.stet, pairs.stet)

- Every entry keeps its meaning, readings, link and pairs, and whether it's only a part. It keeps its note
  and its breakdown too, if it had them. Any pins that found a character still find it.
- What's counted is just the entries that the set lacks, those that it leaves in one piece and the starter
  takes apart, and the pairs that it lacks, once each. That the question shows those counts is only tested.
- An update makes just those changes, as rule 18 gives them, and then there's nothing left to update.
- It's refused just when the changes to make are no longer those that were counted, or would leave the set
  unsound. Then nothing changes, and a character that the refusal names really has that flaw.

**The study list** (notebook.stet)

- A part that's pinned is then on the study list, as is a character that's kept.
- A new pin with a position sets its card's, and so does moving a pin. A new pin with none, or turning
  linked forms on or off, leaves a card that's there as it was. Only moving a pin can turn a card's
  position into "anywhere". That just the position buttons move a pin is only tested.
- A swap does to the list just what a new pin would, and the other two suggestions leave it alone.
- Moving or taking out one pin works just when it's still the one that you saw, and changes no other pin.
  "Clear pins", "Next word" and "Allow any position" act on all the pins, with no such check.
- Only removing a card takes anything off the list, and it takes just that one. This doesn't cover a saved
  list that can't be read (see Limits).
- A change to one card leaves the other cards alone. Keeping, removing or restoring one leaves the pins alone.

### Checked by the compiler

- A lookalike's tile can only be drawn inside the view that adds rule 6's caution (tiles.stet). The
  diagram under Step in has a sentence of its own.
- Only eight functions write to the browser's storage, and app.stet names them.

### Only tested

- That before anything is pinned, the page doesn't offer a character that would lead only to itself.
- That no screen lists characters without the caution in some other way. The test goes over every
  screen, and names each place that needs none. Nicknames' quotes and the notes are tested too.
- The text format, and that a sound file is accepted. Runs of edits are compared with a plain list,
  through the saved text, and every character that the form accepts is read back.
- Storage, Undo, and two tabs at once. That an update leaves the pins and the study list alone.
- That a near miss which you keep has no pins noted, and when "Allow any position" is offered.
- Rule 17, in Chromium. Of the starter's diagrams, the test draws one for each width that they can have.
- Rule 12, against the first starter, which first_starter.txt records.
- That the lookup finds each entry by its names, the order of the tiles under Step out and Step
  sideways, which of two main positions a pin button prefers, the words of each heading and refusal,
  and the practice panel.
- Rule 20. The tests draw sets at random, and read back the strokes that the browser is given. That it
  then paints them was checked by eye.

The positions, the search, the near misses, updates and two tabs' edits to pairs are also compared with
plain models.

### Not checked

The starter set has 520 characters and 66 other parts. It was written from memory, so a reading, a
breakdown or a note may be wrong. It gives one or two readings for each character, in Latin letters. A
search sees only the parts that the set records.
Five katakana, ナ, ク, ヨ, ノ and メ, stand in for parts that few fonts have. The tops of 鳥 and 馬 have no
character of their own, so they're recorded as the nearest shapes, 白 and 王, over the stroke ㇉.

Nothing bounds a search's time. Six pins can take a few seconds on a made-up character that has one
part fourteen times. Each change that's tried for a near miss is one more search. On a made-up set of
20,000 entries that's about 40 ms, so there a pin with 200 partners takes some eight seconds.

## Limits

- The starter set hasn't been checked against a dictionary.
- An update is all or nothing, and brings no correction to a word, link or breakdown that a set has already.
- A damaged study list can't be recovered from the page. It warns, and the next pin starts a new list.
  The browser keeps the first damaged text under `notebook.unread`, which the page never shows.
- A browser that's killed can lose its last minute of saves, and a reload loses a form that's half typed.
- With no Japanese font, other text that you type or open may be blank: a character in a note, a meaning, a
  field or a refusal, unless it's also in the starter, your set, your pins or your study list.
- "Clear pins" and "Next word" clear the pins with no Undo. The parts stay on the study list.

## How it's made

The rules are in the files named above, in site/src, which have no vars or views. The starter set is
site/src/starter.txt. library.stet and desk.stet hold what's saved, and each view has its styles beside it.

Characters are ordinary text, in the device's own Japanese font. Where the device lacks one of them,
site/src/spare_font draws it from simple strokes and layouts (rule 20), and makes a font of those
as the page loads. They're legible, but no model for handwriting. The machine that this was built on
has no Japanese font, so the page has only been seen in that spare one.

It uses Stet's look, icons, data table, combobox, dialogs, toasts and tooltips. It leaves these:

- **tree_view** is an outline whose branches open and close. A character's parts are few, and are
  clearer as a diagram that's always open.
- **tabs** switches panels in place. The three screens are links, so that Back and bookmarks work.
- **MultiSelect** leaves a chosen option out of its list, but a part may be pinned twice. So it's used
  for a shape's partners, and not for the pins.
