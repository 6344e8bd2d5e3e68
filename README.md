# Characters Inside Characters

This web page helps you identify a Japanese character that you can't pronounce or type, from the pieces
of it that you recognize. It runs in your browser, and keeps your work there. It's written in Stet, whose
pages are experimental, and it has only been tried in Chromium.

To start it, run the first of these commands in this folder, and open http://127.0.0.1:8080.

    stet run --watch    # serves the page
    stet prove          # proves the claims
    stet test           # runs the tests, some of them in Chromium
    stet release        # writes the site to site/dist, to put in any folder of a web host

## Identify a character

Say that you meet 魔 in a manga. You can make out two trees, 木, and a field, 田.

1. Under "Pieces you recognize", press 木 to *pin* it. The page lists 66 *candidates*, which are the
   characters that have what you've pinned.
2. Press "+1" on that pin, since you can see two trees. That leaves 10.
3. Under "What else can you see?", press 田. That leaves 魔.
4. Press 魔 to learn that it means "demon, magic", and is read MA. "Keep for study" puts it on your study list.

You can also look up a character that you know by its meaning or reading, or paste it. From there, step *in*
to its parts, *out* to the characters that hold it, or *sideways* to those that differ in one place or have
the same parts. The manga panel has words to practice on.

The "Study list" has a *card* for each shape that you've pinned and each character that you've kept, and can
cover the answers to test you. "Edit the set" adds, changes and deletes the characters that the page knows.

## The words used here

- The *set* is all that the page knows, with an *entry* for each shape. An entry has a *layout*, such as
  "Side by side", and the *parts* that fill it. The parts of 林 are 木 and 木.
- The *starter* is the set that the page comes with. It has 520 characters, and 66 shapes that are only parts.
- A *piece* is a character itself, one of its parts, or a part of those, at any depth.
- A *pin* is a shape that you say you can see. You can have up to six, and give each a position, such as "Left".
- A *linked form* is a variant that the set records as another way to write a shape, as 亻 is for 人.
- A *partner* is a shape that's easily mistaken for another, as 入 is for 人. The two make a *pair*.
- A *near miss* is a character that you would find by changing one pin, in case you've misread that piece.

## Write a set of your own

Save these lines as a UTF-8 text file. Under "Edit the set", choose "Open a file" and then "Use the file". The
page then has 4 characters and 1 other part. "Download" writes the set in the same format, and "Reset" brings
back the starter.

```
# character | layout and parts | meaning | readings | variant of | note | easily mistaken for
木 | | tree | MOKU, ki
人 | | person | JIN, hito | | | 入
入 | | enter | NYŪ, hairu
*亻 | | standing person | | 人
休 | beside 亻木 | rest | KYŪ, yasumu | | It's always written with 亻.
```

Each line is one entry, and may stop early. Each shape that it names needs a line too, above or below. A star
marks a shape that's only a part, and so never a candidate. A line that begins with # is a comment.

The last field lists partners, run together. Naming a pair on either line, or both, makes one pair. Older
files and saved sets lack that field, and open with no pairs.

An entry in one piece has no layout. For the others, write one of these names, a space, and the parts.

| Layouts | Their parts, in order |
|-|-|
| `beside`, `beside3` | Two or three, from the left |
| `stack`, `stack3` | Two or three, from the top |
| `two_below`, `two_above` | Three in two rows, from the top and then from the left |
| `two_left`, `two_right` | Three in two columns, from the left and then from the top |
| `box` (国), `arch` (聞), `roof` (店), `hook` (可), `sled` (道) | The wrapper, and then what it wraps |
| `overlay` | Two that are drawn through each other |

## How far to trust it

The code that works out answers and makes changes is proved, for any set and any pins. That covers positions,
searches, steps, near misses, edits, updates and the study list, as [What's proved](#whats-proved) spells out.

What's around that code is only tested: reading your clicks, typing and files, drawing the answers, and saving
your work and reading it back. That the page never crashes or hangs is only tested too.

The starter was written from memory, and hasn't been checked against a dictionary. So a reading, a breakdown
or a note may be wrong.

## Limits

- The starter gives one or two readings for each character, in Latin letters. The lookup finds "neko" and "kyo",
  but nothing for ねこ or "kyou".
- A search sees only the parts and positions that the set records, so some fair descriptions find nothing. ⺮ at
  the top with 門 at the bottom misses 簡, whose 門 counts as in the middle.
- Five katakana, ナ, ク, ヨ, ノ and メ, stand in for parts that few fonts have. The tops of 鳥 and 馬 have no
  character of their own, so they're recorded as 白 and 王, over the stroke ㇉.
- "+1" makes a pin with linked forms on, even if the first has them off.
- "Clear pins" and "Next word" clear the pins with no Undo, though the cards stay.
- "Cover the answers" lasts only until you leave the study list.
- A file's comments are dropped when it's opened, so a download lacks them.
- An update is all or nothing, and brings no correction to a word, link or breakdown that a set has already.
- After a failed save, a tab may save nothing more, if another tab has saved since. It does warn you.
- A browser that's killed can lose its last minute of saves, and a reload loses a form that's half typed.
- A damaged study list can't be recovered from the page. It warns, and the next pin starts a new list. The
  browser keeps the first damaged text under `notebook.unread`, which the page never shows.
- With no Japanese font, a character in a note, a meaning, a field or a refusal may be blank, unless it's also
  in the starter, your set, your pins or your study list.
- Nothing bounds a search's time. Six pins can take a few seconds on a made-up character that has one part
  fourteen times. With 20,000 entries, the near misses of a pin with 200 partners take some eight seconds.
- The page has to be served, and doesn't open from a disk. Any host for plain files will do.

## The rules that it keeps

### Searching and stepping

1. **Parts are found at any depth.** 木 finds 魔, where it's inside 林, inside 麻.
2. **Number counts.** Each pin needs a piece of its own, so two trees never match one. A piece inside a pinned
   one isn't counted again, so 林 and 木 together need three trees.
3. **A position is judged against the whole character.** The 木 of 想 is both at the top and on the left, though
   it can answer only one pin. The 古 of 湖 is in the middle.
4. **A wrap places its parts in both directions.** The wrapper is outside and what it wraps is inside. They're
   also in the positions below, and so are the pieces inside either one, at any depth.

   | Layout | The wrapper is mainly | and also | What it wraps is mainly | and also |
   |-|-|-|-|-|
   | Wrapped from top left (店) | top | left | bottom | right |
   | Wrapped from top right (可) | top | right | bottom | left |
   | Wrapped from bottom left (道) | left | bottom | right | top |
   | Under an arch (聞) | top | nothing more | bottom | middle, across |

   A piece gains an "also" only if it has no main position in that direction, across or up and down. So the 口
   of 若 is on the right, while the 口 of 何 is on the right and not on the left. If several wraps would add
   different positions in one direction, it gains only the middle, as the 林 of 魔 does. The pin buttons under
   Step in go by main positions alone.
5. **Variants match only where the set links them.** 人 matches 亻, and never 入. A link works both ways, links
   aren't chained, and each pin can turn them off.
6. **A shared shape is never offered as proof of a shared meaning.** Lists of lookalikes say so, near misses and
   partners among them. A shape that's only a part has a nickname in quotes, and notes point out some of the
   shapes that mislead.
7. **A step sideways always leads back.** Each entry is listed once, none lists itself, and no heading appears
   twice. Steps go by an entry's own parts, not those deeper down, and a linked form is a different part. There
   are three kinds:
   - Two entries have the same parts, as many of each, in any layout or order, as 未 and 末 do. These go first,
     and an entry with no parts has none.
   - They have the same layout with one part changed, as 時 and 持 do.
   - One has two parts and the other three, and the same part is the whole left, right, top or bottom of both.
     The step goes under the opposite side, so 保 is under 休's "A different right", or under "A different middle"
     if both ends are shared. Wraps, boxes and "Drawn through each other" have no whole side.

### Near misses and the study list

8. **Easily mistaken shapes come in pairs.** A pair works both ways, isn't chained, and isn't a link. Either
   shape's form adds or removes it. A shape's page lists its partners in the order of the set's entries.
9. **A suggestion changes one pin, in place.** The kinds come in this order, each in the pins' order and then the
   partners'. The last two are offered only when there are no candidates.
   - "Try 衤 for 礻" swaps the shape for one of its own partners, and keeps the pin's position and its setting
     for linked forms.
   - "Allow 古 anywhere" drops the pin's position. "Allow any position" is offered only if it would help and none
     of these does.
   - "Take out 寸" removes the pin, if it isn't the only one.

   Identical pins get one lot of suggestions, which change the first. Labels that would be alike add their pin's
   number, as in "Take out 木 (pin 2)".
10. **A suggestion keeps its word.** It says how many characters it would find that aren't candidates now, and
    shows the first five. One that finds none is left out.
11. **A near miss never passes for a match.** Pairs change no candidate, count, next piece or step, and a near
    miss that you keep isn't noted as found by your pins.
12. **A card keeps its position until you choose another.** A shape's first pin makes its card. After that, the
    position is set by a new pin that has one, or by any of a pin's position buttons, "Anywhere" included. A swap
    counts as a new pin, and the old shape's card stays. The other suggestions leave the study list alone, and
    turning linked forms on or off doesn't move a card.

### Changing the set

13. **The set is always sound.** A form, a file or an update is refused if it would name a missing shape, link or
    pair a shape with itself, put a character inside itself, or give one more than 24 pieces, counting itself. So
    is deleting a shape that another has as a part or names as a variant. A loop is refused as a loop, and the
    character that's named is inside itself. If your breakdowns and the starter's clash in such a way, the whole
    update is refused before it asks, and names the character.
14. **A form holds on to what you've typed.** Escape asks before it closes one that you've typed in. Going
    back to the saved layout brings back its parts as you had them.
15. **A deletion can be undone for ten seconds.** Deleting a shape removes its pairs, and Undo restores them. If a
    part or a partner has been deleted too, the Undo is refused. An Undo that's refused is offered again.
16. **An edit, a suggestion or an update doesn't undo another tab's work.**
    - If an entry has changed since its form was opened, the form says so, and *catches up*: it fills in the
      fields that you left alone, and waits for you to try again. A space at either end of a field is no change,
      and nor is a part that you typed for a layout which you then left.
    - Each part is a field of its own. But where either tab has changed the layout, the layout and its parts are
      one field.
    - Where you both changed one field to different things, the form keeps yours. It names the field and shows
      what's saved in it, which your next Save replaces. A double click or a held Enter counts as one Save.
    - The form keeps just the pairs that you added or removed in it, and takes the rest from the set, even if the
      entry was deleted.
    - A suggestion does nothing if another tab has changed its pin.
    - If another tab changes which entries or pairs an update would touch while its question is open, a yes
      changes nothing, and says why. Any other edit from that tab is kept.
17. **Your set is replaced, reset or updated only after a yes.** Once you've edited the set, you keep your own
    copy until you press Reset, and a change to the starter doesn't touch it.
18. **"Update from the starter" loses nothing of yours.** What you wrote is still there, pins that found a
    character still find it, and your pins and study list are left alone. It does three things:
    - It adds each starter entry that your set lacks, even one that you deleted, just as the starter has it. These
      go after your entries, in the starter's order.
    - Where your set leaves an entry in one piece and the starter takes it apart, yours gets the starter's layout
      and parts. It gets the starter's note too, if it has none.
    - It adds each starter pair that your set lacks.
19. **An update does just what its question counted,** as in "Add 19 entries, take 6 apart and add 15 pairs?" A
    count of zero is left out. Afterward there's nothing left to update. With nothing to update, the button is disabled.
20. **The starter only gains pieces.** Pins that found a character in the first starter still find it. The one
    exception is 田 at the top, for 重, 動, 種 and 働, since 重 is now 千 over 里, with that 田 in the middle. An
    update leaves a saved set's 重 as it was.

### On your device

21. **Trouble with storage is never hidden.** Every screen has a warning for as long as the set or the study list
    can't be read, or has changes that the browser wouldn't save.
22. **A saved set that can't be read is kept for you to mend.** The page uses the starter, Download gives the
    damaged text, and edits are refused until you open a file or press Reset.
23. **It works on a phone that's 390 px wide.** The floating count says when there are near misses, and each
    position button has a visible word. Every starter diagram fits the width, as do the five buttons of "Edit the
    set" and the update's question. Whenever a form is refused, its reason comes into view, however you sent it.
24. **No entry, pin or card is ever blank,** even with no Japanese font. A character that the device has is left
    to the device.
    - Any other in the starter, its notes or the page's own wording is drawn, and looks the same whatever you do
      to your set.
    - One of your own is drawn from its parts. It can't be if it's in one piece or "Drawn through each other", if
      its wrapper wraps nothing in the starter, or if a part of it can't be drawn.
    - An entry, pin or card that can't be drawn gets a ring of dashes, which is still text that you can copy. Its
      page and its card say that this device has no font for it, and give its code, such as U+6BCD.

## What's proved

The claims stand beside the code, in the files named here, and give the details.

- **Pieces** (atlas.stet, places.stet). A character's pieces are all that its parts lead to, once each. Two are
  separate just when neither is the other or lies inside it.
- **Positions** (places.stet, position_rules.stet). A piece's main positions agree with a small picture of each
  layout, written by hand. It gains just what rule 4's "also" columns add, and is never in two opposite positions.
  Its pin button gets a main position, and "anywhere" only if it has none.
- **Searching** (search.stet, search_rules.stet). The candidates are exactly the characters in which each pin can
  have a separate piece that fits it, once each, with the fewest pieces first. Another pin never adds one, and a
  different shape fits only through a link that the pin allows. The pieces to pin next are exactly those that would
  leave a candidate if they were pinned anywhere, with the right numbers, largest first.
- **Stepping** (steps.stet). Stepping out lists exactly the other entries that hold the shape or a linked form, once
  each, with the right counts and headings. 老 and the 耂 inside it count as one. Stepping sideways follows rule 7.
  Changing only words or pairs can't change a search or a step.
- **Near misses** (near_misses.stet, notebook.stet). The suggestions are exactly those of rule 9's three kinds that
  are allowed and would find something new, and each lists exactly what's new. Following one changes just its own
  pin, or nothing if that's no longer the pin that you saw.
- **Sound sets** (atlas.stet, loops.stet, characters.stet, pairs.stet). No set has any of rule 13's flaws, and every
  pair works both ways. An opened set has just the pairs that its entries name. A character that's blamed for a
  loop, too many pieces, a missing part or a bad link really has that flaw. A loop is given ahead of the other three.
- **Edits** (characters.stet). Saving or deleting succeeds just when the entry is as the form last read it and the
  set would stay sound. A refusal changes nothing. Other entries stay as they were, but for their pairs with this
  one, and saving changes only the pairs that you did.
- **Catching up** (catch_up.stet). Each field that you changed stays, and every other takes what's saved, as does
  each pair that the other tab changed. The form picks out just the fields in which saving would replace the other
  tab's change, and those picked last time that still differ.
- **Updates,** from any starter (update.stet, pairs.stet). An update counts and makes just rule 18's changes, and
  leaves nothing to update. What you wrote stays, and pins that found a character still find it. It's refused just
  when its changes are no longer those that were counted, or would leave the set unsound, and then nothing changes.
- **The study list** (notebook.stet). What you pin or keep is then on the list, and a card's position follows rule
  12. Only removing a card takes it off a list that can be read, and a change to one card leaves the others alone.
  Moving or taking out one pin works just when it's still the one that you saw, and changes no other. "Clear pins",
  "Next word" and "Allow any position" have no such check.
- **Asking first** (app.stet). Nothing replaces, resets or updates the set unless it asked a question and got a yes.
  This assumes Stet's experimental model of a page.

The compiler also checks that a lookalike's tile is drawn only with rule 6's caution (tiles.stet), and that only the
eight functions named in app.stet write to storage.

## What's only tested

These lie close to a proof, but are only tested.

- Tests check the lookup, the order of the tiles under each step, and that Step out's counts agree with a search. They
  check which main position a pin button prefers, and which pieces are left out before anything is pinned.
- They check the suggestions' order and labels, the order of their characters, and that none is offered twice. They
  check when "Allow any position" is offered, and that a kept near miss has no pins noted.
- They check that a form catches up whenever it should, how it shows a clash, and rules 14 and 15.
- They check the text format, and the refusal of a bad line or partner, which may be given ahead of a loop. They check
  that storing one edit keeps the rest of the set, and rules 21 and 22.
- They check that an update shows its counts and leaves the pins and study list alone, and that just the position
  buttons move a pin.
- They check the page's wording, and that no screen lists lookalikes without the caution.
- They check rule 20 against first_starter.txt, and rule 23 in Chromium, with one diagram of each width. For rule 24
  they read back the strokes that the browser is given. That it paints them was checked by eye.

Positions, searches, near misses, updates and runs of edits are also compared with plain models.

## How it's made

The code is in site/src, and app.stet is the place to start. The proved rules are in files that have no vars or
views, as are the form's (form_state.stet), the file format (set_file.stet) and the words of the set's refusals
(problems.stet). library.stet and desk.stet hold what's saved, and the starter is starter.txt.

Styles and tests sit beside their code, and the tests share the helpers in reader.tests and samples.tests. Spec
functions, the layouts' pictures and the tests' plain models repeat the code on purpose, so keep them apart from it.

Characters are ordinary text, in the device's own Japanese font. Where the device lacks one, spare_font/supply.stet
has it drawn from simple strokes, and makes a font of those. They're legible, but no model for handwriting. The page
has only been seen in that spare font, since the machine that it was built on has no Japanese one.

It uses Stet's look, icons, data table, combobox, dialogs, toasts and tooltips. It leaves these:

- **tree_view** is an outline whose branches open and close. A character's parts are few, and are clearer as a
  diagram that's always open.
- **tabs** switches panels in place. The three screens are links, so that Back and bookmarks work.
- **MultiSelect** leaves a chosen option out of its list, but a part may be pinned twice. So it's used for a
  shape's partners, and not for the pins.
