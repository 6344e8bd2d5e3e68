# Reviews

## 2027-01-09, at c69acf9

Tried on the built page, in Chromium, on a device with no Japanese font: updates of both real earlier
starters and of sets that clash; two tabs on one entry; full and damaged storage; Undo; double clicks;
Download, Reset and opening the file twice; odd, cut and doubled files; the lookup; and 390 px.
For 600 random lots of pins, the candidates and the near misses' counts agreed with a separate model.
With 13,000 entries, the slowest step took about two seconds. No proved rule was seen to fail.

### Bugs, worst first

1. **A form that catches up undoes another tab's change to a part that she left alone.**
   - Input: open 俺's form in tab A, and change "The left part" to 人. In tab B, change 俺's "The bottom
     right part" to 申, and save. In A, press Save, which is refused as out of date, and then Save again.
   - Right: 俺 is 人, 大, 申. Rule 7 says that an edit can't undo another tab's, and that the form "fills
     in the fields that you left alone".
   - Seen: A's bottom right field still shows 电, and the second Save stores `two_right 人大电`. B's edit
     is gone, and A's form never showed it.
   - It also happens when she ends up changing no part at all. In A, on 森, choose "Three down", type 木
     as the bottom part, go back to "One over another", and write a note. In B, save 森 as one 木 over
     two. After A's two Saves, 森 is `stack 木林` again.
2. **With no Japanese font, an edit can make characters invisible, or draw them as others.**
   - Input: in the starter, set 寺's layout to "One piece", and save. Or add `母`, `同 | arch 冂口`,
     `甲 | overlay 日丨` and `血 | overlay 皿ノ`.
   - Right: each can be read. The spec shows an editable set as ordinary text, and README.md says that
     the spare font legibly draws any character that the device lacks. Failing that, the page should say
     that it can't draw one, since she identifies a character by its shape.
   - Seen, with no warning: 寺 is blank everywhere, and so are 時, 詩, 侍, 持, 待, 等 and 特, which she
     didn't edit. 母 and 同 are blank, as is 林 in the ticket's case 5. 甲, which has the same breakdown as
     the starter's 申 and 由, is drawn as a tall 田. 血 is 皿 with a slash right through it.
3. **A file with a loop can be refused for the wrong character and the wrong reason.**
   - Input: open a copy of starter.txt in which 木's line begins `木 | overlay 木一 | tree`.
   - Right: "木 would be inside itself", as the form says of a loop. That's the one line to mend.
   - Seen: "Nothing was changed. 禾 would have more than 24 pieces." 禾's line is correct and unchanged,
     and nothing points to 木.

### For the owner to decide

Each was seen, and could cost a reader something.

- **Should a few finer breakdowns block every update?** In the first starter, record 木 as 十 and 八, 十 as
  一 and 丨, 田 as 囗 around 十, 广 as 丶 over 厂, and 厶 as ノ and 丶. All are allowed, but the update is then
  refused whole, since "魔 would have more than 24 pieces". She gets none of the new entries until she gives
  up a breakdown, and the message names none of hers. Rule 18 says so, but the ticket has no such exception.
- **Should a form show what it's about to overwrite?** If two tabs change the same note, the later form
  says "Look it over", shows only its own text, and replaces the other's at the second Save.
- **Should a tab recover from a failed save?** If storage was full and another tab has saved since, the
  first tab saves nothing more, even with room, and doesn't see the other's edits. It does warn. But
  following its advice, to download, and then opening that file, loses the other tab's edits. The study
  list sticks in the same way, and has no download.
- **Should one pin replace a damaged study list?** With just its last character missing, every kept
  character goes from the page at the next pin. It warns first, and Limits says so.
- **Should taking pins out have an Undo?** "Next word" clears them with none, and a double click on a
  pin's × takes out the next pin too.
- **Should her own `#` comments in a file be kept?** They're dropped on opening, so a download lacks them.
- **Should the lookup take other spellings?** "kyo" finds 京, but "kyou" finds nothing, and nor does ねこ.

## 2027-01-09, a second look, at faba492

The code is as it was for the review above, so its three bugs stand. This one looked elsewhere, on the built
page, in Chromium, with no Japanese font. It tried positions against the characters' real shapes; all 586
drawings, by eye; the study list, the practice words and the table; the keyboard, touch and a simulated input
method; Back and odd addresses; 𠮟 and other odd text; blocked and cleared storage; and a killed browser.

For every starter entry, the diagram's pieces, the partners, Step out and Step sideways agreed with a separate
model. So did the next parts and their counts, for 200 lots of pins. Every entry's page fit 390 px. The slowest
search tried, six pins on a character with fourteen 木, took half a second. No claim was seen to fail.

### Bugs, worst first

All three are small. None loses anything that's saved.

1. **The 田 in the middle of 重 is found at the top, and not in the middle.**
   - Input: in the starter, pin 禾 on the left and 田 in the middle. Or pin 田 in the middle alone.
   - Right: 種 for the first, and 重, 動 and 種 among the second's. Rule 3 judges a position against the whole
     character, and that 田 has two strokes above it and 土 below, as the page itself draws it. The like 田
     of 童 is found in the middle.
   - Seen: "0 candidates. Nothing has these pieces in those positions." The second finds 魚 菓 童 瞳 鯨 魔 鐘 働.
     田 at the top finds all three, and their pin buttons say "Pin 田 at the top". A near miss does offer 種.
2. **On a phone, a form can be refused with nothing to show for it.**
   - Input: in a window of 390 by 664, about what a phone's browser leaves, press "Add a character". Type 杏
     and the meaning "apricot", and press Enter in that field.
   - Right: she sees why it wasn't saved, as she does after tapping Save. Rule 17 says that it works on a phone.
   - Seen: nothing in view changes. "Choose one character for the left part." is wholly below the dialog's
     bottom edge, until she scrolls there. In a window 750 px high, it shows.
3. **With no Japanese font, a character that isn't an entry is blank, even in the unedited starter.** The
   earlier bug 2 is about entries, so mending just that would leave this.
   - Input: with nothing saved, look up "moon". Or add `𠮟 | beside 口七`, keep it for study, and Reset.
   - Right: 月's note shows 肉, and her card still shows 𠮟, as it did before the Reset. README.md says that
     the spare font draws what the device lacks, and Reset's question says "Your study list stays."
   - Seen: the note reads "this shape began as   , flesh." The card is an empty square beside "This is no
     longer in the set.", so she can't tell what she kept. What's typed in the form's Character field is
     blank too, if it's new.

### For the owner to decide

Each was seen, and could cost a reader something.

- **Should a wrapper that fills the bottom or the right be found there?** ⺮ at the top with 門 at the bottom
  finds nothing, since 簡's 門 counts as in the middle. It's the same for 大 at the top with 丁 at the bottom
  (奇), and 言 on the left with 辶 on the right (謎). That follows rule 4, but a reader who describes these
  correctly loses them. README.md's "reaches that edge" is true of its pictures here, and not of the character.
- **Should a stroke that's "drawn through" have a position of its own?** ノ at the top misses 白, 自 and 千,
  and 丶 at the top misses 犬 and 良. ノ at the bottom finds 百 and 首, where it's near the top.
- **Should the starter take more apart?** 亠 at the top with 日 at the bottom misses 音, 人 over 心 misses 念,
  and 土 over 日 misses 者, since 立, 今 and 耂 are in one piece. No near miss leads to them. Yet 亠 finds 京,
  and 人 finds 合, so she can't guess which will work.
- **Should the lookup put an exact meaning first?** With Enter, "sun" goes to 寸 (inch), "bird" to 隹, and
  "person", "heart" and "hand" to 亻, 忄 and 扌. The form's part fields list them in that order too.
- **Should it take other codes for the same character?** Pasting ⽊ (U+2F4A), as copying from a PDF can give,
  or 神 as U+FA19, finds nothing.
- **Should "+1" keep the pin's setting for linked forms?** Pin 心, turn its linked form off, and press +1, "I
  can see another of these". It finds 憶, which has one 心 and a 忄, since the new pin has them on.
- **Should "Cover the answers" last?** After she follows a card's link and goes Back, every answer shows.
- **Should Delete ask first?** An entry and her note on it go at one press, and a reload takes away the Undo.
- **Is it acceptable that a killed browser loses saves?** An edit and a pin made 15 seconds before the kill
  were gone, with no warning, though the page had said "is saved". Limits says so.
- **Should the page open from a disk?** The spec says "no server", and README.md "works from any folder". It
  works from a folder on a web host, but the file itself says "This page doesn't run from a file."
