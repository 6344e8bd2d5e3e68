# Reviews

## 2027-01-09, at c69acf9

Tried on the built page, in Chromium, on a device with no Japanese font: updates of both real earlier
starters and of sets that clash; two tabs on one entry; full and damaged storage; Undo; double clicks;
Download, Reset and opening the file twice; odd, cut and doubled files; the lookup; and 390 px.
For 600 random lots of pins, the candidates and the near misses' counts agreed with a separate model.
With 13,000 entries, the slowest step took about two seconds. No proved rule was seen to fail.

### Bugs, worst first

1. **A form that catches up undoes another tab's change to a part that she left alone.**
   - Input: open 俺's form in tab A, and change "The left part" to 人. In tab B, change 俺's "The bottom
     right part" to 申, and save. In A, press Save, which is refused as out of date, and then Save again.
   - Right: 俺 is 人, 大, 申. Rule 7 says that an edit can't undo another tab's, and that the form "fills
     in the fields that you left alone".
   - Seen: A's bottom right field still shows 电, and the second Save stores `two_right 人大电`. B's edit
     is gone, and A's form never showed it.
   - It also happens when she ends up changing no part at all. In A, on 森, choose "Three down", type 木
     as the bottom part, go back to "One over another", and write a note. In B, save 森 as one 木 over
     two. After A's two Saves, 森 is `stack 木林` again.
2. **With no Japanese font, an edit can make characters invisible, or draw them as others.**
   - Input: in the starter, set 寺's layout to "One piece", and save. Or add `母`, `同 | arch 冂口`,
     `甲 | overlay 日丨` and `血 | overlay 皿ノ`.
   - Right: each can be read. The spec shows an editable set as ordinary text, and README.md says that
     the spare font legibly draws any character that the device lacks. Failing that, the page should say
     that it can't draw one, since she identifies a character by its shape.
   - Seen, with no warning: 寺 is blank everywhere, and so are 時, 詩, 侍, 持, 待, 等 and 特, which she
     didn't edit. 母 and 同 are blank, as is 林 in the ticket's case 5. 甲, which has the same breakdown as
     the starter's 申 and 由, is drawn as a tall 田. 血 is 皿 with a slash right through it.
3. **A file with a loop can be refused for the wrong character and the wrong reason.**
   - Input: open a copy of starter.txt in which 木's line begins `木 | overlay 木一 | tree`.
   - Right: "木 would be inside itself", as the form says of a loop. That's the one line to mend.
   - Seen: "Nothing was changed. 禾 would have more than 24 pieces." 禾's line is correct and unchanged,
     and nothing points to 木.

### For the owner to decide

Each was seen, and could cost a reader something.

- **Should a few finer breakdowns block every update?** In the first starter, record 木 as 十 and 八, 十 as
  一 and 丨, 田 as 囗 around 十, 广 as 丶 over 厂, and 厶 as ノ and 丶. All are allowed, but the update is then
  refused whole, since "魔 would have more than 24 pieces". She gets none of the new entries until she gives
  up a breakdown, and the message names none of hers. Rule 18 says so, but the ticket has no such exception.
- **Should a form show what it's about to overwrite?** If two tabs change the same note, the later form
  says "Look it over", shows only its own text, and replaces the other's at the second Save.
- **Should a tab recover from a failed save?** If storage was full and another tab has saved since, the
  first tab saves nothing more, even with room, and doesn't see the other's edits. It does warn. But
  following its advice, to download, and then opening that file, loses the other tab's edits. The study
  list sticks in the same way, and has no download.
- **Should one pin replace a damaged study list?** With just its last character missing, every kept
  character goes from the page at the next pin. It warns first, and Limits says so.
- **Should taking pins out have an Undo?** "Next word" clears them with none, and a double click on a
  pin's × takes out the next pin too.
- **Should her own `#` comments in a file be kept?** They're dropped on opening, so a download lacks them.
- **Should the lookup take other spellings?** "kyo" finds 京, but "kyou" finds nothing, and nor does ねこ.
