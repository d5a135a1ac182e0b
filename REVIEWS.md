# Reviews

## 2027-01-08, at 8477fea

### Bug: an invisible character lets a team take another's name
**Input.** Ann is on Foxes, and Bo is on Frogs. On the Teams screen, Bo edits his team's name and pastes either of these:
- `Foxes` and then U+2800, the blank Braille pattern.
- U+202E, the right-to-left override, and then `sexoF`.

**Right answer.** The board never has two teams that read "Foxes". NOTES.md says that no two teams or items share a name, and that invisible characters don't make a name different. `Foxes` with a zero-width space is refused, with "Another team has that name."

**What it did.** Both were saved, and in Chromium the standings then had "Foxes" twice, with only the mascots to tell them apart.
- With the first, the news read "Foxes took Longest leaf from Foxes with 41 cm." The host could also add `Longest leaf` and U+2800 beside `Longest leaf`.
- With the second, the rest of that line was drawn backward, with its figure, so that "41 cm" read "mc 14".

The scores stayed right. I found no other bug.

### For the owner to decide
I saw each of these. The rules allow them, but they could hurt someone.
1. **A second press of Start takes the time limit away.** Type 30 and click "Start the hunt". The field empties, and the button becomes "Set the time left". A click there 0.7 seconds later, or a second Enter after one second, leaves the hunt with no limit, and nothing asks or says so. A quick double click is safe.
2. **A host who plays can throw away a rival's claim for good.** Hana, on Foxes, moved herself to Frogs, withdrew their waiting 50 cm and moved back. No judge could then reinstate or measure it. It says "Withdrawn by Hana". So could a spare account that had picked Frogs before the start, which takes nobody's approval.
3. **A judge who plays can hand their own team an item.** Ann, on Foxes with 30 cm, measured Frogs' accepted 40 cm at 29 cm, and Foxes took the leaf.
4. **Anyone can take the host's or a judge's name.** Ann then renamed her account "Hana". That ruling now read "Judged by Hana", and the hunt had two Hanas. This weakens the check that NOTES.md relies on for the case above, that everyone sees who gave each ruling.
5. **Renaming changes old news.** After the host reworded the item and the team renamed itself, "Foxes took Longest leaf with 30 cm" read "Wolves took Widest stone with 30 cm". The leaves' claims counted for the stone.
6. **A dummy claim keeps a place in line.** Foxes entered 1 cm, which was rejected. Frogs then held the leaf with 40 cm. After time was up, a judge measured the rejected claim at 40 cm, and Foxes won the tie.

Two smaller things: searching the table of claims for "#2" finds nothing, though its row shows "#2", and at exactly 768 px wide the Judge link's count hangs at the bottom edge of the screen.

### What I tried
All of it was on the built server, by its calls or in Chromium.
- **Scoring:** 4,800 random steps by five people in 12 hunts, with ties, measurements, moves, removals, copies and changes of stage. The holders, marks and totals matched a model of my own, nobody ruled on a team that they'd played for, and each board was the same after the server was killed.
- **Copying:** as a stranger, an admin, a player before the start and someone who had just left. One request sent eight times at once. A reload and Back with a hunt picked, and a reload after it was deleted.
- **Figures:** commas and points in English, German and French browsers, Arabic digits, four decimals, and the limits.
- **Two things at once:** double clicks and taps on Accept, and another judge moving the queue under the pointer. An item moved, changed or removed under an open form. A player removed, and a judge stood down, with their screens open. A restart while the clock ran out.
- **Size and looks:** 60 items, 16 teams and 4,800 claims. The desk took 6 seconds to open with 2,880 waiting, and the board, the table and an item's screen under one. The table of claims fitted at 11 widths from 600 to 1280.
