# Reviews

## 2027-01-08, at 8477fea

### Bug: an invisible character lets a team take another's name
**Input.** Ann is on Foxes, and Bo is on Frogs. On the Teams screen, Bo edits his team's name and pastes either of these:
- `Foxes` and then U+2800, the blank Braille pattern.
- U+202E, the right-to-left override, and then `sexoF`.

**Right answer.** The board never has two teams that read "Foxes". NOTES.md says that no two teams or items share a name, and that invisible characters don't make a name different. `Foxes` with a zero-width space is refused, with "Another team has that name."

**What it did.** Both were saved, and in Chromium the standings then had "Foxes" twice, with only the mascots to tell them apart.
- With the first, the news read "Foxes took Longest leaf from Foxes with 41 cm." The host could also add `Longest leaf` and U+2800 beside `Longest leaf`.
- With the second, the rest of that line was drawn backward, with its figure, so that "41 cm" read "mc 14".

The scores stayed right. I found no other bug.

### For the owner to decide
I saw each of these. The rules allow them, but they could hurt someone.
1. **A second press of Start takes the time limit away.** Type 30 and click "Start the hunt". The field empties, and the button becomes "Set the time left". A click there 0.7 seconds later, or a second Enter after one second, leaves the hunt with no limit, and nothing asks or says so. A quick double click is safe.
2. **A host who plays can throw away a rival's claim for good.** Hana, on Foxes, moved herself to Frogs, withdrew their waiting 50 cm and moved back. No judge could then reinstate or measure it. It says "Withdrawn by Hana". So could a spare account that had picked Frogs before the start, which takes nobody's approval.
3. **A judge who plays can hand their own team an item.** Ann, on Foxes with 30 cm, measured Frogs' accepted 40 cm at 29 cm, and Foxes took the leaf.
4. **Anyone can take the host's or a judge's name.** Ann then renamed her account "Hana". That ruling now read "Judged by Hana", and the hunt had two Hanas. This weakens the check that NOTES.md relies on for the case above, that everyone sees who gave each ruling.
5. **Renaming changes old news.** After the host reworded the item and the team renamed itself, "Foxes took Longest leaf with 30 cm" read "Wolves took Widest stone with 30 cm". The leaves' claims counted for the stone.
6. **A dummy claim keeps a place in line.** Foxes entered 1 cm, which was rejected. Frogs then held the leaf with 40 cm. After time was up, a judge measured the rejected claim at 40 cm, and Foxes won the tie.

Two smaller things: searching the table of claims for "#2" finds nothing, though its row shows "#2", and at exactly 768 px wide the Judge link's count hangs at the bottom edge of the screen.

### What I tried
All of it was on the built server, by its calls or in Chromium.
- **Scoring:** 4,800 random steps by five people in 12 hunts, with ties, measurements, moves, removals, copies and changes of stage. The holders, marks and totals matched a model of my own, nobody ruled on a team that they'd played for, and each board was the same after the server was killed.
- **Copying:** as a stranger, an admin, a player before the start and someone who had just left. One request sent eight times at once. A reload and Back with a hunt picked, and a reload after it was deleted.
- **Figures:** commas and points in English, German and French browsers, Arabic digits, four decimals, and the limits.
- **Two things at once:** double clicks and taps on Accept, and another judge moving the queue under the pointer. An item moved, changed or removed under an open form. A player removed, and a judge stood down, with their screens open. A restart while the clock ran out.
- **Size and looks:** 60 items, 16 teams and 4,800 claims. The desk took 6 seconds to open with 2,880 waiting, and the board, the table and an item's screen under one. The table of claims fitted at 11 widths from 600 to 1280.

## 2027-01-08, a second look, at 00a03c0
The code is as it was for the review above, so its findings still stand. I found three small bugs. None of them changes a score or loses data.

### Bug: on a narrow phone, the host can't see an item's unit
**Input.** At 320 px wide, the host opens Host, presses "Add an item" and types `cm` as the unit.

**Right answer.** The field shows "cm", under a label that can be read. The unit can't be changed once the item has a claim, so the host needs to see it.

**What it did.** The Points field covered part of the Unit field, their labels were drawn over each other, and none of what was typed showed. At 344 px there's room for one letter, and at 360 px for three. At 320 px the site's name also wraps and spills out of the top bar.

### Bug: an item that's named in Hebrew or Arabic scrambles a judge's figures
**Input.** The host adds `המקום הקר` ("the cold place"), in °C. Foxes enter −5. A judge accepts it, and then presses Strike on the desk.

**Right answer.** The form and "Latest rulings" show the figure as "−5 °C", as the desk's tile of a waiting claim does.

**What it did.** Both drew it, from left to right, as "5−", a colon, the item's name, and then "°C from Foxes". So the minus was after the digit, and the name came between the figure and its unit. With `أطول ورقة` and 34 cm, "Latest rulings" began "#1 34", with the figure beside the claim's number. Unlike the override in the first review, this takes only ordinary letters.

### Bug: two names that look different are refused as the same
**Input.** Start a team called `Team` and the emoji of England's flag, and then one called `Team` and Scotland's flag.

**Right answer.** Both are saved. They look different, and NOTES.md only sets aside case, extra spaces and invisible characters.

**What it did.** The second was refused with "Another team has that name.", with the two different flags on the screen.

### For the owner to decide
I saw each of these. The rules allow them, but they could hurt someone.
1. **One account can shut a team out for the rest of the hunt.** A spare account picked Frogs before the start, and then entered and withdrew 300 claims, which took a script 3 seconds. The host removed it, but Bo's first claim was still refused with "Your team has entered 300 claims, which is the limit."
2. **One slip in the host's menu bars a judge for good.** After the start, Hana chose "Move to Foxes" for Jo, a judge, and at once took Jo off again. Nothing asked first, though the Join button does. Jo could then no longer rule on Foxes.
3. **Staff can stop a hunt's host in the middle of it.** Bo, who was staff and on Frogs, disabled Hana's account with one click. Only she could stop the hunt or appoint a judge, and the Teams screen still showed her as its host and judge. NOTES.md says that staff get nothing inside a hunt.
4. **A phone whose clock is slow shows time that isn't there.** With one that was five minutes slow, the countdown read 5:05, and seven seconds later the page said "Time's up". NOTES.md allows it, but nothing tells the player.
5. **A claim can go to a team that its author didn't expect.** Ann typed a claim as a Fox, the host moved her to Frogs, and she sent it. It was saved for Frogs. The form names no team, and didn't change.
6. **A judge can play under a second account,** as README.md says. One that joined after the start began its own team with nobody's approval, and the judge accepted its claim.

Two smaller things:
- After a long outage, "The change that this page was checking on was saved after all" stays until it's dismissed. It was still there, in the form, when a later claim failed with "That didn't get through, and wasn't saved."
- A team can be named with just U+3164, which draws nothing.

### What I tried
All of it was on the built server, by its calls or in Chromium, and held apart from what's above.
- **Accounts:** joining with an address that's taken or invited, odd addresses, a reload while waiting for the code, a reset link after a change of password, and staff acting on an invited admin. A session that ended under a half-typed claim, followed by a sign-in as the same person, and as another.
- **Saved data:** hunts from two older releases (c144244 and 33499f0) kept their scores, news and one reason. A page that was open across the upgrade asked for a reload, and going back to the old release was refused. A second server on the same folder was refused, as was a journal that was missing or had a changed byte. One that was cut in half started with the earlier claims, and said so in the log.
- **The network:** a lost reply and then a 45-second outage saved the claim once. Also a claim that never arrived, rulings that came 6 seconds late, and plain http under a local network's name.
- **The page:** two tabs editing one item, reordering the list and judging by keyboard, the table's search and its filter by a name with punctuation, made-up addresses, HTML in names, and figures such as `1 1/2` and `5'6`.
- **A crowd:** 300 players each asking for the board once a second, with 60 items and 1,500 claims. A ruling reached another phone in 0.3 seconds. "Your hunts" opened in under 2 seconds with 3,000 hunts.

I couldn't try out/backup, since `stet deploy docker` needs a tool that this copy of Stet doesn't have.
