# Notes

## Open questions
None.

## Who may see and do what
| Who | May |
|-|-|
| A visitor | Create an account, and sign in |
| Anyone with an account | Host a hunt, or join one with its code |
| Anyone in a hunt | See its board, teams, code, claims and their histories, start a team, pick one before the start, and leave. Once they can see its list, they may start a hunt of their own from it |
| Someone on a team | Enter claims for it, withdraw its waiting claims, and rename it |
| A judge | Accept, reject, strike, reinstate and measure other teams' claims |
| The host | Write the list, run the clock, appoint judges, and move or remove people and teams. They start as a judge, and may play too |
| The site's staff and admins | Manage accounts. That gives them nothing inside a hunt |

## Rules that must always hold
Scoring
- A claim counts at its latest measurement by a judge, or as entered if it has none.
- Each item belongs to its best accepted claim, by the figures that count.
- A tie goes to the claim that was entered first, whenever it was judged or measured.
- Striking a claim returns the item to the next best, or to nobody.
- A team's total is the points of the items that it holds now.
- A lead is marked exactly when accepting one waiting claim, as entered, would give the item to another team.

Claims and judging
- I can only enter a claim in my own name, for my own team, while the hunt is on.
- Nobody can alter what a team entered, remove a claim, or slip one in ahead of an earlier one.
- The figure that counts changes only when a judge who may rule on that claim measures it.
- Every ruling is in its claim's history, and nothing there is ever altered or removed.
- Only a judge rules on a claim, and only its own team withdraws it.
- Each new withdrawal names the person who made it, and that never changes.
- A judge never rules on their own team's claim. Leaving the team first doesn't help, and nor does joining it afterward.

Running a hunt
- Only the host changes the hunt or its list, or appoints judges.
- The host is always asked before removing a running time limit, or making a move that bars a judge.
- Each of a hunt's items is on its list, once.
- Invisible characters never let a team or an item take another's name.
- A new hunt gets the whole list that was chosen, in order, or isn't created.
- Copying a list changes nothing in the old hunt, and later changes to either hunt never reach the other.
- Once an item has a claim, it stays on the list, with the same unit, direction and points.
- Nobody is put in a hunt by someone else.
- After the start, nobody gets onto an existing team, even an empty one, unless the host puts them there.
- The host can remove anyone else. Leaving first doesn't help.
- Someone who leaves or is removed stops being a judge.
- Results aren't final while a claim is waiting, and nothing that counts changes while they're final.

What's shown
- Nothing that someone types changes how a figure reads.

Secrets
- Nobody outside a hunt sees anything of it. Its code shows its name and its host, and lets them in.
- Only the host sees the list before the hunt starts, and until then only they can start another hunt from it.

## Other rules
- A hunt has up to 60 items, each worth 1 to 100 points, and up to 16 teams. No two items share a name, and no two teams share a name or a mascot. Case, extra spaces and blank characters don't make a name different, and README.md has the limits of that comparison.
- A team's or an item's name is refused, with the reason, if it draws nothing, or has a character that overrides, embeds or isolates the direction of text. A name is only checked when it's given or changed, so one that an earlier release saved stays, through other edits and in a copy of its list.
- An account may add 10,000 things in a day (UTC), counting each hunt that it hosts or joins, and each team, item, claim and ruling. Each copied item counts too, and if a hunt and its items don't all fit, none of them is created or counted.
- "Start from", on the form for hosting a hunt, offers "An empty list", which is the default, and then each of your hunts whose list you can see and has items. They're in the order of "Your hunts", as in "Spring walk (2 items)". With none to offer, the form has no such choice.
- A copy has each item's name, hint, unit, direction and points as they stand when the form is sent, even if the list has been emptied by then. Nothing else comes along. It has its own code and hasn't started, and its creator is its host, its judge and its only person. They can edit or remove any item, and they keep the copy if they leave the old hunt or are removed from it.
- A hunt that has been picked in "Start from" stays picked, whatever happens to it. If it has been deleted, or you're no longer in it, nothing is created or counted, and the form says why and keeps the name.
- A measurement has up to three decimals, may be zero or negative, and is under a billion either way. A phone shows its number pad for it, and ticking "Below zero" makes it negative, whether or not a minus was typed.
- A team may have three claims waiting for an item, each with a different measurement, and may enter 300 in a hunt.
- A claim needn't beat the holder. If it's accepted, it stands in line.
- Measuring is a ruling, and every rule about rulings applies to it. The judge gives a figure and an optional reason, and the claim is then accepted at that figure, unless it was withdrawn. The figure has a team's limits and "Below zero" box, and may be better than what was entered, worse or the same. So a measurement can lose a holder its item, or overturn a lead that wasn't marked.
- As a judge types a measurement, the form says who would hold the item afterward.
- The figure that counts is also the figure to beat, and the one by which claims are sorted and drawn on the ruler. Where the team entered another, the tile, the item's screen, the desk and the table of claims add it, as in "33.2 cm, entered as 34 cm". Where "entered as" has a line of its own, there's no comma.
- A measurement gets a line in the news, with its figure, and with who got the item if it changed hands. Each line keeps the figure that counted when it was written.
- A claim's history opens from the item's screen and the table of claims, also once the results are final, and keeps up with new rulings. Oldest first, it has who entered the claim, when and at what figure, then each ruling with its judge, time, reason and any measurement, and then who withdrew it. People are shown by their accounts' present names.
- Rulings from before histories were kept are in them too. Only each claim's last one has its reason, since the others weren't saved.
- Long histories don't slow the board, the desk or the table of claims.
- A judge who plays may rule on a rival's claim, even where that hands the item to their own team, since in a small hunt every judge plays. Everyone in the hunt sees who gave each ruling, and why.
- A judge's form for a reason or a measurement stays open, with its text, whatever happens to other claims, and rules on the claim that it was opened for. If anyone has ruled on that claim or withdrawn it meanwhile, nothing is saved, and the judge is told why. The questions before a withdrawal and a removal stay open too.
- A ruling can be taken back. A rejected or struck claim that's reinstated or measured keeps its first place in line for ties. Striking and reinstating keep the figure that counts.
- A team doesn't overturn its own lead, so only a rival's waiting claim marks one.
- Teams with the same total share a place.
- A team gets a notice when it wins or loses an item. A page that reconnects tells of each item that was won or lost meanwhile, however many rulings there were. Several wins share a notice, as do several losses. An item that went back and forth is told of once, as it ended up. A page that's newly opened gives none.
- A withdrawn claim can't be brought back. Wherever it's shown, it says who withdrew it, by their account's present name, as a ruling does. One that was withdrawn before that was recorded shows no name.
- A time limit is optional, and is at most two weeks. The server's clock decides when it's up, though the countdown goes by the device's. Judging goes on after that.
- Starting or restarting with an empty field means no limit. While the hunt is on, an empty field changes nothing, and the host is asked for a number.
- "Remove the time limit" is offered while one is running. If time runs out or the clock is changed while it's asking, nothing changes, and the host is told why.
- The host can change the time left, restart a hunt, or reopen its judging. They can add items until the results are final, and are trusted to reword them until then, even one that has claims.
- A host who plays has seen the list first.
- After the start, someone with no team may still join the hunt, watch, and start a team of their own. The Teams screen offers them no Join button, and tells them to ask the host. Leaving and coming back doesn't change anyone's team.
- After the start, moving a judge onto a team asks first, naming both, and the question stays open if their row moves. Other moves happen at once. If the page hadn't yet heard of the start, or that they're a judge, the move is refused, and choosing it again asks.
- The host can't leave. Someone who leaves before the start gives up their team.
- Only the host sees who has left or been removed.
- When someone leaves or is removed, their claims stay. Someone who is removed also loses their team, and the code won't let them back in until the host allows it.
- A new code stops the old one from working, and keeps everyone who has joined.
- A team can only be removed while it has no people and no claims. Someone who left after the start still counts until the host removes them, since they may come back.
- A hunt can only be deleted before it starts. After that it's kept for good.
- While a player can enter claims, the board's first screen on a phone (390 by 800) has their team's place and points and the first item's button, however many teams there are. The full standings are on the board too.
- From 320 px up, no field covers another or its label, the Unit field shows "inches" whole, and the bars hold their contents.
- A figure and its unit stay on one line if they're ordinary, which is up to 16 characters, as in "33.2 centimeters". A board's tile draws a longer figure smaller.
- On a tablet (820 wide), the table of claims shows a judge's buttons whole, with no sideways scrolling.
- On every screen, form and notice, what people have typed leaves the words and figures around it in order. Outside the forms that edit it, it's drawn without any characters that set the direction of text, so an old team that was saved as U+202E and "sexoF" reads "sexoF".
- An item's tile shows its hint, whether or not it's held.
