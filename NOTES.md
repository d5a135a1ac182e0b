# Notes

## Open questions
None.

## Rules that must always hold
Scoring
- A claim counts at its latest measurement by a judge, or as entered if it has none.
- Each item belongs to its best accepted claim, by the figures that count.
- A tie goes to the claim that was entered first, whenever it was judged or measured.
- Striking a claim returns the item to the next best, or to nobody.
- A team's total is the points of the items that it holds now.
- A lead is marked exactly when accepting one waiting claim, as entered, would give the item to another team.

Hunts
- Only the host changes a hunt.
- A hunt that has started is kept for good, and stays started.
- Results aren't final while a claim is waiting, and nothing that counts changes while they're final.
- The host is always asked before removing a running time limit.

Lists
- Only the host changes the list.
- Each of a hunt's items is on its list, once.
- Once an item has a claim, it stays on the list, with the same unit, direction and points.
- A new hunt gets the whole list that was chosen, in order, or isn't created. Neither that nor a later change to one of the two hunts reaches the other.

People and teams
- Only the host appoints judges and manages other people. They can remove anyone else, even someone who has left first.
- Nobody is put in a hunt by someone else.
- After the start, nobody changes teams or gets onto an existing one, even an empty one, unless the host puts them there.
- Someone who leaves or is removed stops being a judge, and someone who is removed loses their team.
- Only its players and the host change a team, and one that has people or claims stays.
- The host is always asked before a move that bars a judge.

Claims
- A claim is only entered in its author's name, for their own team, while the hunt is on.
- Nobody can alter what a team entered, remove a claim, or slip one in ahead of an earlier one.
- Only its own team withdraws a claim, while it's waiting, and that's for good.
- Each new withdrawal names the person who made it, and that never changes.

Judging
- Only a judge rules on a claim, and never on their own team's. Leaving the team first doesn't help, and nor does joining it afterward.
- A ruling accepts, rejects, strikes, reinstates or measures a claim.
- The figure that counts changes only when a judge who may rule on that claim measures it.

Histories
- Every ruling is in its claim's history, and nothing there is ever altered or removed.

Accounts
- Only staff set someone else's name. Managing accounts gives staff and admins no part in any hunt.
- An account adds at most 10,000 things in a day.

What's shown
- Invisible characters never let a team or an item take another's name.
- Nothing that someone types changes how a figure reads.

Secrets
- Nobody outside a hunt sees anything of it. Its code shows its name and its host, and lets them in.
- Only the host sees the list before the hunt starts, and until then only they can start another hunt from it.

## Other rules
Hunts
- Anyone with an account may host a hunt, or join one with its code. Everyone in a hunt sees its board, teams, code, claims and histories, and its host can't leave.
- A time limit is optional, and is at most two weeks. Judging goes on after it's up.
- Starting or restarting with an empty field means no limit. While the hunt is on, an empty field changes nothing, and the host is asked for a number.
- "Remove the time limit" is offered while one is running. If time runs out or the clock is changed while it's asking, nothing changes, and the host is told why.
- The host can change the time left, restart a hunt, or reopen its judging. They can delete it before it starts.
- A new code stops the old one from working, and keeps everyone who has joined.

Lists
- A hunt has up to 60 items, each worth 1 to 100 points. The host can add and reword them until the results are final.
- "Start from", on the form for hosting a hunt, offers "An empty list", which is the default, and then each of your hunts whose list you can see and has items. They're in the order of "Your hunts", as in "Spring walk (2 items)". With none to offer, the form has no such choice.
- A hunt that has been picked there stays picked, and its list is copied as it stands when the form is sent, even if it's empty by then. If the copy is refused, the form says why and keeps the name.
- The host of a copy can edit or remove any of its items, and keeps it if they leave the old hunt or are removed from it.

People and teams
- A hunt has up to 16 teams, each with a different mascot. Before the start, people pick a team or start one, and give it up if they leave.
- After the start, people may still join the hunt and watch. Someone with no team may start one, and the Teams screen tells them to ask the host in place of offering Join. Someone who leaves then stays on their team, since they may come back, and so keeps it from being removed.
- After the start, moving a judge onto a team asks first, naming both. The host's own Join button asks too, even if they aren't a judge. If the page hadn't yet heard of the start, or that they're a judge, the move is refused, and choosing it again asks.
- When someone leaves or is removed, their claims stay, and only the host sees that they've gone. The code won't let someone who was removed back in until the host allows it.

Claims
- A measurement, whether a team's or a judge's, has up to three decimals, may be zero or negative, and is under a billion either way. A phone shows its number pad for it, and ticking "Below zero" makes it negative, whether or not a minus was typed.
- A team may have three claims waiting for an item, each with a different measurement, and may enter 300 in a hunt.
- A claim needn't beat the holder. If it's accepted, it stands in line.

Judging
- A judge's measurement may be better than what was entered, worse or the same, so it can lose a holder its item, or overturn a lead that wasn't marked. As they type it, the form says who would hold the item afterward. A reason is optional.
- A judge's form for a reason or a measurement stays open, with its text, whatever happens to other claims, and rules on the claim that it was opened for. If anyone has ruled on that claim or withdrawn it meanwhile, nothing is saved, and the judge is told why.

Histories and news
- A claim's history opens from the item's screen and the table of claims, also once the results are final, and keeps up with new rulings. Oldest first, it has who entered the claim, when and at what figure, then each ruling with its judge, time, reason and any measurement, and then who withdrew it.
- Wherever a claim is shown, people have their accounts' present names, and a withdrawn one says who withdrew it.
- Of a claim's rulings from before histories were kept, only the last has its reason. A withdrawal from before those were signed shows no name.
- Long histories don't slow the board, the desk or the table of claims.
- Each ruling gets a line in the news, with the figure that counted then, and with who got the item if it changed hands.
- A team gets a notice when it wins or loses an item. A page that reconnects tells of each item that was won or lost meanwhile, however many rulings there were. Several wins share a notice, as do several losses. An item that went back and forth is told of once, as it ended up. A page that's newly opened gives none.

Accounts
- The day's limit goes by UTC, and counts each hunt that an account hosts or joins, and each team, item, claim and ruling.

What's shown
- No two of a hunt's items share a name, and no two of its teams. Such a name is refused, with the reason, if it draws nothing, or has a character that overrides, embeds or isolates the direction of text. It's only checked when it's given or changed.
- On every screen, form and notice, what people have typed leaves the words and figures around it in order. Outside the forms that edit it, it's drawn without any characters that set the direction of text, so an old team that was saved as U+202E and "sexoF" reads "sexoF".
- The figure that counts is also the figure to beat, and the one by which claims are sorted and drawn on the ruler. Where the team entered another, the tile, the item's screen, the desk and the table of claims add it, as in "33.2 cm, entered as 34 cm". Where "entered as" has a line of its own, there's no comma.
- A figure and its unit stay on one line if they're ordinary, which is up to 16 characters, as in "33.2 centimeters". A board's tile draws a longer figure smaller.
- An item's tile shows its hint, whether or not it's held.
- While a player can enter claims, the board's first screen on a phone (390 by 800) has their team's place and points and the first item's button, however many teams there are. The full standings are on the board too.
- From 320 px up, no field covers another or its label, the Unit field shows "inches" whole, and the bars hold their contents.
- On a tablet (820 wide), the table of claims shows a judge's buttons whole, with no sideways scrolling.
