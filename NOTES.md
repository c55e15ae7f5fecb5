# Notes

README.md's limits say where old data, or a clock that's set back, is an exception to these rules.

## Rules that must always hold

### Who may see and do what
- A **visitor** can only sign in or create an account.
- A **newcomer** has an account, and sees nothing of the village until an officer has matched it to a name in the register. Only an officer chooses that name, or adds the one that they gave, and a name has at most one account.
- A **villager** sees the map, the walks, who is coming, who came, each side's result and where each plot stands. They can take, change or give up their own place. Nobody else can read their messages.
- An **officer** keeps the register, records plots, schedules walks and records outcomes. Only an officer can sign someone else up, change their place or take them off.
- Only officers see where someone lives, their phone number or their email address, the counts of misses, and an outcome's notes, its earlier versions and who saved each. Only they can see the people to tell, or press Told.
- A **lead officer** is an officer who can also appoint officers.

### Land
- No two plots overlap. A plot has one holder, who is in the register.

### Walks
- The land you hold decides your role, whoever signs you up. The plot's holder can only come as the holder, and someone with land along a side only as a neighbor. Everyone else may look on.
- Nobody can witness for a plot they hold or border, even at a corner. Everyone else can.
- A walk has at most one witness, and never more onlookers than it has places for. A person has at most one place on it, which covers every side that they hold, even if they also hold the plot.
- A walk shows as ready exactly when the holder, every side and the witness are covered. If any of them withdraws, it reopens.
- If two people go for the last place, one gets it and the other is told, even if she's an officer who is still choosing. Being refused never costs anyone a place that they had, on that walk or another.
- Undoing a match, or disabling a matched account, takes that villager off every walk that isn't over, whoever gave the place. So no walk counts on the word of the wrong account, or of someone who has left. Undoing a match also clears their messages.
- Until a walk is over, it goes by the land as it's recorded now, and any place that no longer fits is released. Once it's over, it never changes.
- No two walks overlap, so nobody is expected in two places at once.

### Telling people
- Whoever is on a walk when it's canceled, moved or given a new meeting place either gets a message that they can read, or is among the people to tell. So is anyone whose place a change to the land releases.
- A message is true whenever it's read. It gives its walk's present time and meeting place, even if they're no longer on it, or says that it's canceled. It says that they're signed up only while they are.

### Outcomes
- An outcome is for a walk that's over, and goes by the land as it was that day. Its witness is anyone whom that land allowed to witness, signed up or not.
- **Agreed** needs the holder, that neighbor and a witness to have come. **Disputed** needs the holder or that neighbor, and a note of up to 300 characters.
- Recording an outcome never changes a walk. No version is ever altered or lost, and only the latest counts. A save from a screen that didn't show the latest is refused.
- Nobody whom a plot, a walk or any version of an outcome names can leave the register.

### Where sides and plots stand
"Later" goes by the walks' times, whenever their outcomes were saved. Not walked changes nothing.
- A side is **disputed**, for both plots, if a walk of either disputed it and no later walk of either agreed it, even if the land has changed since.
- A dispute doesn't outlast its side. If the two plots stop sharing a boundary, or one is removed, it no longer counts, and the plot may then be settled. It stays on its walk's page, and counts again if the two meet again.
- A side is **agreed**, for one plot, if a walk of either plot agreed it, no later walk of either disputed it, and both plots have the holders and share the stretch that they did that day. Otherwise it's **open**.
- The walk next door doesn't count as agreeing it if its witness held land that touched this plot that day, whatever they buy or sell later. So a side can be agreed for the plot that was walked and open for its neighbor, but never agreed for one and disputed for the other.
- A plot is **disputed** if any side is. It's **settled** if every side that it has today is agreed, and its present holder and a witness came to its own walk, as it's now drawn, even if every side was marked not walked. Otherwise it's **open**.
- So no plot is settled by its neighbors' walks alone, or unless today's holders on both sides of each boundary came and agreed it, before a witness who was independent of this plot, and nobody has disputed it since.

### Maps
- No tag hides how a side stands. On every map, the tags together leave at least half of each side's line in view.

## Other rules that a user would notice

### Accounts
- An officer is also a villager only if her account is matched, and only villagers' accounts are listed for matching. She can still sign her own name up, as she would anyone's.
- The page asks before it disables a matched account. The account keeps its match and its messages, and an officer can still sign that villager up. Disabling it again changes nothing, and enabling it gives no place back and sends no message.
- A disabled account can't be matched to someone who is already in the register.
- Deleting an invitation ends its match, but its villager keeps their places and their messages.

### Names
- No two villagers have the same name, and nor do two plots. Case, spacing, invisible characters, ligatures and the style of an apostrophe or a hyphen don't make a name different. Accents do.
- A name is refused, for an account too, if it would show as nothing or has a hidden mark that can change the order of its letters.
- A picker of a villager or a plot lists every name that has what's typed in it. It overlooks accents, and all that doesn't make a name different, in both. The name then has to be chosen from the list, unless it's typed whole as it was saved, apart from case and the spaces around it.

### Land
- The map is a sketch of 20 by 14 squares, and a plot is a block of them. It records who is next to whom, and not measurements.
- Nobody stands for a stretch of boundary with no recorded plot beyond it. The walk can be ready, and its page says that there is such a stretch. If a plot is recorded there later, the walk gains a side and reopens.
- A plot can't be removed while it has a walk to come.
- The sample village can only be loaded while the register is empty.

### Scheduling
- A walk is scheduled for the next two years, lasts 15 minutes to 8 hours, and has 0 to 12 places for onlookers. Those can't be cut below the number who have signed up.
- Changing a walk's day, time or length clears its roster, since people agreed to the old time. The start has to be still to come, so a walk that's under way can't be lengthened.
- Times are the village's, whatever zone a phone is set to.

### Places
- The holder has to come in person, since there are no proxies. The walk doesn't wait for someone whose plot meets it only at a corner.
- Places can be taken and given up until the walk ends, so a missing witness can be replaced on the spot.
- Wherever someone can sign up or be signed up, the walk's meeting place shows with its time.
- A sign-up is refused if the walk's time has changed since its screen showed it. It's accepted if only the meeting place has, and a villager's card then shows the new one.
- An onlooker can become the witness, or the other way round, in one step. If their place has changed since their screen showed it, it's kept, and they're told.
- If a place goes while an officer is choosing someone for it, her dialog says so, on which walk, and that she signed nobody up. That stays until she closes it or leaves the page, even if the place comes free again. It's the same if the walk ends or is canceled, except that a canceled walk's own page gives way to one that says it's canceled.

### Messages
- A villager who has an account also gets a message when an officer signs them up or takes them off. Messages are shown in the app, and no mail is sent.
- They have at most one about each walk, which stays until it's dismissed or a new one takes its place. It asks them to sign up again only after a move, while they have no place and the walk is neither over nor canceled. A canceled walk is given by the name and the time that it last had.
- "Got it" never clears a change that its screen hadn't shown. It's refused if the message has changed, and is stopped once if that happened while it was on the screen.

### People to tell
- The Doors page lists them, and the menu counts the entries beside Doors. Those expected soonest come first, and then by name.
- Only the changes under "Telling people" make an entry, and only for someone who can't sign in. A disabled account or an unaccepted invitation can't.
- A person has one entry for each walk. It keeps the time and meeting place that they expect, and says what's true now, even if they're no longer on the walk or it has been changed back.
- An entry goes when an officer presses Told, when that person is newly signed up for that walk or leaves the register, or when the time that they expect has ended. A change of role isn't a new sign-up.
- Told changes no place. It's refused if its screen didn't show the latest change, or the entry has already gone.

### Outcomes
- An outcome's form starts with nobody there and no side walked, whoever had signed up. A note is only kept for a side that's disputed.
- A version keeps the name and email address that its officer had when she saved it. That doesn't keep her in the register.
- The walk that decided a side is the latest that disputed it, or the latest whose agreement still counts, whichever plot was walked. An open side has none. A plot's page gives that walk's day, and its plot by the name that it has today.
- The Village page gives officers **Awaiting an outcome**, which is the walks that are over and have none, oldest first. It also gives them **Needs a walk**: by name, the plots that aren't settled, and have no walk to come or awaiting an outcome.
- A miss is having a place as holder, neighbor or witness, and not coming to a walk that took place. A witness who signed up has a miss if someone else witnessed, even if they came. Officers see the count beside each name on the roster of a walk to come.

### Maps
- A plot's page has a small map, which draws each side as agreed, disputed or open, and not by color alone. Its tags name today's holders.
- No two people on one map have tags that read the same, counting the witness. A tag has a first name, cut short after nine letters. Those who would share one get more of their names, or a number if the part that differs won't fit.
- A tag that isn't right beside its side, or is beside another side too, is joined to its own by a line.
- A tag is left out if it has no place that leaves the sides in view: near its side, or for the holder's, anywhere on the plot, starting from the middle. On a walk's map, those who are missing get the room first, and the sentence beside it names them all. On a plot's, the sides that aren't agreed do.
