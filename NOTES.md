# Notes

## Open questions
Neither the brief nor a ticket settles this, so it has an answer for now.

1. **Is a sign-up refused if the meeting place has changed since its screen showed it?** No, only a new time refuses it. Screens follow changes within seconds, and a villager's card shows the new place once she has signed up. But an officer at a door with a poor signal could read out the old place, and that line goes from Doors as she signs them up.

## Rules that must always hold

### Who may see and do what
- A **visitor** can only sign in or create an account.
- A **newcomer** has an account, and sees nothing of the village until an officer has matched it to a name in the register. Only an officer chooses that name, or adds the one that they gave, and a name has at most one account.
- A **villager** sees the map, the walks, who is coming, who came, each side's result and where each plot stands. They can take, change or give up their own place, and read their own messages.
- An **officer** keeps the register, records plots, schedules walks, and signs people up or takes them off. Only officers see where someone lives, their phone number or their email address, and only they can see the people to tell or press Told.
- Only an officer can record an outcome. Only officers see its notes, its earlier versions, who saved each, and the counts of misses.
- A **lead officer** is an officer who can also appoint officers.

### Walks
- The land you hold decides your role. The plot's holder can only come as the holder, and someone with land along a side only as a neighbor. Everyone else may look on.
- Nobody can witness for a plot they hold or border. Everyone else can.
- A walk has at most one witness, and never more onlookers than it has places for. A person has at most one place on it.
- A walk shows as ready exactly when the holder, every side and the witness are covered. If any of them withdraws, it reopens.
- If two people go for the last place, one gets it and the other is told, even if she's an officer who is still choosing. Being refused never costs anyone a place that they had, on that walk or another.
- Only an officer can remove someone else, or change their place. There's no exception.
- No walk counts on the word of an account that was matched to the wrong name. Undoing a match takes that villager off every walk that isn't over, and clears their messages.
- No walk to come counts on a place that was taken before that person's account was disabled. Disabling a matched account takes its villager off every walk that isn't over, whoever gave the place.
- Whoever is on a walk when it's canceled, moved or given a new meeting place either gets a message that they can read, or is on the officers' list to tell. So is anyone whose place a change to the land releases.
- No message gives a time or a meeting place as the walk's when it no longer is, and only its villager can read it. One from an earlier release may be out of date, since it stays as it was sent.
- Until a walk is over, it goes by the land as it's recorded now. Once it's over, it never changes.
- No two walks overlap, so nobody is expected in two places at once.

### Outcomes
- An outcome is for a walk that's over, and goes by the land as it was that day. Its witness is anyone whom that land allowed to witness, signed up or not.
- **Agreed** needs the holder, that neighbor and a witness to have come. **Disputed** needs the holder or that neighbor, and a note of up to 300 characters.
- Recording an outcome never changes a walk. No version is ever altered or lost, and only the latest counts. A save from a screen that didn't show the latest is refused.
- Nobody whom a version names can leave the register.
- No plot shows as settled unless today's holders on both sides of each of its boundaries came and agreed it before an independent witness, and nobody has disputed it since. That witness has to be independent of this plot, whichever plot was walked.
- No plot is settled by its neighbors' walks alone.
- A side is never agreed for one of its plots while it's disputed for the other.

### Where things stand today
"Later" goes by the walks' times, whenever their outcomes were saved. Not walked changes nothing.
- A side is **disputed**, for both plots, if a walk of either disputed it and no later walk of either agreed it, even if the land has changed since.
- A dispute doesn't outlast its side. If the two plots stop sharing a boundary, or one is removed, it no longer counts, and the plot may then be settled. It stays on its walk's page, and counts again if the two meet again.
- It's **agreed**, for one plot, if a walk of either plot agreed it, no later walk of either disputed it, and both plots have the holders and share the stretch that they did that day. Otherwise it's **open**.
- The walk next door doesn't count if its witness held land that touched this plot that day, whatever they buy or sell later. So a side can be agreed for the plot that was walked, and stay open for its neighbor.
- A walk that ended before the walk next door began to count only saved the land that touched its own plot. For the rest it goes by the land as it was at that upgrade, so a sale or a redrawing in between is taken to have come before the walk.
- A plot is **disputed** if any side is. It's **settled** if every side that it has today is agreed, and its present holder has walked it, as it's now drawn, with a witness. Otherwise it's **open**.
- A holder has walked it if they and a witness came to its own walk, even if every side was marked not walked.

### Maps
- No tag hides how a side stands. On every map, the tags together leave at least half of each side's line in view.

### Land
- No two plots overlap, and every plot's holder is in the register.

## Other rules that a user would notice
- Someone whose plot meets the walked one only at a corner can't witness. The walk doesn't wait for them, and they may look on.
- Nobody stands for a stretch of boundary with no recorded plot beyond it. The walk can be ready, and its page says that there is such a stretch. If a plot is recorded there later, the walk gains a side and reopens.
- Wherever someone can sign up or be signed up, the walk's meeting place shows with its time.
- When an officer signs someone up, the same rules decide which role they can have.
- If a place goes while an officer is choosing someone for it, her dialog says so, on which walk, and that she signed nobody up. That stays until she closes it or leaves the page, even if the place comes free again. It's the same if the walk ends or is canceled, except that a canceled walk's own page gives way to one that says it's canceled.
- A plot has one holder, who has to come. There are no joint holders or proxies.
- Undoing a match also releases the places that an officer gave. So a villager who only moves to a new account has to sign up again.
- An officer is also a villager only if her account was matched before she was appointed. She can still sign her own name up, as she would anyone's.
- One sign-up covers every side that a person holds. That includes a holder who also holds the plot next door.
- An onlooker can become the witness, or the other way round, in one step. If their place has changed since their screen showed it, it's kept, and they're told.
- Places can be taken and given up until the walk ends, so a missing witness can be replaced on the spot.
- If the server's clock is set back past a walk's end, that walk reopens with the land as it was, until any plot is next saved. If it has an outcome, it can't be canceled or moved, and the land around it can't be changed until it has ended again.
- A walk is scheduled for the next two years, lasts 15 minutes to 8 hours, and has 0 to 12 places for onlookers. Those can't be cut below the number who have signed up.
- Changing a walk's day, time or length clears its roster, since people agreed to the old time. The start has to be still to come, so a walk that's under way can't be lengthened.
- When land is redrawn or changes hands, any place that no longer fits is released.
- The page asks before it disables a matched account. The match stays, and an officer can still sign that villager up. Disabling one that's already disabled changes nothing.
- Enabling an account gives no place back, and no new message that its places went. It keeps the messages that it had.
- A disabled account can't be matched to someone who is already in the register.
- A villager who has an account gets a message in the app when an officer signs them up or takes them off, when their place is released, and when a walk that they're on is moved, canceled or given a new meeting place. No mail is sent.
- A villager has at most one message about a walk, and a new one takes its place. Until it's dismissed, it gives the walk's present time and meeting place, or says that it's canceled, even if they're no longer on it. A canceled walk is named by the last time that it had.
- A message says that they're signed up only while they are. It asks them to sign up again only after a move, while they have no place and the walk is neither over nor canceled.
- "Got it" never clears news that its screen hadn't shown. It's refused if the message has changed, and is stopped once if that happened while it was on the screen.
- The Doors page lists **People to tell**, and the menu counts the entries beside Doors. Someone gets an entry when a walk that they're on is canceled, moved or given a new meeting place, or the land releases their place, unless they can sign in. A disabled account or an unaccepted invitation can't. Nothing else makes an entry, so someone who hasn't read a message when their account is disabled, or its match is undone, isn't listed.
- A person has one entry for each walk. It keeps the time and meeting place that they expect, and says what's true now, even if they're no longer on the walk or it has been changed back. Those expected soonest come first, and then by name.
- An entry goes when an officer presses Told, when that person is newly signed up for that walk or leaves the register, or when the time that they expect has ended. Told changes no place, and is refused if its screen didn't show the latest change, or the entry has already gone.
- A change of role isn't a new sign-up, so an onlooker who becomes the witness stays among the people to tell.
- An outcome's form starts with nobody there and no side walked, whoever had signed up. A note is only kept for a side that's disputed.
- A version keeps the name and email address that its officer had when she saved it. That doesn't keep her in the register.
- The walk that decided a side is the latest that disputed it, or the latest whose agreement still counts, whichever plot was walked. An open side has none. A plot's page gives that walk's day, and its plot by the name that it has today.
- The Village page gives officers **Awaiting an outcome**, which is the walks that are over and have none, oldest first. It also gives them **Needs a walk**: by name, the plots that aren't settled, and have no walk to come or awaiting an outcome.
- A miss is having a place as holder, neighbor or witness, and not coming to a walk that took place. A witness who signed up has a miss if someone else witnessed, even if they came. Officers see the count beside each name on the roster of a walk to come.
- Times are the village's, whatever zone a phone is set to.
- The map is a sketch of 20 by 14 squares, and a plot is a block of them. It records who is next to whom, and not measurements.
- A plot's page has a small map, which draws each side as agreed, disputed or open, and not by color alone. Its tags name today's holders. If there's no room for them all, the sides that aren't agreed come first.
- No two people on one map have tags that read the same, counting the witness. A tag has a first name, cut short after nine letters. Those who would share one get more of their names, or a number if the part that differs won't fit.
- A tag that isn't right beside its side, or is beside another side too, is joined to its own by a line.
- A side has no name tag on a walk's map if there's no room near it that leaves the sides in view. Those who are missing get the room first, and the sentence beside the map names them all.
- The holder's tag moves off the middle of a thin plot if it would hide a side there, and is left out if it would anywhere on the plot.
- No two villagers have the same name, and nor do two plots. Case, spacing, invisible characters, ligatures and the style of an apostrophe or a hyphen don't make a name different. Accents do, and so does a letter from another alphabet that only looks the same. A name is refused, for an account too, if it would show as nothing or has a hidden mark that can change the order of its letters.
- A picker of a villager or a plot lists every name that has what's typed in it. It overlooks accents, and all that doesn't make a name different, in both. The name then has to be chosen from the list, unless it's typed whole as it was saved, apart from case and the spaces around it.
- A name that an earlier release saved has to meet those rules only when its row is next edited.
- A plot can't be removed while it has a walk to come. A villager can't be removed while a plot, a walk or any version of an outcome names them.
- The sample village can only be loaded while the register is empty.
