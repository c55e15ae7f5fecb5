# Notes

## Open questions
The brief is silent on these, so each has an answer for now.

1. **Does a plot that meets another only at a corner border it?** Its holder has a stake in the corner mark, so they can't witness. They share no side, so the walk doesn't wait for them, and they may look on.
2. **Who stands for a stretch of boundary that has no recorded plot beyond it?** Nobody. The walk can be ready without one, and its page says that there is such a stretch. If a plot is recorded there later, the walk gains a side and reopens.
3. **May the officer sign someone up?** Yes, since many villagers have no phone and will say yes at the door. The same rules decide which role they can have.
4. **Can a plot have joint holders, or a holder send a proxy?** No. A plot has one holder, who has to come.
5. **When a match is undone, should places that an officer gave be kept?** They go with the rest, since nothing records who took a place. So a villager who only moves to a new account has to sign up again.
8. **Should a walk stay over if the server's clock is set back?** It reopens with the land as it was, until any plot is next saved. Meanwhile its witness may hold land next door. Making the end final would instead let a clock that ran ahead end real walks for good.
9. **Should a letter from another alphabet that only looks the same make a name different?** It does, so a newcomer can give a name that looks like Amina's, and "Add as new" accepts it. Refusing mixed alphabets would refuse some real spellings too.
10. **Should names that an earlier release saved have to meet today's rules?** Only when their row is next edited. Until a look-alike is renamed, neither of the pair can be given a new phone number or holder.
11. **Can an officer also be a villager?** Only if her account was matched before she was appointed, since officers aren't listed as waiting. She can still sign her own name up, as she would anyone's.
12. **Should an account that an earlier release disabled lose its places too?** It does, once, when this release first starts. Nothing recorded when a place was taken, so any that an officer gave after that Disable goes with the rest, and the person has to be asked again.

## Rules that must always hold

### Who may see and do what
- A **visitor** can only sign in or create an account.
- A **newcomer** has an account, and sees nothing of the village until an officer has matched it to a name in the register. Only an officer chooses that name, or adds the one that they gave, and a name has at most one account.
- A **villager** sees the map, the walks and who is coming. They can take, change or give up their own place, and read their own messages.
- An **officer** keeps the register, records plots, schedules walks, and signs people up or takes them off. Only officers see where someone lives, their phone number or their email address, and only they can see the people to tell or press Told.
- A **lead officer** is an officer who can also appoint officers.

### Walks
- The land you hold decides your role. The plot's holder can only come as the holder, and someone with land along a side only as a neighbor. Everyone else may look on.
- Nobody can witness for a plot they hold or border. Everyone else can.
- A walk has at most one witness, and never more onlookers than it has places for. A person has at most one place on it.
- A walk shows as ready exactly when the holder, every side and the witness are covered. If any of them withdraws, it reopens.
- If two people go for the last place, one gets it and the other is told. Being refused never costs anyone a place that they had, on that walk or another.
- Only an officer can remove someone else.
- No walk counts on the word of an account that was matched to the wrong name. Undoing a match takes that villager off every walk that isn't over, and clears their messages.
- No walk to come counts on a place that was taken before that person's account was disabled. Disabling a matched account takes its villager off every walk that isn't over, whoever gave the place.
- Whoever is on a walk when it's canceled, moved or given a new meeting place either gets a message that they can read, or is on the officers' list to tell. So is anyone whose place a change to the land releases.
- Until a walk is over, it goes by the land as it's recorded now. Once it's over, it never changes.
- No two walks overlap, so nobody is expected in two places at once.

### Land
- No two plots overlap, and every plot's holder is in the register.

## Other rules that a user would notice
- One sign-up covers every side that a person holds. That includes a holder who also holds the plot next door.
- An onlooker can become the witness, or the other way round, in one step. If their place has changed since their screen showed it, it's kept, and they're told.
- Places can be taken and given up until the walk ends, so a missing witness can be replaced on the spot.
- A walk is scheduled for the next two years, lasts 15 minutes to 8 hours, and has 0 to 12 places for onlookers. Those can't be cut below the number who have signed up.
- Changing a walk's day, time or length clears its roster, since people agreed to the old time. The start has to be still to come, so a walk that's under way can't be lengthened.
- When land is redrawn or changes hands, any place that no longer fits is released.
- The page asks before it disables a matched account. The match stays, and an officer can still sign that villager up. Enabling the account gives no place back, and disabling one that's already disabled changes nothing.
- A disabled account can't be matched to someone who is already in the register.
- A villager who has an account gets a message in the app when an officer signs them up or takes them off, when their place is released, and when a walk that they're on is moved, canceled or given a new meeting place. No mail is sent.
- The Doors page lists **People to tell**, and the menu counts the entries beside Doors. Someone gets an entry when a walk that they're on is canceled, moved or given a new meeting place, or the land releases their place, unless they can sign in. A disabled account or an unaccepted invitation can't. Nothing else makes an entry.
- A person has one entry for each walk. It keeps the time and meeting place that they expect, and says what's true now, even if they're no longer on the walk or it has been changed back. Those expected soonest come first, and then by name.
- An entry goes when an officer presses Told, when that person is newly signed up for that walk or leaves the register, or when the time that they expect has ended. Told changes no place, and is refused if its screen didn't show the latest change, or the entry has already gone.
- Times are the village's, whatever zone a phone is set to.
- The map is a sketch of 20 by 14 squares, and a plot is a block of them. It records who is next to whom, and not measurements.
- No two people on one map have tags that read the same, counting the witness. A tag has a first name, cut short after nine letters. Those who would share one get more of their names, or a number if the part that differs won't fit.
- A tag that isn't right beside its side, or is beside another side too, is joined to its own by a line.
- A side has no name tag on a walk's map if there's no room near it. Those who are missing get the room first, and the sentence beside the map names them all.
- No two villagers have the same name, and nor do two plots. Case, spacing, invisible characters, ligatures and the style of an apostrophe or a hyphen don't make a name different. Accents do. A name is refused, for an account too, if it would show as nothing or has a hidden mark that can change the order of its letters.
- A plot can't be removed while it has a walk to come. A villager can't be removed while a plot or a walk names them.
- The sample village can only be loaded while the register is empty.
