# Notes

## Open questions
Neither the brief nor a ticket settles these, so each has an answer for now.

1. **Should an account that an earlier release disabled lose its places too?** It does, once, when this release first starts. Nothing recorded when a place was taken, so any that an officer gave after that Disable goes with the rest, and the person has to be asked again.
2. **Is a change of role a new sign-up?** No. An onlooker who becomes the witness stays among the people to tell, since they may not have heard of the new meeting place.
3. **What if someone hasn't read a message when their account is disabled, or its match is undone?** They aren't added to the people to tell, since only a change to a walk or the land makes an entry. So they may never hear of it.
4. **Should someone whose account is enabled again be told that their places went?** They get no message, and keep their old ones, which may say that they were signed up. Their walks show the truth.

## Rules that must always hold

### Who may see and do what
- A **visitor** can only sign in or create an account.
- A **newcomer** has an account, and sees nothing of the village until an officer has matched it to a name in the register. Only an officer chooses that name, or adds the one that they gave, and a name has at most one account.
- A **villager** sees the map, the walks and who is coming. They can take, change or give up their own place, and read their own messages.
- An **officer** keeps the register, records plots, schedules walks, and signs people up or takes them off. Only officers see where someone lives, their phone number or their email address, and only they can see the people to tell or press Told.
- A **lead officer** is an officer who can also appoint officers.

### Walks
- The land you hold decides your role. The plot's holder can only come as the holder, and someone with land along a side only as a neighbor. Everyone else may look on.
- Nobody can witness for a plot they hold or border. Everyone else can.
- A walk has at most one witness, and never more onlookers than it has places for. A person has at most one place on it.
- A walk shows as ready exactly when the holder, every side and the witness are covered. If any of them withdraws, it reopens.
- If two people go for the last place, one gets it and the other is told. Being refused never costs anyone a place that they had, on that walk or another.
- Only an officer can remove someone else.
- No walk counts on the word of an account that was matched to the wrong name. Undoing a match takes that villager off every walk that isn't over, and clears their messages.
- No walk to come counts on a place that was taken before that person's account was disabled. Disabling a matched account takes its villager off every walk that isn't over, whoever gave the place.
- Whoever is on a walk when it's canceled, moved or given a new meeting place either gets a message that they can read, or is on the officers' list to tell. So is anyone whose place a change to the land releases.
- Until a walk is over, it goes by the land as it's recorded now. Once it's over, it never changes.
- No two walks overlap, so nobody is expected in two places at once.

### Land
- No two plots overlap, and every plot's holder is in the register.

## Other rules that a user would notice
- Someone whose plot meets the walked one only at a corner can't witness. The walk doesn't wait for them, and they may look on.
- Nobody stands for a stretch of boundary with no recorded plot beyond it. The walk can be ready, and its page says that there is such a stretch. If a plot is recorded there later, the walk gains a side and reopens.
- When an officer signs someone up, the same rules decide which role they can have.
- A plot has one holder, who has to come. There are no joint holders or proxies.
- Undoing a match also releases the places that an officer gave. So a villager who only moves to a new account has to sign up again.
- An officer is also a villager only if her account was matched before she was appointed. She can still sign her own name up, as she would anyone's.
- One sign-up covers every side that a person holds. That includes a holder who also holds the plot next door.
- An onlooker can become the witness, or the other way round, in one step. If their place has changed since their screen showed it, it's kept, and they're told.
- Places can be taken and given up until the walk ends, so a missing witness can be replaced on the spot.
- If the server's clock is set back past a walk's end, that walk reopens with the land as it was, until any plot is next saved.
- A walk is scheduled for the next two years, lasts 15 minutes to 8 hours, and has 0 to 12 places for onlookers. Those can't be cut below the number who have signed up.
- Changing a walk's day, time or length clears its roster, since people agreed to the old time. The start has to be still to come, so a walk that's under way can't be lengthened.
- When land is redrawn or changes hands, any place that no longer fits is released.
- The page asks before it disables a matched account. The match stays, and an officer can still sign that villager up. Enabling the account gives no place back, and disabling one that's already disabled changes nothing.
- A disabled account can't be matched to someone who is already in the register.
- A villager who has an account gets a message in the app when an officer signs them up or takes them off, when their place is released, and when a walk that they're on is moved, canceled or given a new meeting place. No mail is sent.
- The Doors page lists **People to tell**, and the menu counts the entries beside Doors. Someone gets an entry when a walk that they're on is canceled, moved or given a new meeting place, or the land releases their place, unless they can sign in. A disabled account or an unaccepted invitation can't. Nothing else makes an entry.
- A person has one entry for each walk. It keeps the time and meeting place that they expect, and says what's true now, even if they're no longer on the walk or it has been changed back. Those expected soonest come first, and then by name.
- An entry goes when an officer presses Told, when that person is newly signed up for that walk or leaves the register, or when the time that they expect has ended. Told changes no place, and is refused if its screen didn't show the latest change, or the entry has already gone.
- Times are the village's, whatever zone a phone is set to.
- The map is a sketch of 20 by 14 squares, and a plot is a block of them. It records who is next to whom, and not measurements.
- No two people on one map have tags that read the same, counting the witness. A tag has a first name, cut short after nine letters. Those who would share one get more of their names, or a number if the part that differs won't fit.
- A tag that isn't right beside its side, or is beside another side too, is joined to its own by a line.
- A side has no name tag on a walk's map if there's no room near it. Those who are missing get the room first, and the sentence beside the map names them all.
- No two villagers have the same name, and nor do two plots. Case, spacing, invisible characters, ligatures and the style of an apostrophe or a hyphen don't make a name different. Accents do, and so does a letter from another alphabet that only looks the same. A name is refused, for an account too, if it would show as nothing or has a hidden mark that can change the order of its letters.
- A name that an earlier release saved has to meet those rules only when its row is next edited.
- A plot can't be removed while it has a walk to come. A villager can't be removed while a plot or a walk names them.
- The sample village can only be loaded while the register is empty.
