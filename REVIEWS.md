# Reviews

## 2027-01-09, at b6ce2a0

I found three small bugs, all in what a person is shown. I found no lost data, no way round the roles, and no wrong readiness or standing, apart from the gaps that are listed for the owner.

**What I tried**
- On the built server: every export as a visitor, a newcomer and a villager, six people racing for one place 25 times, a repeat after `kill -9`, data from the first release and from the last, odd dates and names, and notes at their limit.
- The largest village, with 280 plots that each have a walk to come. Calls took at most 12 ms, and the first screen 2.4 s in Chromium.
- On the page: two officers in one form, late requests, a reload and a restart while typing, a demotion with a page open, a walk ending on screen, other time zones, names that differ by an accent, a phone's width, and six minutes of random presses.

### Bugs
Each starts from a freshly loaded sample.

1. **After an invitation is deleted, its villager is later told that they're on a walk that they aren't on.**
   - Input: invite Daudi at a mistyped address, match that account to Daudi Kimaro, and sign him up for Old Well. Delete the invitation under All accounts. Take him off Old Well, or cancel it. He then joins at his real address, and is matched.
   - Right: he has no message from the old match, as NOTES.md has it when a match is undone, or else he has the later news too.
   - Seen: his only message is "The officer signed you up as a neighbor for Old Well on Tue, Mar 2, 2027 at 8:00 AM." If he was taken off, he isn't among the people to tell either.
2. **An officer who loses the last place while her dialog is open isn't told.**
   - Input: on Doors, press Find a witness for Three Stones, and choose Simon Kariuki. Before she presses "Sign them up", Zawadi becomes the witness from her own phone.
   - Right: she's told that the place has gone, since "if two people go for the last place, one gets it and the other is told". The dialog has had her ask Simon first, so he expects to come.
   - Seen: the dialog and the walk's row vanish with no message. The page is then just as it would be if Simon had been signed up. "Add an onlooker" on Old Well closes in the same way when Omari takes its last place. She is told if her press is already on its way.
3. **A name that's accepted can have a blank tag on the map.**
   - Input: rename Daudi Kimaro to U+200E, a space and "Daudi Kimaro", as a name that's copied on a phone can begin. Open the walk of Old Well, which is waiting for him.
   - Right: the tag reads "Daudi", since NOTES.md says that a tag has a first name, and the map is to show whose door to knock on.
   - Seen: the tag has a door and no name. The sentence and the roster beside it are right.

### For the owner to decide
I saw each of these. Most are deliberate, but could hurt someone.

1. **Land that's recorded late doesn't count against a witness.** Settle Reed Bed before Simon, and then record a plot of his at its corner (west 0, east 1, north 10, south 11). Reed Bed stays settled, and nothing says that its witness borders it. While a village is still being recorded, he may have held that land all along.
2. **The officer isn't warned that a witness won't count next door** (open question 1). Kesi is offered as Acacia Top's witness like anyone else. Eshe and Jabari agree their side before her, and Goat Path stays at 2 of 3, so it's walked again, which the ticket set out to save.
3. **Such a witness can still end a dispute.** Reed Bed is disputed with Goat Path. A new walk of Goat Path agrees that side before Pendo, who borders Reed Bed. Reed Bed goes from disputed to open.
4. **A sale before the upgrade makes a witness count** (open question 2). On the last release, record Reed Bed with Eshe as its witness, and give her Acacia Top to Omari. After the upgrade, Goat Path and Mango Grove each have a side agreed before someone who bordered them that day.
5. **Removing a plot and recording it again erases its disputes.** Do that to Goat Path, with the same name, holder and edges. Reed Bed is settled in between, and then open, though nobody has agreed the fence.
6. **Some people who expect to come are never listed to be told.** That's Rehema, who has no account, when an officer takes her off Mango Grove. It's also Kesi, if her account is disabled before that walk is canceled, or her match is undone before she has read that it was.
7. **Withdrawing during a walk avoids a miss.** Simon, Old Well's witness, withdraws 80 minutes into its 90, and has none.
8. **A clock that's set back can show a ready walk whose witness borders it.** Once Mango Grove's walk has ended, give Acacia Top to Rehema, its witness, and set the clock back two hours.
9. **Look-alike names.** "Amina Juma" with a Cyrillic А is accepted beside the real one. If the first release saved a twin with an invisible character, Amina's phone number can't be changed until one is renamed.
10. **Only the page keeps an officer from matching her own account.** NOTES.md says that she's a villager only if she was matched before she was appointed, but the server accepts the call. It gives her no more power than she had.
