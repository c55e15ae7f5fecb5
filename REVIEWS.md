# Reviews

## 2027-01-09, at b6ce2a0

I found three small bugs, all in what a person is shown. I found no lost data, no way round the roles, and no wrong readiness or standing, apart from the gaps that are listed for the owner.

**What I tried**
- On the built server: every export as a visitor, a newcomer and a villager, six people racing for one place 25 times, a repeat after `kill -9`, data from the first release and from the last, odd dates and names, and notes at their limit.
- The largest village, with 280 plots that each have a walk to come. Calls took at most 12 ms, and the first screen 2.4 s in Chromium.
- On the page: two officers in one form, late requests, a reload and a restart while typing, a demotion with a page open, a walk ending on screen, other time zones, names that differ by an accent, a phone's width, and six minutes of random presses.

### Bugs
Each starts from a freshly loaded sample.

1. **After an invitation is deleted, its villager is later told that they're on a walk that they aren't on.**
   - Input: invite Daudi at a mistyped address, match that account to Daudi Kimaro, and sign him up for Old Well. Delete the invitation under All accounts. Take him off Old Well, or cancel it. He then joins at his real address, and is matched.
   - Right: he has no message from the old match, as NOTES.md has it when a match is undone, or else he has the later news too.
   - Seen: his only message is "The officer signed you up as a neighbor for Old Well on Tue, Mar 2, 2027 at 8:00 AM." If he was taken off, he isn't among the people to tell either.
2. **An officer who loses the last place while her dialog is open isn't told.**
   - Input: on Doors, press Find a witness for Three Stones, and choose Simon Kariuki. Before she presses "Sign them up", Zawadi becomes the witness from her own phone.
   - Right: she's told that the place has gone, since "if two people go for the last place, one gets it and the other is told". The dialog has had her ask Simon first, so he expects to come.
   - Seen: the dialog and the walk's row vanish with no message. The page is then just as it would be if Simon had been signed up. "Add an onlooker" on Old Well closes in the same way when Omari takes its last place. She is told if her press is already on its way.
3. **A name that's accepted can have a blank tag on the map.**
   - Input: rename Daudi Kimaro to U+200E, a space and "Daudi Kimaro", as a name that's copied on a phone can begin. Open the walk of Old Well, which is waiting for him.
   - Right: the tag reads "Daudi", since NOTES.md says that a tag has a first name, and the map is to show whose door to knock on.
   - Seen: the tag has a door and no name. The sentence and the roster beside it are right.

### For the owner to decide
I saw each of these. Most are deliberate, but could hurt someone.

1. **Land that's recorded late doesn't count against a witness.** Settle Reed Bed before Simon, and then record a plot of his at its corner (west 0, east 1, north 10, south 11). Reed Bed stays settled, and nothing says that its witness borders it. While a village is still being recorded, he may have held that land all along.
2. **The officer isn't warned that a witness won't count next door** (open question 1). Kesi is offered as Acacia Top's witness like anyone else. Eshe and Jabari agree their side before her, and Goat Path stays at 2 of 3, so it's walked again, which the ticket set out to save.
3. **Such a witness can still end a dispute.** Reed Bed is disputed with Goat Path. A new walk of Goat Path agrees that side before Pendo, who borders Reed Bed. Reed Bed goes from disputed to open.
4. **A sale before the upgrade makes a witness count** (open question 2). On the last release, record Reed Bed with Eshe as its witness, and give her Acacia Top to Omari. After the upgrade, Goat Path and Mango Grove each have a side agreed before someone who bordered them that day.
5. **Removing a plot and recording it again erases its disputes.** Do that to Goat Path, with the same name, holder and edges. Reed Bed is settled in between, and then open, though nobody has agreed the fence.
6. **Some people who expect to come are never listed to be told.** That's Rehema, who has no account, when an officer takes her off Mango Grove. It's also Kesi, if her account is disabled before that walk is canceled, or her match is undone before she has read that it was.
7. **Withdrawing during a walk avoids a miss.** Simon, Old Well's witness, withdraws 80 minutes into its 90, and has none.
8. **A clock that's set back can show a ready walk whose witness borders it.** Once Mango Grove's walk has ended, give Acacia Top to Rehema, its witness, and set the clock back two hours.
9. **Look-alike names.** "Amina Juma" with a Cyrillic А is accepted beside the real one. If the first release saved a twin with an invisible character, Amina's phone number can't be changed until one is renamed.
10. **Only the page keeps an officer from matching her own account.** NOTES.md says that she's a villager only if she was matched before she was appointed, but the server accepts the call. It gives her no more power than she had.

## 2027-01-09, a second review, at 78c1c93

I found four more bugs, all in what a person is told or shown. The first two could cost a walk its morning. I found no lost data on the server, no way round the roles, and no wrong readiness or standing. The code hasn't changed since the review above, so its findings stand.

**What I tried,** mostly on the built server, in Chromium
- Several changes to one walk in a row, as a villager with an account reads them. Moving a fence, a sale that's entered late, and walks across midnight and a change of the clocks.
- The name pickers with half-typed names, stray spaces and curly apostrophes. Double taps, forms while offline or on a slow line, and Back after signing out of a shared phone.
- An invitation from its link to a match, inviting twice, an officer acting on those above her, and a restart with someone else's ADMIN_EMAIL.
- Maps with namesakes and Arabic names, dark mode at 360 px, and six browser locales.
- A long history: 280 plots, 400 villagers, 1,120 past walks and 1,000 outcomes. A scratch build put the walks in the past, and the committed one did the rest. Each call that I timed took under 30 ms, and paging gave every walk once.
- The data folder in use by a second server, behind a link, with a flipped bit, and cut short. The server refused the first and third, opened the second, and logged a warning for the last.

I couldn't try the Dockerfile or out/backup, since this machine lacks the tool that `stet deploy` needs.

### Bugs
Each starts from a freshly loaded sample. In the first two, Amina has an account that's matched to her name.

1. **If a walk gets a new time and a new meeting place in one save, a villager with an account is never told of the place.**
   - Input: on Old Well, press Change, choose a later day, replace "The well" with "The school", and save. Amina reads her message, and presses "Come as the holder" on the card below it.
   - Right: she's told of the school. NOTES.md gives her a message when a walk that she's on is "given a new meeting place", and Baraka, who has no account, has it in his entry under People to tell.
   - Seen: her only message is "Old Well is now on Wed, Jan 13, 2027, 8:00 AM – 9:30 AM. Sign up again if you can come." The school is nowhere on that screen, before or after she signs up, and she isn't among the people to tell. So she counts as coming, and will go to the well unless she opens the walk's own page.
2. **If a walk is moved twice, a villager's only message gives the wrong day.**
   - Input: Old Well is on Jan 10. Move it to Jan 17 by mistake, and then back. Or move Mango Grove, and then cancel it.
   - Right: Amina's latest message is true, or the false one has gone. Those with no account get what's true now: Baraka's entry says "It was changed, and then changed back."
   - Seen: she has just "Old Well is now on Sun, Jan 17, 2027, 8:00 AM – 9:30 AM. Sign up again if you can come." It stays after she signs up, and the walk that she then counts for is on Jan 10. Its card has the right day. For the canceled walk, she's still told that it "is now on Mon, Jan 18", and asked to sign up.
3. **A name tag can hide a disputed side, so the map looks as if every side were agreed.**
   - Input: rename Halima Said to Mwanaisha Said, and Lulu Hassan to Mwanaisha Hassan. After Lower Terrace's walk, record everyone as there, the side with Three Stones as disputed, and the other three as agreed. Open the plot's page, and the walk's.
   - Right: that side is drawn as disputed. The ticket asks for "each side drawn as agreed, disputed or open".
   - Seen: on both maps, "Mwanaisha Said" covers the side from stake to stake, but for a few specks, and every line that shows is green. On the walk's map, the tag over the dispute is green, with a tick. The lists beside the maps are right.
4. **The name pickers find nobody if the name ends in a space,** which a phone's keyboard adds after a suggested word.
   - Input: on Three Stones, press Find a witness, and type "Zawadi Temba " or "Temba ". Under Schedule a walk, type "Old Well ".
   - Right: she's listed, and so is the plot. NOTES.md says that spacing doesn't make a name different.
   - Seen: nothing is listed, under "Only those whose land allows it are listed", so it reads as if Zawadi couldn't witness. "Sign them up" says "Choose one of the options." Likewise, someone who was saved with two spaces between her names isn't found by her full name with one.

### For the owner to decide
I saw each of these too.

1. **Moving a fence releases the neighbor along it.** Plots can't overlap, so it takes two saves. Set Mango Grove's west to 5, and then Goat Path's east to 5. Jabari is a neighbor before and after, but loses his place in between, and Mango Grove's ready walk reopens.
2. **A sale that the officer learns of on the walk can't be recorded for it afterward.** Suppose that Omari had bought Goat Path, and came to its walk. Once that's over, give him the plot. The outcome can't have him as the holder, so the walk has to be repeated. He's offered as its witness, and Jabari gets a miss.
3. **An open outcome form takes another officer's results, but can drop who she said came.** Correct Reed Bed, and tick Jabari. Meanwhile another officer saves that Daudi came and disputed his side. The form takes her dispute and her note, but leaves Daudi unticked. The first Save is stopped, with nothing marked. The second records him as absent, and gives him a miss.
4. **An outcome that's half entered is lost on a reload.** If it has only ticks and results, there's no notice either.
5. **Sign up on a door's card clears news that the card doesn't show.** Give Three Stones a new day and a new meeting place. Halima's card has only the day, and signing her up there removes the entry that had the place.
6. **Two officers can each schedule the same plot from Needs a walk.** The second's open dialog doesn't say that it now has a walk, so its neighbors are asked to both.
7. **Small things.** While offline, "Correct the outcome" shows the witness as an id, such as 066499e01d2b…, though it's saved rightly. A phone field with two numbers becomes one link that has both. "Dr. Simon Kariuki" is tagged "Dr."
