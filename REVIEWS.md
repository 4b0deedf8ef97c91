# Reviews

## 2027-01-08, a second look at the same code (c6a8ac4)
**No bug was found.** The review below ran faces for minutes and left out the hands' pixels, so this one tried whole days, the hands, the pacing, and use from another program.

### What was tried
All of it was from callers that aren't committed.
- 1,268 random faces, each run for one to three days and woken only at `next_wake`, a raise or a request. A separate model checked every frame's picture, with the hands worked out by trigonometry, and the notes, the rate limits and each day's account. Nothing was cut on the sure allowance without a request.
- About 50,000 appearances of the second hand, on 970 more faces. Two were under 160 ticks without the wrist falling or midnight, and both lacked two spare redraws, as README.md allows. A figure with two poses moved within 60 periods on 218 faces with ample energy, and within an hour on those 970.
- Days of the chalet, from its sure allowance to 8,000 mJ, with the wrist stuck up, raised each second, and raised every other tick. NOTES.md's two holds on a tight day, on a full-size face, paused the figures for up to 36 minutes, but didn't starve the evening.
- Setting the time across an hour and across midnight, both ways.
- Large inputs: 400,000 raises and previews (under a second), a show of 1,382,399 poses or 1,440 shows and chimes (under 2 seconds), and a day of 1,000 scenes (11 seconds). A year of the chalet takes about two minutes, in line with its day.
- README's first example in a program that adds the package. It gives the same number of transfers and the same energy for animation natively, as JavaScript and as Wasm. The demo saves its film through a link.

### For the owner to decide
README.md or NOTES.md allows each of these, and the worst is first. They use README's bird, call, screen and costs, on 3,000 mJ with the wrist down, unless it says otherwise.
1. **Replacing the watch lets a stuck wrist starve the evening,** against the words of rule 12. Keep the wrist up until 18:00. At 20 past each hour until then, replace the watch with the same time and its account, and raise the wrist again. From 18:00 to 22:00 the bird gets 117 frames, against 4,073 with no replacements, and the whole evening gets 5.9 mJ, against 106. NOTES.md does say that the even share starts afresh with each watch, so its two rules disagree. A program that syncs its clock or changes its face each hour would meet this.
2. **Correcting the clock by a second can lose the hour, or strike it twice.** With README's featured scene, set it from 8 ticks before 15:00 to 8 ticks after. There's no call and no show, and no cut is reported. Set it the other way, and three more calls start one second into the first three, which sounds like four o'clock.
3. **An allowance that's 2% short loses every show.** With that scene, on 1,070 mJ against a sure 1,089, 13 of the 14 calls play, but all 14 shows are cut and the bird stands still until 21:00. The bird then spends 10.9 mJ, though all the shows would have cost 2.4. On 1,075 mJ every call plays, and still no show does.
4. **Replacing the watch at midnight loses a day's report, or repeats it.** Replace it when `now` is midnight, or set it from 8 ticks before to 8 ticks after, and day 0 never gets a `:day_ended`. Set it the other way, and day 0 gets two, of which the second holds only 44,560 nJ. A program that keeps the latest for each day would lose the real one.
5. **The second hand can come and go within one look.** On the chalet with 1,400 mJ, look for two minutes from 12:00. It goes off and comes back seven times, once after only 20 ticks. It has a least time on the screen, but none off it.
6. **A figure that can't be seen still spends.** Put the bird at x = 100, beyond the screen's right edge. The day charges 567 mJ to animation, against 666 with the bird in view. A rehearsal lists none of those frames, since they send no rows, so its transfers add up to just the hands' 15.8 mJ.

## 2027-01-08, after requests were added (f030911)
**No bug was found.**

### What was tried
I read all of the library, and tried it from callers that aren't committed.
- 9,571 random faces, run a tick at a time for up to nine minutes, many across an hour or midnight, with raises, requests and from almost no spare energy to plenty. A separate model checked the notes, the cuts, that no chimes overlap, the account, the hands' energy, `next_wake` and the pixels away from the hands. A rehearsal of each gave the same frames, sounds, cut chimes and last account.
- The ticket's cases 2 to 4. Requests on the edges of a chime, a show and midnight, a million on one tick, and one on every tick of a day in reverse order (under 2 seconds).
- The last tick, the largest costs and allowance, and a chime that lasts a day. Screens from 1 by 1 to 65,535 by 1, 1 by 65,535 and 4,000 by 4,000, each read back from its PBM. Empty, CRLF and non-ASCII artwork.
- The demo, with extreme options and a film that can't be saved.
- Seven deliberate slips, in a scratch copy. Each passed `stet prove` and failed `stet test`, so README.md calls these jobs only tested: charging a request the wrong cost, charging the hands half, choosing a rate when a request wakes the watch, using the wrist-up limit with the wrist down, starting a cued chime a tick late, reporting its cut at the wrong tick, and letting a cut chime hold the buzzer.

### For the owner to decide
README.md or NOTES.md allows each of these, but a wearer could mind. The worst is first. They use README's bird, call, screen and costs, with the wrist down unless it says otherwise.
1. **One request can cut all of a day's shows.** With README's featured scene on its sure allowance, a request at 0:30 cuts the 21:00 call. Since that call isn't covered, all 14 shows are cut too, and the bird doesn't move before 21:00. The call costs 21.6 mJ, and all the shows together only 2.4.
2. **A stuck button can silence the day.** On 3,000 mJ, with that scene, a request on every tick from 0:30 to 0:45 uses all the spare energy. All 14 shows are cut, and the bird stands still until 21:00. Rule 12 protects against a stuck wrist, but nothing does for the button.
3. **A request can leave the cuckoo out for hours.** Make that scene `:cued`, on 1,100 mJ. After a request at 8:00:08, it stays on the screen until 10:57, though it ended at 8:00:08. Without the request, it's gone within the minute. An earlier ticket called this look broken, though there was energy to spare then.
4. **Replacing the watch can strike the wrong hour,** against the aim of rule 6. Make a request at 11:20, replace the watch a second later with the same time and its account, and make another. Both play: 22 calls go to the one buzzer, on 12 different beats, with no cut.
5. **A request just before the hour replaces the hour's chime.** On 3,000 mJ, a request 16 or 31 ticks before 15:00 strikes 2, and the 15:00 call and its show are cut. At 31 ticks, all that overlaps is one tick of silent rest. At 32, everything plays.
6. **The clock can't always be set back.** With the featured scene on its sure allowance, going from 23:00 to 22:00 fails with `AllowanceTooSmall`, so the watch keeps the old time.
7. **Setting the wrong day and correcting it gives a second allowance,** against the words of rule 2. On 1,200 mJ, at 18:00 set day 1 and then day 0 again, handing the account on both times. Day 0 spends 1,324 mJ in all.
8. **A figure can stand still while the wearer looks.** With a second hand and `watched: :fps_1`, a bird with two poses of 8 ticks keeps one pose through a glance of a minute.
