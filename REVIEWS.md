# Reviews

## 2027-01-08, after requests were added (f030911)
**No bug was found.**

### What was tried
I read all of the library, and tried it from callers that aren't committed.
- 9,571 random faces, run a tick at a time for up to nine minutes, many across an hour or midnight, with raises, requests and from almost no spare energy to plenty. A separate model checked the notes, the cuts, that no chimes overlap, the account, the hands' energy, `next_wake` and the pixels away from the hands. A rehearsal of each gave the same frames, sounds, cut chimes and last account.
- The ticket's cases 2 to 4. Requests on the edges of a chime, a show and midnight, a million on one tick, and one on every tick of a day in reverse order (under 2 seconds).
- The last tick, the largest costs and allowance, and a chime that lasts a day. Screens from 1 by 1 to 65,535 by 1, 1 by 65,535 and 4,000 by 4,000, each read back from its PBM. Empty, CRLF and non-ASCII artwork.
- The demo, with extreme options and a film that can't be saved.
- Seven deliberate slips, in a scratch copy. Each passed `stet prove` and failed `stet test`, so README.md calls these jobs only tested: charging a request the wrong cost, charging the hands half, choosing a rate when a request wakes the watch, using the wrist-up limit with the wrist down, starting a cued chime a tick late, reporting its cut at the wrong tick, and letting a cut chime hold the buzzer.

### For the owner to decide
README.md or NOTES.md allows each of these, but a wearer could mind. The worst is first. They use README's bird, call, screen and costs, with the wrist down unless it says otherwise.
1. **One request can cut all of a day's shows.** With README's featured scene on its sure allowance, a request at 0:30 cuts the 21:00 call. Since that call isn't covered, all 14 shows are cut too, and the bird doesn't move before 21:00. The call costs 21.6 mJ, and all the shows together only 2.4.
2. **A stuck button can silence the day.** On 3,000 mJ, with that scene, a request on every tick from 0:30 to 0:45 uses all the spare energy. All 14 shows are cut, and the bird stands still until 21:00. Rule 12 protects against a stuck wrist, but nothing does for the button.
3. **A request can leave the cuckoo out for hours.** Make that scene `:cued`, on 1,100 mJ. After a request at 8:00:08, it stays on the screen until 10:57, though it ended at 8:00:08. Without the request, it's gone within the minute. An earlier ticket called this look broken, though there was energy to spare then.
4. **Replacing the watch can strike the wrong hour,** against the aim of rule 6. Make a request at 11:20, replace the watch a second later with the same time and its account, and make another. Both play: 22 calls go to the one buzzer, on 12 different beats, with no cut.
5. **A request just before the hour replaces the hour's chime.** On 3,000 mJ, a request 16 or 31 ticks before 15:00 strikes 2, and the 15:00 call and its show are cut. At 31 ticks, all that overlaps is one tick of silent rest. At 32, everything plays.
6. **The clock can't always be set back.** With the featured scene on its sure allowance, going from 23:00 to 22:00 fails with `AllowanceTooSmall`, so the watch keeps the old time.
7. **Setting the wrong day and correcting it gives a second allowance,** against the words of rule 2. On 1,200 mJ, at 18:00 set day 1 and then day 0 again, handing the account on both times. Day 0 spends 1,324 mJ in all.
8. **A figure can stand still while the wearer looks.** With a second hand and `watched: :fps_1`, a bird with two poses of 8 ticks keeps one pose through a glance of a minute.
