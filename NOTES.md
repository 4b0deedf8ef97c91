# Notes

## Open questions about the spec
- **Should a request play on the very tick of a cued chime that couldn't be paid for?** The ticket cuts one that would *still* hold the buzzer when a cued chime is due. A request comes last in its tick, and by then that chime has been cut, so here it plays if it can be paid for.
- **Should a new watch be told what a frame costs?** It starts from a low guess, so one that's replaced each minute overspends on a tight day, whatever its even share. Here it guesses high only where rule 12 needs that (see the last rules below). With the wrist down it still guesses low: README's bird on 1,100 mJ, set each minute until 18:00, gets 42 frames in the next four hours, against 311.

## Rules that must always hold
1. The time that I see is right, and no figure hides the hands.
2. A day never spends more than its allowance, however often I set the time within it and hand the account on. Setting another day gives a fresh allowance: at once if it's a later day, and at its midnight if it's an earlier one.
3. Decorations are cut before timekeeping is: they never take energy that the hands need before midnight. No figure or second hand takes the chimes'.
4. A scene that resumes after a pause is where it would have been without the pause.
5. Sending only the changed rows leaves exactly the picture of a full redraw.
6. A chime plays whole or not at all, so it never strikes the wrong hour. Two chimes never sound at once, however I set the time or press the button.
7. A running watch works in one frame buffer and one spare row, and allocates nothing.
8. The second hand is never on the screen with the wrist down.
9. The same face, power, account, raises and requests always give the same output, however the run is split up.
10. While there's energy for frames, my figures move, even if their loops are round lengths. README.md gives the promise, of more than one pose in any 60 periods, and its limits.
11. Every figure is drawn at its proper moment: a frame of animation shows the poses of its own tick.
12. A wrist that's stuck up doesn't starve the evening, even if I replace the watch each minute.
13. A show plays whole, with every pose and its exit on their own ticks, or not at all. Only replacing the watch ends one early.
14. No show takes energy that the hands or the chimes need, and no other figure or second hand takes a show's.
15. A request never takes energy that the hands need before midnight.
16. Without requests, every output is that of a watch with no button. Nothing is set aside for them.

## Other rules
- An allowance that can't keep time is refused when the watch is made, with the least that would do: a day of sleep and a full redraw each minute. What the minutes don't use of that goes to the decorations.
- The second hand is a decoration. It's taken off the screen when it can't be kept right.
- Each day has its own allowance, and nothing carries over midnight. A watch that starts partway through a day gets all of it, less the spending in any account that it carries on.
- A chime is paid for as it starts, even if it ends after midnight. One that had begun before the watch started isn't played.
- If the chimes can't all be paid for, each plays if there's enough when it's due, and the figures pause until the remaining ones are covered.
- Chimes that would overlap are refused when the face is made, since there's one buzzer.
- A chime that plays holds the buzzer until its last note or rest ends, even after midnight. One that was cut doesn't hold it, and one that began before the watch started does only if an account hands it on.
- The account in a day's report has the `buzzer_ticks` that were left at midnight.
- A request is cut while another chime is playing, even on the tick on which a cued chime starts (rule 6).
- While a show has frames left to pay for, a request is cut unless it leaves enough for those and for the day's remaining chimes (rules 13 and 14).
- A request leaves the full redraw that's set aside to take the second hand off, as a cued chime does.
- If the hour chime has no notes, a request does nothing, even if a later chime also counts the hour.
- Cutting a cued chime cuts a show that's due on its tick. It doesn't cancel any other scene that shares its cue, but the figures are usually paused then, until the later chimes are covered.
- Each pose in a featured scene's list gets its frame and its price, even if it has the last one's sprite and place. A scene of just one pose doesn't change as it loops, so its show has only an entrance and an exit.
- While the day's remaining chimes aren't all covered, every show that's due is cut, even one with no price. So one chime that the day can never afford cuts all the shows before it.
- If the shows can't all be paid for, each plays if its own price is covered when it's due, whatever that leaves for later shows. The other figures and the second hand pause until the remaining ones are covered.
- A show's frames don't go by any rate. In the rules below, figures, scenes, entrances and exits are those that aren't featured, and a show's frames don't count as frames. Energy that a show frees changes the rate only when the watch next wakes for something else.
- Within a tick, the second hand counts as other animation, so a frame that only moves it or takes it off comes after the show's.
- Where two shows clash, the refusal names the later one, or the later scene if they start together. For a show that would reach midnight, it names the minute in which that starts.
- Rates run from 16 frames a second to one a minute. If recent frames have been too dear even for that, the figures pause after each frame for as many minutes as that rate's budget takes to pay for it.
- Figures that are paused for want of energy stay as they are, even partway through a cued scene, or after its end. At a slow rate a short scene may be missed, or linger until the next frame, which can be almost two periods after the last.
- The screen shows a scene that has ended if any of its sprite's rectangle is on the screen. So one that was paused beyond an edge gets no frame to take it off, but one that's clear or hidden does, and the other figures move in that frame.
- An entrance or exit that leaves nothing to draw doesn't use up its period's frame.
- A period in which the rate changes may have a frame at each rate. An entrance or exit takes the place only of its own rate's frame. The frame that takes off a paused scene takes the place of none.
- With the wrist down, the rate is one that half of the spare energy could keep up until midnight. With it up, the rate can be 32 times that, while what's spare is at least half of the even share. That share is what was spare as the day or the watch started, and falls evenly to nothing at midnight. A watch that carries on an account starts with the larger of what's spare and the share, at that tick, of a watch with its face and power that started at midnight with no account.
- The rate is chosen as if every period had a frame, at the average cost of about the last eight. One that's refused for its cost counts as a full redraw, so that the watch doesn't keep waking to try. One with nothing to draw counts as free, but only after a whole minute without a frame. In a glance that has had the second hand and has no boost left, those stop counting once the rate is a frame every two seconds.
- A face that's mostly still gets no faster rate when it does move, even if most of its spare energy goes unused.
- Raising the wrist draws a frame at once, besides that period's own, if there's energy for any rate. Raises that touch or overlap are one glance, so only the first does.
- The wrist-down rate applies from the first tick with the wrist down.
- The second hand shows only while the wrist is up and the rate is at least a frame a second. If the wrist falls as a minute begins, that minute's frame takes it off, and is charged to the hands.
- Once a glance has had the second hand and has no boost left, a still stage alone doesn't bring it back. A hold can still spend past the end of the boost, so a day with only about twenty full redraws to spare can lose nearly all of them to two holds.
- In a glance through midnight, the new day's first frame takes the second hand off, and another in the same tick puts it back if that day can pay. Its 160 ticks then start again.
- The first frame sends every row, since the screen's contents aren't known, and is charged to the hands.
- Deciding that there's nothing to draw costs nothing beyond sleep.
- A side of a screen or a sprite is 1 to 65,535 pixels. The hands may run off the screen, but their pivot has to be on it.
- The clock has no time zones.
- A new watch takes only the account from the old one. Its wrist is down, it has no request waiting, and it learns afresh what a frame costs.
- If a watch starts with less than half of its even share, and its first glance begins with no boost, that glance starts as if every recent frame had been a full redraw, the last of them just then (rule 12).
- Each new watch's first frame is a full redraw, so replacing it often takes energy from the figures, whatever the wrist does.
