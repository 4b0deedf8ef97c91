# Notes

## Open questions about the spec
There are none.

## Rules that must always hold
1. The time that I see is right, and no figure hides the hands.
2. A day never spends more than its allowance, however often I set the time within it and hand the account on. Setting another day gives a fresh allowance: at once if it's a later day, and at its midnight if it's an earlier one.
3. Decorations are cut before timekeeping is. No decoration or request takes energy that the hands need before midnight, no show takes the chimes', and no other figure or second hand takes the chimes' or a show's.
4. Every figure is drawn at its proper moment. A frame of animation shows the poses of its own tick, so a scene that resumes after a pause is where it would have been without the pause.
5. Sending only the changed rows leaves exactly the picture of a full redraw.
6. A chime plays whole or not at all, so it never strikes the wrong hour. Two chimes never sound at once, however I set the time or press the button.
7. A running watch works in one frame buffer and one spare row, and allocates nothing.
8. The second hand is never on the screen with the wrist down.
9. The same face, power, account, raises and requests always give the same output, however the run is split up.
10. While there's energy for frames, my figures move, even if their loops are round lengths. README.md gives the promise, of more than one pose in any 60 periods, and its limits.
11. A show plays whole, with every pose and its exit on their own ticks, or not at all. Only replacing the watch ends one early.
12. A wrist that's stuck up doesn't starve the evening, even if I replace the watch each minute. The limit is that each new watch pays for a full redraw and learns afresh what a frame costs, whatever the wrist does. Near the sure allowance, that takes the evening's frames, and can take a chime.

## Other rules
These are the ones that neither SPEC.md nor README.md gives. They use README.md's terms.

### The screen and the clock
- A side of a screen or a sprite is 1 to 65,535 pixels. The hands may run off the screen, but their pivot has to be on it.
- The clock has no time zones.

### The day's energy
- Nothing carries over midnight. A watch that starts partway through a day gets the whole allowance, less the spending in any account that it carries on.
- What a minute doesn't use of its full redraw goes to the decorations.
- Deciding that there's nothing to draw costs nothing beyond sleep.
- If the chimes or the shows can't all be paid for, each plays if it's covered when it's due, whatever that leaves for later ones of its kind. The other figures and the second hand pause until all that remain are covered.

### A new watch
- It takes only the account from the old one. Its wrist is down, it has no request waiting, and it isn't told what a frame costs. Its first frame sends every row, and is charged to the hands.
- Its even share starts as what's spare. If it carries on an account, the share is at least what it would be at that tick for a watch with its face and power that started at midnight with no account.
- Its guess at a frame's cost starts low. But if it starts with less than half of its even share, and its first glance begins with no boost, that glance starts as if every recent frame had been a full redraw, the last of them just then (rule 12).

### Chimes and requests
- Chimes that would overlap are refused when the face is made.
- A chime is paid for as it starts, and holds the buzzer until its last note or rest ends, even after midnight. A day's report has the `buzzer_ticks` that were then left. A chime that began before the watch started isn't played, and holds the buzzer only if an account hands it on.
- A request on the tick of a cued chime is cut if that chime plays. A chime that's cut doesn't hold the buzzer, so if it was cut for energy, the request may play.
- A request or a cued chime leaves the full redraw that's set aside to take the second hand off.
- If the hour chime has no notes, a request does nothing, even if a later chime also counts the hour.

### Shows
- Each pose in a featured scene's list gets its frame and its price, even if it has the last one's sprite and place. A scene of just one pose doesn't change as it loops, so its show has only an entrance and an exit.
- While the day's remaining chimes aren't all covered, even a show with no price is cut. So one chime that the day can never afford cuts all the shows before it.
- Energy that a show frees changes the rate only when the watch next wakes for something else.
- Where two shows clash, the refusal names the later one, or the later scene if they start together. For a show that would reach midnight, it names the minute in which that starts.

### The rate
Here and below, figures, scenes, entrances and exits are those that aren't featured, and a show's frames don't count as frames.
- The rate is chosen as if every period had a frame, at the average cost of about the last eight. One that's refused for its cost counts as a full redraw. One with nothing to draw counts as free, but only after a whole minute without a frame.
- If recent frames have been too dear even for one a minute, the figures pause after each frame for as many minutes as that rate's budget takes to pay for it.
- A face that's mostly still gets no faster rate when it does move, even if most of its spare energy goes unused.

### The figures' frames
- A glance starts with a frame, besides that period's own, if there's energy for any rate.
- A period in which the rate changes may have a frame at each rate. An entrance or exit takes the place only of its own rate's frame, and only if it leaves something to draw. The frame that takes off a paused scene takes the place of none.
- Figures that are paused for want of energy stay as they are, even partway through a cued scene, or after its end. At a slow rate a short scene may be missed, or linger until the next frame, which can be almost two periods after the last.
- The screen shows a scene that has ended if any of its sprite's rectangle is on the screen. So one that was paused beyond an edge gets no frame to take it off, but one that's clear or hidden does.
- Cutting a chime doesn't cancel a scene that shares its cue, though the figures are usually paused then.

### The second hand
- It's a decoration, and is taken off when it can't be kept right. Within a tick it counts as other animation, so a frame that only moves it or takes it off comes after the show's.
- If the wrist falls as a minute begins, that minute's frame takes it off, and is charged to the hands.
- In a glance through midnight, the new day's first frame takes it off, and another in the same tick puts it back if that day can pay. Its 160 ticks then start again.
- Once a glance has had the second hand and has no boost left, a still stage alone doesn't bring it back: frames with nothing to draw stop counting as free once the rate is a frame every two seconds.
- Its 160 ticks can spend past the end of the boost, so a day with only about twenty full redraws to spare can lose nearly all of them to two appearances.
