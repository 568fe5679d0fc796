# Reviews

## 2027-01-09, after "Move one flight from the timeline"

I read all of the code, and tried the page in Chromium. I moved flights by buttons and keys: into each other, against the 14-day limit on a trip of 12 flights, there and back, and with a key held down. I made 200 random moves across the five examples, each with an edited plan, and checked the saved trip after each: only that flight had moved, no clip had, no sleep overlapped a duty or a ride, and Undo was exact. I also tried two tabs, Undo with the form open, full storage, odd numbers in a break's fields, links with impossible flights or huge numbers, random steps, and a phone's width. Nothing panicked or hung.

### Bugs, worst first

**1. A quarter-hour move can give an edited plan a whole day with no sleep, and turn the verdict round without a word.**
- Input: open "A night in New York", and move flight 1 six hours earlier, to Mon 05:00. Move the home-time plan's Sunday sleep a quarter of an hour earlier. The verdict is for home time, 44 to 47. Now move flight 1 a quarter earlier, to 04:45.
- Right answer: about what it was, since no clip is cut and the crew only starts 15 minutes sooner. The suggested home-time plan still has 44 there. At the least, the page should say that it has added a sleepless night, as the form does when it adds time.
- What it did: "Adapting leaves the crew fresher", 90 to 49, and no message. The timeline now starts on Saturday evening instead of Sunday, and the edited plan is awake through Saturday night, while the suggested plan sleeps. The opening trip with an edited home-time plan does the same at the same step, from 87 and 92 to 137 and 94.

**2. A change in another tab takes away the Undo that the page has promised, and a replaced trip is lost.**
- Input: in tab A, rename Los Angeles to Seattle and save. In tab B, open a link to another trip, and answer "Replace my trip". Back in tab A, move a flight, and then undo that.
- Right answer: Undo in tab B brings back the Seattle trip. Its question said "Undo brings yours back, but only until this tab is closed or reloaded", README.md says the same, and neither tab was closed or reloaded. Otherwise, the question has to give the real limit.
- What it did: Undo is disabled in both tabs, with no message, and the Seattle trip is nowhere in storage. It's the same with an example in place of the link.

**3. Holding an arrow key on a flight uses up Undo, and a replaced trip is lost in one tab too.**
- Input: save the Seattle trip, and replace it with "Four days in San Francisco". Tab to flight 2, and hold the right arrow for 200 repeats, which is about seven seconds on a usual keyboard. It then leaves Sun 11:00. Undo as far as it goes.
- Right answer: the Seattle trip, by the same promise as in 2. Neither the page nor README.md gives a limit on Undo's steps.
- What it did: Undo stops after 200 steps, at the example.

**4. Undo of a move can throw the playhead to the last duty.** This one is small.
- Input: in the opening trip, move flight 2 an hour later. Rename Los Angeles in the form, save, and Undo. Scrub to Mon 16:00 in Los Angeles, and Undo the move.
- Right answer: the playhead stays. README.md says "A move leaves the playhead where it was put, and so does its Undo."
- What it did: it jumped to Thu 07:30 in Tokyo.

### For the owner to decide

README.md gives each of these as a rule, but each can cost someone their edits. Undo mends them only within the limits in bugs 2 and 3.

- **Should a flight that another tab has moved count as removed?** Edit the opening trip's home-time plan, and open the form. In another tab, move flight 2 a quarter later. Save the form, and answer "Replace the trip". The flights are just as they began, but every edited clip in Tokyo has gone, and that plan's peak is 129 instead of 75. The question doesn't mention clips, and the message afterward says "Edited plans keep each stop's clips".
- **Should moving a flight back bring back the clips that it cut?** With that edited plan, move flight 2 three hours earlier and then three hours later. The Tuesday nap has gone, and the same flights give 85 instead of 75. A message does say that clips were cut, but trying a flight both ways is what the buttons are for.
- **Should the take-off chart ask before it drops edits?** One click on another bar replaces both edited plans with suggestions, with only a message. A link or an example asks first.
