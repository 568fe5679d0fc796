# Reviews

## 2027-01-09, after "Move one flight from the timeline"

I read all of the code, and tried the page in Chromium. I moved flights by buttons and keys: into each other, against the 14-day limit on a trip of 12 flights, there and back, and with a key held down. I made 200 random moves across the five examples, each with an edited plan, and checked the saved trip after each: only that flight had moved, no clip had, no sleep overlapped a duty or a ride, and Undo was exact. I also tried two tabs, Undo with the form open, full storage, odd numbers in a break's fields, links with impossible flights or huge numbers, random steps, and a phone's width. Nothing panicked or hung.

### Bugs, worst first

**1. A quarter-hour move can give an edited plan a whole day with no sleep, and turn the verdict round without a word.**
- Input: open "A night in New York", and move flight 1 six hours earlier, to Mon 05:00. Move the home-time plan's Sunday sleep a quarter of an hour earlier. The verdict is for home time, 44 to 47. Now move flight 1 a quarter earlier, to 04:45.
- Right answer: about what it was, since no clip is cut and the crew only starts 15 minutes sooner. The suggested home-time plan still has 44 there. At the least, the page should say that it has added a sleepless night, as the form does when it adds time.
- What it did: "Adapting leaves the crew fresher", 90 to 49, and no message. The timeline now starts on Saturday evening instead of Sunday, and the edited plan is awake through Saturday night, while the suggested plan sleeps. The opening trip with an edited home-time plan does the same at the same step, from 87 and 92 to 137 and 94.

**2. A change in another tab takes away the Undo that the page has promised, and a replaced trip is lost.**
- Input: in tab A, rename Los Angeles to Seattle and save. In tab B, open a link to another trip, and answer "Replace my trip". Back in tab A, move a flight, and then undo that.
- Right answer: Undo in tab B brings back the Seattle trip. Its question said "Undo brings yours back, but only until this tab is closed or reloaded", README.md says the same, and neither tab was closed or reloaded. Otherwise, the question has to give the real limit.
- What it did: Undo is disabled in both tabs, with no message, and the Seattle trip is nowhere in storage. It's the same with an example in place of the link.

**3. Holding an arrow key on a flight uses up Undo, and a replaced trip is lost in one tab too.**
- Input: save the Seattle trip, and replace it with "Four days in San Francisco". Tab to flight 2, and hold the right arrow for 200 repeats, which is about seven seconds on a usual keyboard. It then leaves Sun 11:00. Undo as far as it goes.
- Right answer: the Seattle trip, by the same promise as in 2. Neither the page nor README.md gives a limit on Undo's steps.
- What it did: Undo stops after 200 steps, at the example.

**4. Undo of a move can throw the playhead to the last duty.** This one is small.
- Input: in the opening trip, move flight 2 an hour later. Rename Los Angeles in the form, save, and Undo. Scrub to Mon 16:00 in Los Angeles, and Undo the move.
- Right answer: the playhead stays. README.md says "A move leaves the playhead where it was put, and so does its Undo."
- What it did: it jumped to Thu 07:30 in Tokyo.

### For the owner to decide

README.md gives each of these as a rule, but each can cost someone their edits. Undo mends them only within the limits in bugs 2 and 3.

- **Should a flight that another tab has moved count as removed?** Edit the opening trip's home-time plan, and open the form. In another tab, move flight 2 a quarter later. Save the form, and answer "Replace the trip". The flights are just as they began, but every edited clip in Tokyo has gone, and that plan's peak is 129 instead of 75. The question doesn't mention clips, and the message afterward says "Edited plans keep each stop's clips".
- **Should moving a flight back bring back the clips that it cut?** With that edited plan, move flight 2 three hours earlier and then three hours later. The Tuesday nap has gone, and the same flights give 85 instead of 75. A message does say that clips were cut, but trying a flight both ways is what the buttons are for.
- **Should the take-off chart ask before it drops edits?** One click on another bar replaces both edited plans with suggestions, with only a message. A link or an example asks first.

## 2027-01-09, a second review of the same code

I looked where the review above didn't: at touch, editing clips, the suggested plans, and the browser around the page. Its bugs are still open, and aren't repeated here. I drove the built page in Chromium with mouse, key and touch events. The touch screen was Chromium's emulated one, and not a real device.

I moved each example's flights eight hours each way, a quarter at a time, and looked for jumps in the verdict. I also tried a stay of about 11 days at every whole offset from UTC−12 to UTC+14, and adapting went the short way round in each. These all held: Escape pressed again and again or held over a draft, Back over a draft, a link opened under the form, a tab that comes back by Back or from being frozen after another tab has saved, blocked storage, Copy link over plain HTTP, dates typed by key, impossible years, sorting the table and picking a peak in it, dragging on a trip of 12 flights, and dark mode. Nothing panicked or hung.

### Bugs, worst first

**1. On a touch screen, a tap that slips a little moves the clip or the break, and saves that with no message.**
- Input: open the opening trip on a touch screen of 390 × 844. Tap the home-time plan's sleep at Wed 15:00, which isn't selected, and let the finger slip 6 pixels to the right before it lifts.
- Right answer: the clip is selected, and nothing changes. Chromium itself counts that as a tap, and sends a click. A real swipe of 40 pixels from the same spot leaves the clip alone. On a phone, a tap is the way to see a clip's times.
- What it did: the sleep moved to Wed 16:00 – Thu 00:00, the plan became an edited one, and its peak went from 74 to 78. A slip of 4 pixels is enough, and a tablet's width does it too. In the Singapore example, a tap that slips 6 pixels left on flight 2's break moves it an hour earlier, and 39 and 73 become 41 and 68.

**2. On a phone, dragging a nap by its middle trims it instead of moving it.**
- Input: on that screen, at the opening zoom, tap the home-time plan's nap at Tue 04:00 – Tue 06:00 to select it. Then drag it from its middle about 20 pixels to the left.
- Right answer: a two-hour nap, about three hours earlier. The hint says "Drag a clip to move it, or its ends to trim it", and so does README.md.
- What it did: the nap was cut to Tue 04:00 – Tue 04:15, and the peak went from 74 to 83. From a pixel further left, it grew to Tue 00:45 – Tue 06:00. I tried every pixel across it, and none moves it. No button moves a clip either. It only gets a middle to hold after Zoom in, which nothing says.

**3. During Play, a press that never moves can move a clip.** This one is small.
- Input: in the opening trip, in a window 1440 pixels wide, zoom in twice and press Play. As the playhead nears the right edge, press the home-time plan's Sunday sleep. Keep the mouse still, and let go just after the timeline has scrolled.
- Right answer: the clip is only selected, as by any click.
- What it did: the sleep moved from Sun 23:00 to Mon 00:00, which is as far as it can go before the ride, and the plan became an edited one.

### For the owner to decide

- **Should a suggested plan drop a night that's just under five hours?** README.md calls the suggestions rules of thumb, but this one can decide the verdict. In "Four days in San Francisco", move flight 2 earlier to Fri 04:15. Adapting is fresher, 44 to 52. A quarter earlier still, home time is fresher, 50 to 68, with no message. The adapting plan's sleep from 21:00 to 02:00 has become a nap from 23:45 to 01:45. Trim that nap's start back to 21:00, and adapting wins again, 46 to 50. So the suggestion turned the verdict, and not the flight. I found a jump of 15 to 24 points at such a take-off in all five examples. The proved "five hours at a stretch" still holds, since an earlier night meets it.
- **Should the keys still act on the selected clip after a scrub or a trim button?** They do on a picked flight. Click a clip, and then scrub or press "End later". It's still shown as selected, but the right arrow does nothing to it.
- **Should a refusal be brought into view?** In the form for a trip of 12 flights, make flight 2 leave before flight 1 lands, and press Enter in a field near the top. Nothing in view changes, and the flights there still read in green. The message is over 600 pixels below the window. On a phone, it's out of sight even for the opening trip.
