# Body Clock Across a Trip

This web page helps airline staff show crews why equal hours off can feel so different. It lays a trip's flights on a timeline, and runs two plans for sleep and light under them. One stays on home time, and the other adapts to local time. For each plan it shows the crew's body clock, how tired they get, and which duties fall in the body's night.

It's a teaching model with round numbers. It isn't medical advice, and can't say whether a roster is safe or legal.

## Start it

The page is written in Stet, and runs in the browser with no server. Run this, and open http://127.0.0.1:8080.

```sh
stet run --watch
```

## Compare the two plans for a layover

1. The page opens on the example "Two equal layovers", which flies London → Los Angeles → Tokyo → London. If it shows another trip, pick that one under **Examples**. The crew has 18 hours off in both Los Angeles and Tokyo, from 13:30 to 07:30 local time.
2. Scroll down to **Why equal hours off feel different**, where each layover has a card. The two cards give these figures.

   | Layover | Plan | Feels like | Sleep | Of that, in body night | Tiredness at the end |
   |-|-|-|-|-|-|
   | Los Angeles | Stay on home time | 21:23 – 15:31 | 10 h | 7 h 51 min | 7 |
   | Los Angeles | Adapt to local time | 21:23 – 14:17 | 11 h | 4 h 35 min | 8 |
   | Tokyo | Stay on home time | 03:58 – 22:02 | 10 h | 1 h 25 min | 33 |
   | Tokyo | Adapt to local time | 02:46 – 21:10 | 11 h | 2 h 43 min | 24 |

   The same ten hours of sleep leave the home-time crew at 7 in Los Angeles and 33 in Tokyo, because so little of the sleep in Tokyo falls in the body's night.
3. Read the verdict above the timeline. It says, "Adapting leaves the crew fresher. On duty after a layover, tiredness peaks at 74 on home time and 67 when adapting."
4. Click the flight to Tokyo in the timeline's Roster row. In the bar above the timeline, press **An hour later**, which is the "1 h" button on the right. Tokyo now has 17 hours off, and both plans end it at 36. The verdict says that there's little between the two plans, with peaks of 77 and 79.
5. Press **Undo**, and the peaks are 74 and 67 again.

## Try your own trip

- Press **Edit flights**, and enter the local times on each ticket, each place's offset from UTC and the ride to its hotel. That's also where you add or remove a flight, a break on board or a change of clocks.
- Drag along the timeline or press **Play** to move the playhead. The dials under it show local time, and each plan's body time and tiredness. You can zoom out until the whole trip fits.
- Each sleep, nap, spell of daylight or spell in dark glasses is a *clip*. Drag a clip or a break to move it, or drag its ends to trim it. Once it's selected, the arrow keys and the bar's buttons adjust it by a quarter of an hour. The foot of the page lists the keys.
- Below the cards, a chart lets you try the same trip at other take-off times, and a table compares the plans duty by duty.
- Press **Copy link** to keep the trip or to send it to someone.

## Known limits

- On a phone, a short clip has no middle to drag until you zoom in.
- A still press of the mouse can move a clip if Play scrolls the timeline under it.
- A clip's arrow keys stop working after a scrub or a trim button.
- In a long form, a refusal can be out of sight.
- Undo of a move sends the playhead to the last duty if a change in the form was made and undone in between.
- The suggestions are rules of thumb, and not the best that's possible. A quarter of an hour can add or remove a nap, or swap a layover's only night for a sleep by day, and that can turn the verdict.
- Stet's pages are experimental. This one has only been tried in Chromium, and touch only on its emulated screen.

## The rules, and how they're checked

A rule that's *proved* holds for every input. One that's *only tested* has been tried on chosen or random inputs. The model's time, light, sleep and tiredness are mostly proved, and so is what an edit may change. What the page draws and says, and how it takes keys and pointers, is only tested.

### Flights and local time

The page looks up no time zones, so it only knows of a change of clocks that's entered. A stop's zone is the one on landing. Its clocks can go an hour forward or back once, at a time that's entered by the clocks before the change. Home time is that of the first take-off.

These are proved:
- Elapsed time is exact. A flight lasts the difference between its ticket's times, less the difference between the offsets, and those times read back unchanged. A take-off after a change of clocks is read by the new ones.
- A ticket is accepted just when it lasts more than nothing and at most 24 hours, in the years 2000 to 2099 by UTC, and it leaves after any change of clocks where it starts and lands before any where it ends. One that's accepted would be refused with its landing dated a day late.
- Flights are accepted as a trip just when there are 1 to 12 in at most 14 days, each leaves from where the last one landed and no sooner, and only stops between two flights have a change of clocks.
- A trip that the form accepts has the dates, times, zones, rides, changes of clocks and breaks that were typed.
- Local time is home's until the first take-off, and then that of the place last taken off for. It only jumps at a take-off, by the difference between the offsets, and at a change of clocks. Just before a take-off's jump, it agrees with the ticket.
- Each flight is inside a duty from an hour before take-off until half an hour after landing.

These are only tested:
- The form accepts every such trip, explains any other, and reopens as it was typed. Its fields and buttons change the right rows, and its limits on dates do fall in those years. Escape or a reload asks before it drops what's been typed.
- A stop that leaves less than two hours at the hotel is part of one duty, and has no card.
- A new change of clocks starts as forward at 02:00 on the day after the landing. It stays with its stop, and is dropped for good as soon as the flight to its stop is removed or no flight follows.
- Another take-off time in the chart moves every flight, break and change of clocks together.
- The timeline marks each change of clocks. It also marks each take-off at which the zone changes, and starts the row of dates again there.
- A flight is labeled as crossing the date line if its two offsets are over 12 hours apart, whichever way it goes. No figure depends on that.

### Light and the body clock

The sun is up from 07:00 to 19:00 local time everywhere. How strongly light pulls the clock is only tested, and these are proved:
- In each plan, the body clock starts on home time, and gets every minute's light. It's dark during sleep, a nap, a break or dark glasses. Otherwise, a ride or a daylight clip gives daylight while the sun is up, and any other time is indoor light. So a change of clocks only moves the body clock through the sun.
- Light from 04:00 to 11:00 body time pulls the clock earlier, and light from 19:00 to 04:00 pulls it later. At other hours, or in the dark, it stays still.
- In any 24 hours, the clock moves at most 1 hour earlier or 1½ hours later. Until it reaches that limit, it follows the pull in full.

### Tiredness and duties

These are proved:
- The timeline starts at 18:00 home time, 9 to 33 hours before the crew leaves home, with tiredness at 22.
- Tiredness rises by 2 an hour awake, and by 3 on duty. In sleep or a nap, it falls by 6 an hour in the body's night and 3 in its day, as far as 0. Those rates are 4 and 2 in a bunk, and 2 and 1 in a seat. On top of that is a daily low, which is 24 at 04:00 body time and 3 less for each hour away.
- The body's night is from 23:00 to 07:00 body time. The minutes that are found for marking a duty are just those in that night and outside a break, and its figure is the number of them.
- A duty's peak is its highest tiredness outside a break. The verdict goes by the highest peak after the first duty.

These are only tested:
- The marked minutes are drawn in red, and the cards give each layover's figures.
- The verdict calls a lead of under 3 points a draw.
- Above 100, the tiredness dial and a peak's bar in the table say "Off the scale".

### Suggested plans

A plan follows the suggestion until it's edited. A plan's hours here are home time in one and local time in the other, and not body time. At a stop whose clocks change, adapting goes by the new ones throughout.

These are proved:
- The crew sleeps from 23:00 to 07:00 on every night that's wholly on the timeline and 45 minutes clear of the duties and rides.
- They get at least five hours of sleep at a stretch before the trip, and in each layover of 18 hours or more.
- If an early start cuts a stop's last night to under five hours but over two, they sleep from 21:00 for as long as there's room, and three hours or less is a nap. That holds at home, and in a layover where they were at the hotel by 06:15 that morning.

These are only tested:
- Such a short night replaces any nap before the duty, and later stops go by what the crew would have had without it.
- The suggestions also have naps, light, and a sleep by day where a layover has no night. Breaks change only the light, which goes by the body clock as they leave it.
- Picking an example or another take-off time starts both plans afresh.

### Clips

A clip *fits* if it lasts at least 15 minutes, is on the timeline and is clear of the duties. Sleep and naps have to be clear of the rides too.

These are proved:
- Every clip in a plan fits, whether it was suggested, edited, saved or opened from a link. So suggested sleep never overlaps a duty or a ride.
- A clip that fits is kept whole, unless it overlaps one in its lane that was added before it. A plan that's rebuilt from its clips is unchanged.
- A move or a trim goes as near to where it was asked as there's room for, and a new clip is only refused if its lane has no room at all. No edit changes another clip.

These are only tested:
- A new clip goes as near to the playhead as it can. Clips and breaks snap to the clock's quarter hours.
- On a touch screen, a tap only selects a clip or a break. A finger drags one that was already selected, once it has gone more than 10 pixels in any direction, and can then come back to any quarter hour.

### Breaks on board

A break is rest in a bunk or a seat. It belongs to its flight, so both plans have it, and the page never suggests one.

These are proved:
- A flight's breaks are accepted just when they're within its limits. There can be two, which may touch but not overlap, and which together take at most half of the flight. Each lasts at least 30 minutes, starts at least 30 minutes after take-off, and ends at least an hour before landing.
- In any plan, just the minutes of the breaks are spent in a bunk or a seat, and a duty's rest on board is the number of them.
- A move or a trim goes as near to where it was asked as the limits allow, even past the other break, and changes nothing else in the flight.
- A flight that's added in the form starts with no breaks.

These are only tested:
- A new break starts blank, in a bunk. Hours or minutes that are left blank count as 0, and breaks stay in the order that they were entered.
- Moving or trimming a break doesn't make either plan an edited one. Delete on a break or a flight says that it's removed in Edit flights.

### Moving one flight

These are proved:
- A move shifts one flight's take-off and landing by just a quarter of an hour or an hour. Its breaks keep their time after take-off, and nothing else in the roster changes.
- A move is refused just when the flight would overlap or pass another, reach a change of clocks, make the trip longer than 14 days or leave the years 2000 to 2099.

These are only tested:
- A move gives the same trip as retyping the flight's two times, and one that's refused says why.
- A click or Tab picks a flight, until something else is picked or Escape is pressed. A drag that starts on one only scrubs.
- The arrow keys move the picked flight by a quarter of an hour, or with Shift by an hour, while the focus is on it, its buttons or the timeline. On the playhead's slider they scrub.
- The playhead rests at the start of the last duty until it's put somewhere. It stays there through a move of a flight or a break, and through Undo or Redo of one. If that leaves it off the timeline, it waits at the end. Any other new flights send it back to the last duty, even if they come from a move in another tab.

### Edited plans when the flights change

A *stop* is home before the first flight, or the time after a flight, until the next one if there is one.

These are proved:
- A suggested plan follows the new flights. An edited plan stays edited, and shows just the clips that are saved for it.
- An edited clip stays with its stop. It moves by as many whole days as the stop's landing has, or at home the first take-off, rounded to the nearest day with a tie going to the later. So moving one flight from the timeline shifts no clip.
- It then loses only what no longer fits in that stop, and a layover with the same arrival, departure and ride loses nothing. Removing a flight drops the clips of the stop that it led to.
- If a change adds time at the start of the timeline, an edited plan gets all of the sleep and naps that are suggested for it. That's the time at home before the old start, once that has moved with home's clips.
- An edited plan gains nothing else. So a layover that grows by a day leaves it awake for that day, and moving a flight back doesn't mend a clip that was cut.
- A flight that's added in the form is a new one, even with a removed flight's times.
- If the saved trip has places with the same names, in the same order, as when the form was opened, its flights are the form's whatever their times. Otherwise the form knows a flight by when and where it landed, and counts any other as removed.

These are only tested:
- A message tells of added sleep, and of a move that cuts a clip. After the form is saved, one says that other added time stays empty, and whether any clip was dropped. A clip that's only cut away by new times for the same stops doesn't count as dropped.
- If the flights or their breaks change while the form is open, as from another tab, Save flights asks first, and warns of any drop. It asks again if the flights or that warning change meanwhile.

### Saving and Undo

The browser saves one trip, with its edits, and a link holds one too. Undo's history lasts until the tab is closed or reloaded. Where the page says that Undo brings a trip back, that trip is *promised*.

These are proved:
- A change in this tab keeps the 200 steps before it.
- A promised trip is never forgotten, whatever is done here or in another tab. After any change, enough presses of Undo reach it.
- Right after another tab's save, any Undo counts as dropping that save, and taking it promises what it drops.

These are only tested:
- Each edit, move or saved form is one step of Undo, which brings back the trip and both plans exactly.
- The page promises a trip when a link replaces it, when an example replaces your own, when the form replaces flights that changed under it, when another take-off time drops its edits, and when a move cuts its clips.
- Steps that aren't promised are forgotten after those 200, or when another tab saves, so a press of Undo may skip some. The page asks before any Undo that would drop another tab's save, and after a yes, Redo brings it back.
- A new change ends Redo, and a promised trip that only Redo could have reached goes to the far end of Undo.
- The page asks before a link or an example replaces any trip but an untouched example.
- Links and saved trips read back as they were written. If the saved trip can't be read, the page shows the opening example and says so. A link is damaged if it breaks a rule for flights or breaks, or has more clips than its timeline could hold.

### Where the checks stop

The proofs are about the files in site/src/rules, and not about which plan's answers the page draws where. They say nothing about speed, or about a call that panics. Some things are checked as the page runs. A trip from a link or from storage is checked as it's read, and a flight's breaks whenever it's made or changed. Each save of the form checks that no two flights match the same row.

The tests go further in these ways:
- They compare the rules' figures with a plain model that calls none of them, on random trips whose zones, rides, stops, changes of clocks and breaks lean toward their limits.
- They read the page's figures back for the opening trip and for Singapore. For the other examples, a trip through odd zones and the longest trip, they compare the dates, dials, red marks, curves, cards, table and verdict with that model.
- They check where the sky, the hands, the clips and the marks are drawn, and the take-off chart, for only one or two trips each.
- They zoom at several widths, where labels that have no room are shortened or left out, and they open a link with thousands of clips against a time limit.

## The code

```sh
stet test      # The page's tests need Chromium.
stet prove
stet release   # Writes the site to site/dist.
```

In site/src, rules/ has the model and its claims, with no vars or views. The open trip, the playhead, the selection and the edits are in state/, and timeline/, dials/ and findings/ draw them. The page tests are beside app.stet, and share helpers.tests.

The page uses Stet's look, icons, dialog, menus, toasts, tooltips, shortcuts and extra/data_table. These parts might have fitted, and were left out:
- extra/undo forgets its oldest step or all of them, so it can't keep the promised trips.
- extra/zoomable scales a picture both ways, and the timeline only stretches in time, under labels that stay put.
- widgets/range_slider has one range to a track. A lane has many clips, which also move as a whole.
- widgets/combobox isn't needed for some forty offsets, which fit a plain select.
