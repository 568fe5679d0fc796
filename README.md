# Body Clock Across a Trip

A web page that shows flight crews why equal hours off can feel so different. It lays a trip's flights on a timeline, and runs two plans under them: staying on home time, and adapting to local time. It opens on a trip round the world with two 18-hour layovers that look the same on the local clock, and aren't.

It's a teaching model with round numbers. It isn't medical advice, and can't say whether a roster is safe or legal. It's written in Stet, whose pages are experimental, and has only been tried in Chromium.

## Using it

- **Scrub** by dragging along the timeline, or press Play. The dials under the playhead show local time, and each plan's body time and tiredness. A duty is red where it falls in the body's night. The tiredness dial says when it's off its scale, as the table's peak bars do, and the timeline marks each take-off at which the time zone changes.
- **Zoom out** until the whole trip fits, however long it is. Labels that have no room are shortened or left out.
- **Edit flights** takes the local times on the ticket, each place's offset from UTC, and the ride to its hotel. A stop between two flights can be given one change of clocks, an hour forward or back, and a flight up to two breaks. Escape or a reload asks before it drops what's been typed.
- **Drag a clip** of sleep, a nap, daylight or dark glasses to move it, or drag its ends to trim it. The arrow keys move or trim the selected clip by a quarter of an hour, the buttons trim it, and there's Undo. A break is moved and trimmed in the same way.
- **On a touch screen,** a tap only selects a clip or a break. A finger drags one that was already selected, once it has gone more than 10 pixels in any direction, and can then come back to any quarter hour.
- **Pick a flight** in the roster row, by a click or by Tab, to try it earlier or later. The bar above the timeline gives its route and its ticket's times, and has buttons that move it by a quarter of an hour or an hour. The arrow keys move it by a quarter, and with Shift by an hour.
- **Below the timeline** are each layover as the body feels it, the same trip at other take-off times, a table of the duties, and the model's numbers.
- One trip is saved in the browser, and the link button copies an address that holds it. There's no server. The page asks before a link or an example replaces any trip but an untouched example, since Undo only lasts until the tab is closed or reloaded. If the saved trip can't be read, the page shows the opening example and says so.

```sh
stet run --watch   # Serves it at http://127.0.0.1:8080.
stet test          # The page's tests need Chromium.
stet prove
stet release       # Writes the site to site/dist.
```

## Rest on board

A flight can have up to two breaks, each in a bunk or a seat. They belong to the flight, so both plans have the same ones, and the page never suggests one.

- **Limits.** A break lasts at least 30 minutes, starts at least 30 minutes after take-off, and ends at least an hour before landing. Two may touch but not overlap, and together they take at most half of the flight. The form refuses anything else, and a link with anything else is damaged.
- **A break is dark,** so the body clock stays still. Tiredness falls by 4 an hour in the body's night and 2 in its day in a bunk, and by 2 and 1 in a seat, as far as 0. The daily low goes on top.
- **The duty is as long as before,** but its break minutes aren't red, and count neither as duty in the body's night nor for its peak.
- **Suggested sleep and naps are the same** with breaks as without. Suggested light goes by the body clock as the breaks leave it, and edited clips stay as they are.
- **On the timeline,** a break is moved and trimmed as a clip is. It goes as near as its flight's limits allow, and the other break stays put. That's one step of Undo, and makes neither plan an edited one.
- **A break keeps its time after take-off** when its flight moves, and goes when its flight is removed. An added flight has none. Breaks are saved, linked and undone with the trip, and a change to one in another tab is a change of flights.

## Moving one flight

- **Only the picked flight moves,** with its breaks, by just the minutes that were asked for. It takes as long as before, and its duty and rides follow it. A change of clocks stays where it is.
- **A move that the form would refuse is refused whole,** and a message says why. So a flight can't overlap another, reach a change of clocks, make the trip longer than 14 days or leave the years 2000 to 2099. It may shorten a stop until that's part of one duty.
- **A suggested plan follows the new times.** An edited plan stays edited, and its clips don't move. Where a duty or a ride comes over one, or the timeline no longer shows it, it's cut to fit and a message says so. Moving the flight back doesn't mend it, but Undo does. If the timeline now starts a day earlier, the plan gets its suggestion's sleep for that day, and a message says so.
- **Each move is one step of Undo.** It's saved, linked and shown in the form, and for another tab's form it's a change of flights.
- **The flight stays picked** until a clip, a break or another flight is picked, or Escape is pressed. Delete says that it's removed in Edit flights.
- **Flights aren't dragged.** Pressing one scrubs, as anywhere on the timeline. A move leaves the playhead where it was put, and so does its Undo.

## Undo

- **Undo goes back up to 200 steps.** Those are forgotten when another tab changes the trip, and all of Undo ends when the tab is closed or reloaded.
- **A trip that the page has said Undo brings back is never forgotten,** until then. It says so when a link, an example or the form replaces a trip, when another take-off time drops edits, and when a move cuts clips. Enough presses reach each such trip, with its edits, so a press may skip steps that have been forgotten.
- **If a press would drop what another tab has saved, the page asks first.** After a yes, Redo brings that back, and it's never forgotten either.
- **A new change ends Redo.** Any such trip that only Redo could have reached then goes to the far end of Undo.

## The rules that it keeps

**Elapsed time is exact across time zones, the date line and a change of clocks.**
- Proved: a flight lasts the difference between its ticket's times, less the difference between the offsets, and those times read back unchanged. If the clocks changed at the stop before it, its take-off is read by the new ones.
- Proved: a ticket is accepted just when it lasts more than nothing and at most 24 hours, in the years 2000 to 2099 by UTC, and it leaves after any change of clocks where it starts and lands before any where it ends. A ticket that's accepted would be refused with its landing dated a day late.
- Proved: flights are accepted as a trip just when there are 1 to 12 in at most 14 days, each leaves from where the last one landed, at that landing or later, and only stops between two flights have a change of clocks. When the form accepts them, they have its dates, times, zones, rides and changes of clocks.
- Proved: local time is home's until the first take-off, and then that of the place last taken off for. It goes on a minute each minute, except that it jumps by the difference between the offsets at a take-off, and by an hour at a change of clocks. Just before that jump, it agrees with the take-off time on the ticket.
- Only tested: that the form accepts every such trip and reopens as it was typed, that a change of clocks stays with its stop and moves with another take-off time, that the limits on a flight's date fall in those years, and writing dates and lengths as text.

**Light shifts the clock by body time at that moment, within a daily limit.**
- Proved: in each plan, the body clock starts on home time, and gets every minute's light. It's dark during sleep, a nap, a break or dark glasses. Otherwise, a ride or a daylight clip gives daylight while the sun is up, and any other time is indoor light. So a change of clocks never moves the body clock by itself, but only through the sun, which follows local time.
- Proved: in each minute, light from 04:00 to 11:00 body time pulls the clock earlier, and light from 19:00 to 04:00 pulls it later. Otherwise, or in the dark, it stays still. It follows that pull in full, unless its moves that way in the last 24 hours have reached the limit. In any 24 hours, wherever they start, it moves at most 1 hour earlier or 1½ hours later.
- Only tested: how strong the pull is.

**Suggested sleep never overlaps a duty or a ride.**
- Proved: no sleep or nap in any plan overlaps a duty, or the ride before or after it. That holds for plans that are suggested, edited, saved or opened from a link. Each flight is inside a duty from an hour before take-off until half an hour after landing.
- Proved: a suggested plan sleeps from 23:00 to 07:00 on every night that's wholly on the timeline and 45 minutes clear of the duties and rides. Those hours are home time in one plan and local time in the other, and not body time. At a stop whose clocks change, adapting goes by the new ones throughout.
- Proved: a suggested plan has at least five hours of sleep at a stretch before the trip, and in each layover of 18 hours or more.
- Proved: before the trip, or in a layover that has an earlier suggested night, a last night that an early start cuts to under five hours but over two is kept. It runs from 21:00, by that plan's clock, for as long as there's room. Three hours or less is a nap. A layover has that earlier night if the crew was at the hotel by 06:15 that morning.
- Only tested: that such a night replaces the nap before the duty, the suggestions' other naps, their other sleep and their light, and that breaks change only the light.
- The suggestions are rules of thumb, and not the best that's possible. They can still jump: a quarter of an hour can add or remove a nap, or swap a layover's only night for a sleep by day, and that can turn the verdict.

**A plan keeps the clips that fit.**
- A clip fits if it lasts at least 15 minutes, is on the timeline, and is clear of the duties. Sleep and naps have to be clear of the rides too.
- Proved: a clip that fits is kept whole, unless it overlaps one in its lane that was added before it. A plan that's rebuilt from its clips is unchanged.
- Proved: a move or a trim goes as near to where it was asked as there's room for, and a new clip is only refused if its lane has no room at all. No edit changes another clip.
- Only tested: turning drags and keys into those edits, that a tap never changes the trip, where a new clip goes, Undo, and writing and reading links and saved trips.

**Duties are marked where they fall in the body's night, and tiredness builds up.**
- Proved: the minutes of a duty that are found for marking are just those from 23:00 to 07:00 body time that aren't in a break, and its figure is the number of them.
- Proved: tiredness is 22 where the timeline starts, which is at 18:00 home time, 9 to 33 hours before the crew leaves home.
- Proved: it rises by 2 an hour awake, and 3 on duty. Asleep, it falls by 6 an hour in the body's night and 3 in its day, as far as 0. In a bunk those are 4 and 2, and in a seat 2 and 1. On top of that is the daily low, which is 24 at 04:00 and 3 less for each hour away.
- Proved: a duty's peak is the highest tiredness in any of its minutes outside a break. The peak that the verdict goes by is the highest of those after the first duty.
- Only tested: the figures on a layover's card, and turning the two peaks into the verdict's words.

**Every break is inside its own flight, and within the limits.**
- The limits are checked whenever a flight is made, changed or read, so no flight has breaks outside them.
- Proved: a flight's breaks are accepted just when they're within the limits. When the form accepts a trip, its breaks are the ones that were typed. A flight that's added there starts with none.
- Proved: in any plan, each minute of each break is spent resting in its bunk or seat, in the dark, and no other minute counts as a break. A duty's rest on board is the number of those minutes.
- Proved: a move or a trim goes as near to where it was asked as the limits allow. It changes neither the flight's times nor its other break.
- Only tested: the form's messages, that breaks keep their time at another take-off, and are saved, linked and undone, that moving one leaves the plans' edits alone, and where they're drawn.

**An edited clip stays with its stop when the flights change.**
- The stops are home before the first flight, and the time after each flight, until the next one if there is one.
- A stop's clips move by as many whole days as the landing that begins it has moved. Those before the trip go by the first take-off. That's rounded to the nearest day, and a tie goes to the later.
- They're then cut to fit that stop, as far as the timeline shows it. None spills into another stop, and one with under 15 minutes left is dropped.
- Removing a flight in the form drops the clips of the stop that it led to. A flight that's added in the form is a new one, even with a removed flight's times, and its stop starts with no clips.
- Time that a change adds at the start of the timeline gets whatever sleep and naps that plan's suggestion has there, and a message says so. That's the time at home before the old start, once that has moved by the same days as home's clips. The plan stays edited.
- If saving the form drops an edited clip, other than by cutting it to fit new times for the same stops, the message says so, and so does any question before it.
- Other added time stays empty, and the message after saving the form says so. Only Undo brings back what was cut off.
- Proved: an edited plan gets all of the sleep and naps that are suggested for the time that's added at the start, and gains nothing else.
- Proved: each other clip that's saved after a change is all or part of one that the same plan showed before. It's at the same stop, and has moved by just those whole days. At a stop that's still there, a clip loses only what no longer fits. A layover whose arrival, departure and ride are as they were keeps every clip as it was, so long as the flight to it wasn't removed.
- Proved: an edited plan then shows just the clips that were saved, and a plan that hasn't been edited still follows the suggestion.
- Proved: if the saved trip still has the same places, in the same order, as when the form was opened, its flights are the same flights whatever their times. Otherwise the form knows a flight by when and where it landed, and counts any other as removed.
- Only tested: the messages and the question, and that the form's fields and buttons change the right rows. That no two flights match the same row is checked at run time.

**A moved flight takes just as long as before, and every other flight keeps its times.**
- Proved: a move shifts the flight's take-off and landing by just a quarter of an hour or an hour. Its breaks keep their time after take-off. Its places and any changes of clocks are as they were, and so is every other flight.
- Proved: a move is refused just when the flight would overlap or pass another, reach a change of clocks, make the trip longer than 14 days or leave the years 2000 to 2099.
- Proved: a suggested plan is still suggested after a move, and an edited one is still edited. Apart from the sleep for time that's added at the start, each of its clips is all or part of one that it showed before, at the same time, and loses only what no longer fits.
- Only tested: that one Undo brings back the trip and both plans exactly, that a move gives the same trip as retyping its two times, picking, the buttons, the keys, the messages and the playhead, and that a move is saved and linked.

**A trip that the page has promised back can be had until that tab is closed or reloaded.**
- Proved: once a trip is marked as promised, no change here or in another tab, no Undo and no Redo takes it out of the history. After any change, presses of Undo reach it. A change here also keeps the 200 steps before it.
- Proved: right after another tab's save, any Undo counts as dropping it, and taking that Undo marks what it drops as promised.
- Only tested: that the page marks a trip wherever it makes the promise, that it asks before such an Undo, and that it still does after further steps.

**Where the proofs stop.** They're about the files in rules/, and not about which plan's answers the page draws where. They say nothing about a call that panics. Nor do they say that an edited plan still has enough sleep after its flights change: a layover that grows by a day leaves an edited plan awake for that day. A trip that's read from a link or from storage is checked against a trip's rules at run time, as it's read.

The rest is only tested:
- The rules' figures are compared with a plain model that calls none of them. The trips are drawn at random, with up to 12 flights and with zones, rides, stops, changes of clocks and breaks at their limits. None of them makes the suggestions or the model panic.
- The page's figures are read back for the opening trip and for Singapore. For the other three examples, a trip through odd zones as it is, with edits and with breaks, and the longest trip with and without a change of clocks at every stop, they're compared with that model: the dates, the dials, the red marks, the curves, the cards, the table and the verdict.
- Opening a link with thousands of clips is tested against a time limit. Nothing is proved about speed, or about when the page asks before it replaces a trip or drops a draft.
- The sky, the dials' hands and where clips are drawn are read back only for the opening trip, and the take-off chart and the marks for time zones for that and Singapore. The mark for a change of clocks, its line on the card and the next sunrise are read back for one change each way.

## What I decided where the brief is silent

- A stop that leaves less than two hours at the hotel is part of one duty.
- The crew's watches change at take-off, and when the clocks change at a stop. Home time stays that of the first take-off.
- The page looks up no time zones, so it only knows of a change of clocks that's entered. A stop between two flights can have one, of an hour. Home before the trip and the last stop have no change.
- A stop's time zone is the one on landing. Its change is entered by the clocks before it, and starts as forward at 02:00 on the day after the landing. It's dropped as soon as the flight to the stop is removed or no flight follows, and adding a flight doesn't bring it back.
- A change at a stop that's part of one duty is marked on the timeline, and has no card.
- A flight is marked as crossing the date line if its offsets at take-off and landing are over 12 hours apart. So London to a place at UTC+13 has the label, whichever way the flight goes. No figure depends on it.
- The sun is up from 07:00 to 19:00 everywhere. A ride in those hours is daylight. Duty is indoor light outside its breaks, and has no clips.
- A new break starts blank, in a bunk. Its hours or its minutes may be left blank, and count as 0. A flight's breaks stay in the order that they were entered.
- A break that's dragged may pass the other one, and snaps to the clock's quarter hours, as a clip does. The playhead stays where it is. A break is only added or removed in the form, and Delete says so.
- Above 100, the tiredness dial says "Off the scale" in place of "Exhausted". A peak's bar in the table gets the same words and the same arrowhead.
- The arrow keys move a picked flight while the focus is on it, on its buttons or on the timeline. On the playhead's slider they still scrub.
- A playhead that hasn't been put anywhere rests at the start of the last duty, and follows it when that flight moves. One that a move leaves off the timeline waits at its end. A move in another tab sends it back to the last duty, as any change of flights there does.
- A flight that stays in its time zone has no mark, and doesn't start the row of dates again.
- A nap works just as sleep does.
- A short last night changes nothing that's suggested for later stops, which go by the nap or the night that the crew would have had without it.
- The verdict goes by the peak of tiredness on duties after a layover, and a lead of under 3 points is a draw.
- A plan follows the suggestion until it's edited. Picking an example or another take-off time starts both plans afresh, and Undo brings the edits back.
- The browser keeps one trip, so looking at a link or an example means giving up your own, or copying its link first.
- If the flights change while the form is open, as from another tab, Save flights asks first, and asks again if they change while it's asking, or if an edit meanwhile changes whether clips would be dropped. A yes puts back the form's flights. Places are the same if their names are, home's too, whatever their zones and rides. If they differ, a stop keeps its clips if it still has the landing and the name that the form started with.
- A trip has up to 12 flights in up to 14 days, and a flight takes up to 24 hours. A link with more clips than its timeline could hold counts as damaged.

## The code

In site/src, rules/ has the model and its claims, with no vars or views. state/ has the open trip, the playhead and editing. timeline/, dials/ and findings/ draw them.

It uses Stet's look, icons, dialog, menus, toasts, tooltips, shortcuts and extra/data_table. These parts might have fitted, and were left out:
- extra/undo forgets its oldest step or all of them, and can't keep the trips that the page has promised back.
- extra/zoomable scales a picture both ways, and the timeline only stretches in time, under labels that stay put.
- widgets/range_slider has one range to a track. A lane has many clips, which also move as a whole.
- widgets/combobox isn't needed for some forty offsets, which fit a plain select.
