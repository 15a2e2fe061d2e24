# Reading the Bus Timetable

A patient drill in reading printed bus timetables, for residents of a veterans' housing program who are learning their way around a new town. It's a web page with no server, written in Stet. Stet's pages are experimental, and this one has only been tried in Chromium.

    stet run --watch    # serves it at http://127.0.0.1:8080
    stet test           # runs its tests, some of them in Chromium
    stet test --scripts # also checks large text and speech, with Python 3 and Chromium
    stet release        # writes the site to site/dist

Two limits:
- **The released folder has to be hosted.** Any host of plain files will do, in any folder. It doesn't run if index.html is opened as a file.
- **A browser that's killed may lose the last answers,** up to about a minute's worth, and the page can't tell. Closing it in the usual way loses nothing.

## Using it

Read the appointment card, and tap the times where you get on and off, in any order. A second tap takes a time back, and the arrow keys move around a table. **Check my trip** plays the trip out in plain words and on the town's map. If it goes wrong, the page cuts out the line that was misread and rings the heading, time or footnote. **Show me how** works the question through, and **Listen** reads aloud with the browser's voice. Nothing is timed.

There are six skills: lines and times, direction, days, footnotes, transfers and getting home. Each has a lesson on small tables and then one on full tables, and finishing all twelve earns "Ready to ride". **Progress** shows the right answers and mix-ups in each, opens any lesson that's been reached, and has the switch for checking in early. It's kept in the browser, for one learner at a time.

## Rules where the brief is silent

- Three right answers finish a lesson, and they needn't be in a row. The first of each three takes any trip, unless it's a finished lesson's review, and the other two ask for the latest, or for the earliest when getting home (below).
- Arriving at the deadline is on time, and a change of exactly the stated minutes is enough.
- "The latest" is the trip that leaves last. Any connection that works from that bus is accepted. An earlier trip that works is neither a right answer nor a mix-up.
- A question says where to change, and a trip has one bus or two, as the question says.
- A tapped time goes to the step for its stop, or else to the first empty step. If its own step holds a time that doesn't belong there, the held time moves to the first empty step, or is dropped if there's none. A time that did belong there is replaced. The page says which time and what became of it, on screen and to a screen reader.
- Only the first answer to a question counts, and none does once the answer has been shown.
- Whenever the question in hand can no longer count and no result is showing, a notice above the timetables says that it's now for practice, and offers **Next question**. That's so after a reload, an answer in another tab, **Try this one again** and **Try it myself**. It can still be worked.
- When a save is refused, both screens say "Your saved progress couldn't be read, so the course has started again.", on screen and to a screen reader, until the learner next saves anything. That save puts the old one aside, under the key "drill.unread". An open tab says the same if its save is removed. If the save is only damaged, that tab keeps the course and says nothing. A first visit and **Start over** don't say it.
- If another tab has moved on unnoticed, **Check my trip** and **Show me how** just bring up its question.
- A mix-up brings back that skill's small table. Full tables that use the skill wait for one right answer there.
- Once a skill's small lesson is finished, each new question on its small table asks for the latest trip for as long as its review is waiting, however it's reached. An earlier trip that works leaves the review waiting. A question doesn't change once it's been answered or shown, even if that answer called for the review.
- In the two footnote lessons, either letter may rule its bus out, and either may be harmless. So the latest bus may be on A's line, on B's or on one with no letter. None of these habits is right more than half the time: taking a given letter's line or the one above it, the last line that's on time or the one above it, or the last unlettered line that's on time.
- Both times of a ride are read against their tables' headings. Either one in a table for another day is "Wrong day", and either one in the right route's table for the way back is "Wrong direction". Each is given once for a ride, and rings the heading at fault, or the getting-on one if both are. Neither comes with "Two different lines" for that ride. The story follows the bus that the rider got on.
- A footnote is read only on the line where the rider gets on, and against the stops that the question needs, even if another column was tapped.
- A wrong stop, route or line, and a late arrival, are counted together as one more kind of mix-up.
- **Listen** stops the page's other reading, and starts its own at once.
- If the browser has no voice or no speech support, or a reading fails, "This browser can't read aloud." appears beside the button, on screen and to a screen reader, and the button goes back to **Listen**. A browser that lists no voice gets three seconds to begin. Stopping or interrupting a reading doesn't say it.
- A question with a change has a button for each route, which stays at the top of the window before and after an answer. It goes to the route's name, and never to one of its tables, so it gives away no day or direction. The taps are kept.
- The result's buttons stay at the foot of the window for as long as the result runs on below it, if the window has room (below).

### Large text on a phone

- With text or zoom at up to 200%, every time, stop name, heading and footnote is whole and apart, in the result's cut-out lines too. Every button fits the window's width, and the page never scrolls sideways.
- A table that's too narrow for its columns scrolls sideways, and says so. Its day and direction stay in sight, but its stops' names no longer stick to the top of the window.
- Whatever stays fixed leaves at least half of the window's height free. Where the whole slip wouldn't, it waits at the foot of the page, and only its two buttons stay in sight. In a shorter window still, they wait with it, as the result's buttons do at the end of the result. The card that stays beside the tables in a wide window isn't counted, since it covers none of them.
- A page can't tell a zoomed window from a small one, so these rules also hold at ordinary size. They only change the look of the smallest windows: at 320 by 568, a trip with a change keeps just the slip's buttons in sight, and at 360 wide or less a full table's cut-out line may scroll.

### Getting home

- The card gives the day, the appointment's stop, the home stop, when the appointment ends, the minutes to reach the stop (5, 10 or 15) and a "Home by" time. The rider is ready at the end time plus those minutes. Nothing gives that sum until the question has been answered or shown.
- The small lesson has one table and no other feature. The full one has every earlier feature, though about half of its trips need only one bus. It waits for a Transfers review all the same.
- A trip home works if it would as any other trip, with "Home by" as its deadline, and its first bus leaves at or after the ready time.
- Wherever another lesson would ask for the latest trip, reviews included, these ask for the earliest, which is the one that gets home first. Every workable trip that arrives then is accepted, whichever bus it starts on. One that arrives later is neither a right answer nor a mix-up, and clears no review.
- Among questions for the earliest, no one line of the starting table is the answer more than half the time. The first bus after the appointment ends leaves too soon in 40 to 60 percent of them, and some answers leave exactly at the ready time.
- "Left too soon" is given just when the first getting-on time is under the starting stop and before the ready time, whatever else went wrong, and even in the wrong table. It's listed first, rings that time and shows the sum. It has its own count, and brings back the small Getting home table. The story never puts the rider on that bus.
- **Show me how** works forward: the sum, the first bus that can be caught, any footnote, any change, and then the arrival. It shows the earliest trip, and of several, the one that leaves first.
- A save from before this skill keeps every count, every waiting review and the question in hand, with Getting home at zero. Someone who had "Ready to ride" earns it again by finishing the two new lessons. Practice after the course includes the full one.

### Checking in early

- **Progress** has a switch, "Check in 15 minutes early". It starts off, for old saves too, and is kept between visits. **Start over** turns it off.
- While it's on, the card for a trip to an appointment gives "Appointment" and, 15 minutes sooner, "Check in by". The check-in time is the deadline: arriving exactly then is on time, arriving after it is "Too late", and the latest trip is the latest that makes it. The slip, the story, the findings, **Show me how** and **Listen** go by it, and call it that. Trips home don't change.
- The switch takes effect at once, in every open tab. The question in hand keeps its appointment time, its timetables and its taps. One that's been answered or shown stays as it was asked, even when it's tried again.
- **One exception to "at once".** A footnote or transfer question that was begun with the switch off may have no trip that makes check-in. Every question must have a workable trip, so that one keeps "Arrive by", and check-in starts with the next. Whenever a trip to an appointment doesn't follow the switch, a line under the switch says so.
- A question that's begun with the switch on has its timetables planned around the check-in time. So it always has a trip that makes check-in, its footnotes and changes still matter, and the limit on footnote habits holds.
- In 40 to 60 percent of those questions, the latest trip that makes the appointment misses check-in, whichever connection is taken. That goes for each of the ten lessons, and for their weekend and Sunday questions alone. None of these odds is promised for the one question that's in hand when the switch is used.
- A question that was begun with the switch on, and saved before that rule, may get new tables once. It keeps its lesson, and doesn't count again if it had been answered.
- Using the switch changes no count, clears no review, and never lets a question count twice.

## The rules that it keeps

Nearly all of the proofs are about the rules behind the page, and not about the page itself. So one gap is shared by every rule below: **it's only tested that the page shows the question in hand, judges the tapped trip against it, and has each button and the switch do its own job and no more.**

**Any trip that works is accepted, unless the question asks for the latest or the earliest.** (verdict.stet, trip.stet, picks.stet)
- Proved: a trip is accepted just when it works and, if the question asks, is the latest or the earliest. An accepted trip starts and ends at the right stops, is on time, uses that day's tables and leaves enough time to change. Its times can be tapped in any order.
- Only tested: that the printed headings and footnotes mean what the judge takes them to mean. That the tables are sensible, which the proof about tapping relies on: their stops are on their route, their times run in order, and the second route misses the trip's start. Changing one tapped trip into another.

**Every question has a workable trip.** (question.stet, timetable.stet)
- Proved: each question holds an answer that works and is in its tables. No workable trip leaves later than that one or, on the way home, arrives sooner.
- Only tested: that the page always manages to make up a question, and that **Show me how** describes and marks that answer.

**A trip home is never accepted, or shown as the answer, if its bus leaves before the rider can reach the stop.** (verdict.stet, question.stet, generator.stet)
- Proved: an accepted trip home, and the question's own answer, leave no sooner than the appointment's end plus the minutes to reach the stop. Only the Getting home lessons ask for trips home, and they always do.
- Only tested: that the story keeps the rider off a bus that leaves too soon.

**A trip is never accepted, or shown as the answer, if it arrives after the check-in time on its card.** (check_in.stet, drill.stet, verdict.stet)
- Proved: the check-in time is 15 minutes before the appointment. An accepted trip makes it, and so does the question's own answer. Until it's answered or shown, a trip to an appointment has a check-in time just when the switch is on, apart from the one exception to "at once" above.
- Only tested: that the card, the slip, the story, the findings, **Show me how** and **Listen** give that time. That a question begun with the switch on has the answer that its tables were planned for. How often ignoring check-in misses it, counted over 1,000 questions in each lesson.

**Using the switch changes no count, clears no review, and never lets a question count twice.** (drill.stet)
- Proved: changing the setting changes nothing else that's saved, and a fresh course has it off. The question in hand keeps its timetables and its appointment time. A trip home, or a question that's been answered or shown, doesn't change at all.
- Only tested: that the taps and the result stay, in other tabs too. That the switch outlasts a reload, and is off for an older save.

**Wrong direction, wrong day, a skipped footnote, too tight a change and leaving too soon are tracked separately.** (verdict.stet, drill.stet)
- Proved: a failed trip is given the mistakes that were made and no others, though one can hide another (below). In an answer that counts, each of the five adds one to its own count, even if it was made on both buses. Any other mistakes add one between them to a sixth count.
- Only tested: that each mistake is listed once for a ride, in the right order, with the right heading ringed. That each table lists its stops in the order that its buses reach them, which blaming the right heading relies on.

**No tap vanishes without a word.** (picks.stet)
- Proved: when a tap pushes another time out of its step, it reports that time as moved, dropped or replaced, by the rule above. A time that's already on the slip but fits no step stays there while any step is empty, unless it's taken back.
- Only tested: that such a time gets onto the slip in the first place, and which step a time belongs to. That the slip shows the report, which hasn't been heard through a real screen reader.
- One exception: a tap that the browser takes for the second half of a double click is ignored, even if it lands on the next time over.

**Only the first answer to a question counts.** (drill.stet, app.stet)
- Proved: only an accepted trip adds a right answer, and it adds one, to the lesson in hand. No answer takes one away. A second answer, or one given after the answer was shown, changes nothing. Showing an answer, moving on and choosing a lesson change no count. The page only counts verdicts that the judge gave.
- Only tested: that a tab which has fallen behind can't answer, or give away, another tab's new question. That the notice shows just when a question can't count and there's no result.

**Each skill is practiced on a small table before a full one.** (lesson.stet, progress.stet, drill.stet)
- Proved: a full lesson can't be begun until the small lessons of all its features are finished.
- Only tested: that a lesson's tables are the size that it says.

**A mix-up brings back its small table.** (progress.stet, drill.stet)
- Proved: a counted mix-up in one of the lesson's features calls for a review, and only a counted right answer on that skill's small table clears it. Until then, moving on gives the earliest review that's waiting, and no full table that uses the skill can be begun or counted.
- Only tested: that a mistake is never blamed on a feature that the lesson doesn't have.

**Only the latest trip, or the earliest trip home, clears a finished skill's review.** (drill.stet, generator.stet)
- Proved: such a review is only cleared by an accepted answer to a question that asks for that trip, even in an old save. The only other new questions that ask for it are the second and third of each three. Answering a question, or showing its answer, doesn't change what it asks.

**Only one unfamiliar feature is introduced at a time.** (lesson.stet, progress.stet, drill.stet)
- Proved: the lesson in hand has at most one feature whose small lesson isn't finished, and nobody begins a skill before finishing the earlier small lessons. With no review waiting, the lesson that's picked to come next is an unfinished one, for as long as there is one.
- Only tested: that **Next question** goes on to that lesson, so that nobody is held back. Which unfinished lesson it is, and what's practiced after the course. That a lesson's tables show its features and no others, though a full trip home may have no change.

**Nobody loses saved progress.** (progress.stet)
- Proved: only that upgrading a save from before Getting home keeps each old skill's counts and review, and starts the new skill at zero. See also "Starting over", below.
- Only tested: saving and loading, and that an older save opens on the same question. That the ten old lessons print and judge the questions that they used to, by checksums over 50 of each.
- Two exceptions: a killed browser may lose the last answers, and if a save can't be read, the course starts afresh. See "Going back" and "Checked as it runs".

**The course never starts afresh unasked without saying so.** (session.stet)
- Only tested, on saves that are cut, overwritten or removed, and found out by a reload, from another tab or at the next save.
- One exception: a save that's removed while no tab is open can't be told from a first visit.

**Enlarging the text, up to 200%, never hides or overprints a time.** (the style sheets)
- Only tested: test/large_text.py checks where each word is drawn, on thirteen screens, in six phones' windows at six sizes of text. That's in Chromium with Arial's letter widths, and not on a real phone. The map is a picture, and its names don't grow with the text.

### Where the proofs stop

- **The rulebook is taken on trust.** rulebook.stet says what makes a trip work and what each mistake is, and the judge is proved to agree with it. Tests also compare the judge with a separate model of a rider. The rulebook calls none of the judge's code, and shares only the types and the town's lists of stops.
- **One mistake can hide another, in four ways.** The trip is refused in each of them.
  - A footnote on the line where the rider gets off isn't read, unless they got on that line too.
  - Footnotes are ignored in a table for the wrong day, and a ride with a wrong day isn't also given two different lines.
  - A change is only too tight if both of its times are under the stop for the change, and a trip is only late if it ends at the right stop.
  - A ride is given only the first of these that applies: wrong direction, wrong route, wrong starting stop, wrong ending stop, two different lines.
- **Starting over.** It's proved that the page only starts over after the learner has confirmed it, and that nothing else makes a fresh course in place of a save that can be read. The only other things that can save are checking a trip, showing an answer, moving on, choosing a lesson and using the check-in switch. That those five build on the newest save, and don't put back an older copy, is only tested.
- **Going back.** The version from before Getting home can't read a save that this one has written. So don't roll back, and reload any tab that's been open since before the update. Such a tab would start the course afresh, and at its next save put the real one aside under the key "drill.unread". A tab from before the check-in switch keeps the counts, but turns the switch off when it saves.
- **Panics.** A claim about a function covers the calls that return, and it isn't proved that the page never panics. The claims in app.stet also rely on Stet's experimental model of a page.

### Checked as it runs

A save that can't be read, or that skips ahead in the course, is refused as it's loaded, and the course starts afresh and says so. A save that was edited by hand to skip a review isn't noticed. The judge checks that a trip has as many buses as its question.

### Only tested

The story, the advice, the worked answers, the map, saving, and all that the page draws are only tested. So is how often each habit finds the answer in a footnote lesson, and how the earliest trips home are spread over the lines and how often the first bus is too soon, each counted over 1,000 questions of each size. So are jumping to a route and keeping the result's buttons in sight. So is ignoring the second half of a double click on a time, on the result's buttons and on **Show me how**, and keeping a time in sight when the keys move to it. Reading aloud, and failing to, are tested with fake voices, and it hasn't been heard through a real one.

## The code

It's in site/src. Each view has its style sheet beside it. The scripts in test/ drive Chromium themselves, since a page test can't enlarge the text or take speech away.

| Part | Files |
|-|-|
| The rules | clock, town, timetable, trip, question, check_in, verdict, lesson, progress, drill, picks |
| What the claims on the judge are stated in | rulebook |
| Making up questions | generator, printer |
| The words | story, advice, walkthrough |
| The state | session |
| The views | app, appointment, leaflet, trip_slip, outcome, town_map, lesson_card, course_line, record, rider_pass, voice |

The page uses Stet's look, icons, tabs, dialog and list_keys, and extra/data_table for the progress table. The timetables leave out extra/data_table. They have to look and read like paper, with a two-part caption and footnotes, and its sorting, searching and cards would remove the very thing that's being practiced. Footnotes leave out tooltips for the same reason. The buttons for the routes leave out tabs, which would hide one route while the learner counts the minutes to the other. The notices leave out toasts, since each has to stay in its own place for as long as it's true.
