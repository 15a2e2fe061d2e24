# Reading the Bus Timetable

This is a patient drill in reading printed bus timetables, for residents of a veterans' housing program who are learning their way around a new town. It asks which bus to take, plays the trip out in plain words, and shows what was misread. Nothing is timed.

It's a web page with no server, written in Stet. Stet's pages are experimental, and this one has only been tried in Chromium, and never with a real phone, voice or screen reader.

## Try it

1. Run `stet run --watch` in this folder, and open http://127.0.0.1:8080.
2. On a first visit, the card asks for any bus on Monday from Union Depot to the VA Clinic, by 11:15 am. Tap **10:46 am** under Union Depot, and then **10:54 am** under VA Clinic.
3. Press **Check my trip**, and read the result:

       You made it.
       10:46 am You get on Route 4 at Union Depot, going eastbound.
       10:54 am You get off at VA Clinic.
       11:15 am Your appointment starts. You made it with 21 minutes to spare.
       That's 1 of 3 for this lesson.

The map follows the trip too. If a trip goes wrong, the page cuts out the line that was misread, and rings the heading, time or footnote. **Show me how** works a question through, and **Listen** reads aloud. **Progress** shows the right answers and mix-ups in each skill, opens the lessons that have been reached, and has **Start over**.

These are the other commands:

    stet prove           # proves the claims
    stet test            # runs the tests, some of them in Chromium
    stet test --scripts  # also checks large text and speech, with Python 3 and Chromium
    stet release         # writes the site to site/dist

The released folder has to be hosted, and any host of plain files will do. It doesn't run if index.html is opened as a file.

## The rules, and how each is checked

SPEC.md is the owner's brief, and these rules fill it in. A rule that's *proved* holds for every input, and one that's *only tested* has been tried on some. Nearly all of the proofs are about the rules behind the page. **It's only tested that the page shows the question in hand, judges the tapped trip against it, and has each control do its own job and no more.** So is everything that the page draws or says.

### Which trips are accepted

These rules are proved.
- A trip is accepted just when it works and, if the question asks for the best trip, none is better.
- A trip works if it goes between the right stops in that day's tables, no footnote rules it out, and it arrives at or before the deadline. It has one bus or two, and changes where the question says, with at least the stated minutes. On the way home, its first bus leaves at or after the ready time, which is the appointment's end plus the minutes to reach the stop.
- The best trip to an appointment is the latest to leave, with any connection that works. The best trip home is the earliest to arrive, whichever bus it starts on.
- Every question holds an answer that's in its tables, works, and is the best.

It's only tested that the printed headings and footnotes mean what the judge takes them to mean, and that the page always manages to make up a question. So is **Show me how**, which describes and marks the question's answer. For a trip home it works forward, through the ready time, the first bus that can be caught, any footnote, any change and the arrival. Of several earliest trips, it shows the one that leaves first.

### Mistakes

It's proved that a failed trip is given the mistakes that were made and no others, by these rules. One mistake can hide another, but the trip is still refused.
- Either time of a ride gives "Wrong day" if it's in a table for another day, and "Wrong direction" if it's in the right route's table for the way back. Neither comes with "Two different lines" for that ride.
- A ride is given only the first of these that applies: wrong direction, wrong route, wrong starting stop, wrong ending stop and two different lines.
- A footnote is read only on the line where the rider gets on, and not in a table for the wrong day. It's read against the stops that the question needs, even if another column was tapped.
- A change is only too tight if both of its times are under the stop for the change, and a trip is only late if it ends at the right stop.
- "Left too soon" is given just when the first time is under the starting stop and before the ready time, whatever else went wrong, and even in the wrong table.

These rules are only tested.
- Each mistake is listed once for a ride, in the order that the rider would meet them. It's never blamed on a feature that the lesson doesn't have.
- A wrong day or direction rings the heading at fault, or the getting-on one if both are. Blaming the right heading relies on each table listing its stops in the order that its buses reach them.
- "Left too soon" is listed first, rings that time and shows the sum.
- The story follows the bus that the rider got on, and never puts them on one that left too soon.

### Tapping times

These rules are proved.
- The times of a trip that works can be tapped in any order.
- A tapped time goes to the step for its stop. If that step holds a time that belongs there, it's replaced. Any other moves to the first empty step, or is dropped if there's none. The tap reports which time that was, and what became of it.
- While any step is empty, a time on the slip that fits no step stays there until it's taken back.

These rules are only tested.
- The tables are sensible, which the first of those proofs relies on. Their stops are on their route, their times run in order, and the second route misses the trip's start.
- The page knows which step a time belongs to, and one that fits none goes to the first empty step. A second tap takes a time back, and any trip that works can be changed into another.
- The slip gives a tap's report, on screen and to a screen reader.
- The arrow keys move around a table, and keep the time in sight.
- The second half of a double click is ignored on **Show me how**, on the result's buttons and on a time, even if it lands on the next time over.

### The course

The six skills are lines and times, direction, days, footnotes, transfers and getting home. Each has a lesson on small tables and then one on full tables, and finishing all twelve earns "Ready to ride".

These rules are proved.
- Three right answers finish a lesson, and they needn't be in a row. Only an accepted trip adds one, to the lesson in hand, and no answer takes one away.
- Only the first answer to a question counts, and none does once the answer has been shown. The page only counts the judge's verdicts. Showing an answer, moving on and choosing a lesson change no count.
- Wrong direction, wrong day, a skipped footnote, too tight a change and leaving too soon each add one to their own count of mix-ups, even if made on both buses. Any other mistakes add one between them to a sixth count. A trip that works but isn't the best is neither a right answer nor a mix-up.
- A mix-up in one of the lesson's features calls for a review, which only a counted right answer on that skill's small table clears. Until then, moving on gives the earliest review that's waiting, and no full table that uses the skill can be begun or counted.
- A new question asks for the best trip just when it's the second or third of each three, or the review of a small lesson that's finished. No other question clears such a review, even in an old save. A question doesn't change once it's been answered or shown.
- A lesson has at most one feature whose small lesson isn't finished, and a full lesson has none. Nobody begins a skill before finishing the earlier small lessons.
- With no review waiting, the lesson that's picked to come next is an unfinished one, for as long as there is one.
- The two Getting home lessons always ask for trips home, and no others do.

These rules are only tested.
- **Next question** goes on to the lesson that's picked, in the course's order. Practice after the course includes full Getting home.
- A lesson's tables are the size that it says. A small lesson has its own feature and no other, and a full one has every earlier feature too. About half of the full trips home need only one bus, but that lesson waits for a Transfers review all the same.
- The card for a trip home gives the day, both stops, when the appointment ends, the minutes to reach the stop (5, 10 or 15) and a "Home by" time. Nothing gives the ready time until the question has been answered or shown.
- Whenever the question in hand can no longer count and no result is showing, a notice above the timetables says that it's now for practice, and offers **Next question**. It can still be worked.

### Checking in early

**Progress** has a switch, "Check in 15 minutes early". These rules are proved.
- A fresh course has the switch off, and using it changes nothing else that's saved. So it changes no count, clears no review, and never lets a question count twice.
- While it's on, and only then, a trip to an appointment has a check-in time 15 minutes before the appointment, and that's its deadline.
- The switch takes effect at once, and the question in hand keeps its timetables and its appointment time. A trip home doesn't change, and nor does a question that's been answered or shown.
- There's one exception. A question that was begun with the switch off may have no trip that makes check-in, so it keeps "Arrive by", and check-in starts with the next.

These rules are only tested.
- The card gives "Appointment" and "Check in by". The slip, the story, the findings, **Show me how** and **Listen** go by the check-in time, and call it that.
- The switch is kept between visits until **Start over**, reaches every open tab, and leaves the taps and the result alone. Whenever a trip to an appointment doesn't follow it, a line under the switch says so.
- A question that's begun with the switch on has its timetables planned around the check-in time, so its footnotes and changes still matter.

### No habit finds the answer

These odds are only tested, by counting over 1,000 questions in each lesson. They aren't promised for the question that's in hand when the switch is used.
- In the two footnote lessons, either letter may rule its bus out, and either may be harmless. With the switch on or off, none of these habits is right more than half the time: taking a given letter's line or the one above it, the last line that's on time or the one above it, or the last unlettered line that's on time.
- Among questions for the earliest trip home, no one line of the starting table is the answer more than half the time. The first bus after the appointment leaves too soon in 40 to 60 percent of them, and some answers leave exactly at the ready time.
- In 40 to 60 percent of the questions that are begun with the switch on, the latest trip that makes the appointment misses check-in, whichever connection is taken. That goes for each of the ten lessons, and for their weekend and Sunday questions alone.

### Saving

The course is kept in the browser, for one learner at a time. These rules are proved.
- The page only starts over after the learner has confirmed it, and nothing else makes a fresh course in place of a save that can be read. The only other things that can save are checking a trip, showing an answer, moving on, choosing a lesson and using the switch.
- Upgrading a save that has five skills keeps their counts and reviews, and starts Getting home at zero.

These rules are only tested.
- Each save builds on the newest one. If another tab has moved on unnoticed, **Check my trip** and **Show me how** just bring up its question.
- A seed always gives the same question, which checksums over 50 in each lesson pin down.
- A save from an earlier version opens on the same question, with the switch off if it had none. Someone who had "Ready to ride" with five skills earns it again by finishing Getting home. The earliest saves with the switch on may get new tables once, but keep their lesson and don't count twice.
- A save that can't be read, or that skips ahead in the course, is refused as it's loaded. Both screens then say "Your saved progress couldn't be read, so the course has started again.", on screen and to a screen reader, until the learner next saves anything. That save puts the old one aside, under the key "drill.unread".
- An open tab says the same if its save is removed. If the save is only damaged, that tab keeps the course and says nothing. A first visit and **Start over** don't say it.

Saving has these limits.
- A browser that's killed may lose up to about a minute of answers, and the page can't tell. Closing it in the usual way loses nothing.
- A save that's removed while no tab is open can't be told from a first visit.
- A save that was edited by hand to skip a review isn't noticed.
- An earlier version may not keep today's saves, so don't roll back, and reload open tabs after an update. One without Getting home starts the course afresh, and one without the switch turns it off.

### Listening

These rules are only tested, with fake voices.
- **Listen** stops the page's other reading, and starts its own at once.
- If the browser has no voice or no speech support, or a reading fails, "This browser can't read aloud." appears beside the button, on screen and to a screen reader, and the button goes back to **Listen**. A browser that lists no voice gets three seconds to begin. Stopping or interrupting a reading doesn't say it.

### Small windows, large text and paper

These rules are only tested. test/large_text.py checks where each word is drawn on thirteen screens, in six phones' windows at six sizes of text, with Arial's letter widths.
- A question with a change has a button for each route, which stays at the top of the window before and after an answer, and keeps the taps. It goes to the route's name and never to a table, so it gives away no day or direction.
- With text or zoom at up to 200%, every time, stop name, heading and footnote is whole and apart, in the cut-out lines too. Every button fits the window's width, and the page never scrolls sideways.
- A table that's too narrow for its columns scrolls sideways, and says so. Its day and direction stay in sight, but its stops' names no longer stick to the top of the window.
- The slip and the result's buttons stay at the foot of the window, but on a phone whatever stays fixed leaves at least half of the height free. Where the whole slip wouldn't, only its two buttons stay in sight. In a shorter window still, they wait at the foot of the page, as the result's buttons do at the end of the result. The card that stays beside the tables in a wide window isn't counted.
- A printed question has its card, map, lesson and timetables, and leaves out the top bar, the route buttons, the slip and **Listen**.

A page can't tell a zoomed window from a small one, so these rules also hold at ordinary size. At 320 by 568, a trip with a change keeps just the slip's buttons in sight, and at 360 wide or less a full table's cut-out line may scroll. The map is a picture, and its names don't grow with the text.

### What the proofs take on trust

- The judge is proved to agree with rulebook.stet, which says what makes a trip work and what each mistake is. The rulebook calls none of the judge's code, and shares only the types and the town's lists of stops. A few more claims check it for harm, and tests compare the judge with a separate model of a rider.
- A claim about a function covers the calls that return, and it isn't proved that the page never panics. The judge checks on every call that a trip has as many buses as its question.
- The claims in app.stet rely on Stet's experimental model of a page.

## The code

The code is in site/src. A module's style sheet and tests are beside it, under the same name, and site/style.css has what the views share.

| Part | Modules |
|-|-|
| The rules | clock, town, timetable, trip, question, check_in, verdict, lesson, progress, drill, picks |
| What the claims on the judge are stated in | rulebook |
| Making up questions | generator, printer |
| The words | story, advice, walkthrough |
| The page's state | session, attempt, saving, screens |
| The views | app, appointment, leaflet, trip_slip, outcome, town_map, lesson_card, course_line, record, rider_pass, voice, double_click |

Some .tests files have no module of their own.

| Part | Tests |
|-|-|
| Rules that span several modules | check_in_switch, checksums, old_saves, practice_notice, review, small_windows |
| The separate model of a rider | rider |
| Shared questions, and a learner's steps on the page | samples, learner |

test/large_text.py and test/listen.py drive Chromium through test/support, since a page test can't enlarge the text or take speech away. Stet writes proofs/ and saved/, which hold slow proofs and the layouts of past saves.

The page uses Stet's look, icons, tabs, dialog and list_keys, and extra/data_table for the progress table. The timetables leave out extra/data_table, since they have to read like paper, and its sorting, searching and cards would remove the very thing that's being practiced. Footnotes leave out tooltips for the same reason. The buttons for the routes leave out tabs, which would hide one route while the learner counts the minutes to the other. The notices leave out toasts, since each has to stay in its own place for as long as it's true.
