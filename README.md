# Reading the Bus Timetable

A patient drill in reading printed bus timetables, for residents of a veterans' housing program who are learning their way around a new town. It's a web page with no server, written in Stet. Stet's pages are experimental, and this one has only been tried in Chromium.

    stet run --watch    # serves it at http://127.0.0.1:8080
    stet test           # runs its tests, some of them in Chromium
    stet release        # writes the site to site/dist

## Using it

Read the appointment card, and tap the times where you get on and off, in any order. A second tap takes a time back, and the arrow keys move around a table. **Check my trip** plays the trip out in plain words and on the town's map. If it goes wrong, the page cuts out the line that was misread and rings the heading, time or footnote. **Show me how** works the question through, and **Listen** reads aloud with the browser's voice. Nothing is timed.

There are five skills: lines and times, direction, days, footnotes and transfers. Each has a lesson on small tables and then one on full tables. **Progress** shows the right answers and mix-ups in each, and opens any lesson that's been reached. It's kept in the browser, for one learner at a time.

## Choices where the brief is silent

- Three right answers finish a lesson, and they needn't be in a row. The first of each three takes any trip, and the other two ask for the latest.
- Arriving at the deadline is on time, and a change of exactly the stated minutes is enough.
- "The latest" is the trip that leaves last. Any connection that works from that bus is accepted. An earlier trip that works is neither a right answer nor a mix-up.
- A question says where to change, and a trip has one bus or two, as the question says.
- Only the first answer to a question counts, and none does once the answer has been shown.
- A mix-up brings back that skill's small table. Full tables that use the skill wait for one right answer there.
- A ride's direction, day and footnote are read from the time where the rider gets on. So on a Thursday, getting on in the "Monday to Saturday" table and off in the "Sunday only" one is "Two different lines", and isn't counted as a wrong day.
- A wrong stop, route or line, and a late arrival, are counted together as a fifth kind of mix-up.

## The rules that it keeps

| Rule | Proved | Only tested |
|-|-|-|
| Any trip that meets the deadline and the transfer time is accepted, unless the question asks for the latest. | A trip is accepted just when it works and, if that's asked, no workable trip leaves later. An accepted trip starts and ends at the right stops, is on time, uses tables for that day and leaves enough time to change. (verdict.stet) | That "works" agrees with the printed headings and footnotes. It's compared with a separate model of a rider. Also turning taps into a trip. |
| Every question has a workable trip. | A question can't exist without one, and a draft is only refused if it has none. (question.stet) | That the generator always comes up with a question, and that the times which are searched are the ones that are drawn. |
| Wrong direction, wrong day, a skipped footnote and too tight a change are tracked separately. | Each is reported only if it was made, and another mistake doesn't hide it, except that footnotes are ignored in a table for the wrong day. Counting one kind changes no other kind, and takes away no right answer. A second answer to a question changes nothing. (verdict.stet, progress.stet, drill.stet) | Which count each reported mistake goes to, and the checks for each mistake, which the claims share with the code. |
| Each is practiced on a small table before a full one. | The lesson in hand is never a full one until the small lessons of all the features that it uses are finished. (progress.stet, drill.stet) | That a lesson's tables are the size that it says. |
| Only one unfamiliar feature is introduced at a time. | The lesson in hand has at most one feature whose small lesson isn't finished, and nobody begins a skill before finishing the earlier small lessons. (progress.stet, drill.stet) | That a lesson's tables show its features and no others. |

It's also proved that the page only calls "start over" after the learner has confirmed it.

The story, the advice, the worked answers, the map, saving, and all that the page draws are only tested. Reading aloud is tested with a fake voice, and hasn't been heard through a real one.

## The code

It's in site/src. Each view has its style sheet beside it.

| Part | Files |
|-|-|
| The rules | clock, town, timetable, trip, question, verdict, lesson, progress, drill, picks |
| Making up questions | generator, printer |
| The words | story, advice, walkthrough |
| The state | session |
| The views | app, appointment, leaflet, trip_slip, outcome, town_map, lesson_card, course_line, record, rider_pass, voice |

The page uses Stet's look, icons, tabs, dialog and list_keys, and extra/data_table for the progress table. The timetables leave out extra/data_table. They have to look and read like paper, with a two-part caption and footnotes, and its sorting, searching and cards would remove the very thing that's being practiced. Footnotes leave out tooltips for the same reason.
