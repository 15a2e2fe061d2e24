# Reviews

## 2027-01-09, at a4e6108: no bug found

### What was tried

All of it was on the built page, in Chromium.

- 3,000 questions over the twelve lessons, and about 4,800 right and wrong trips, with the check-in switch used before and after answers. A separate judge read only the printed card and tables. It agreed on every verdict, on how every story ends and on every shown answer, and the counts and reviews followed the findings.
- Two tabs: the switch between taps and after a result, one question answered in both, Start over in the other tab, and a frozen tab.
- 60 saves made by each of the builds before Getting home and before the switch. Each opened on the same question, with the same counts and reviews.
- A save cut short, one that skips ahead, and storage that's blocked or refuses to save. In the last two, practice goes on and the page says that it can't save.
- Windows from 320 to 1,366 pixels wide, quick taps on a touch screen, and whether a double click on Start over could land on "Erase my progress". It couldn't, in twelve sizes of window.

No real voice, screen reader or phone was tried.

### For the owner to decide

These were seen, and may well be deliberate. The worst is first.

1. **A save that can't be read loses the course without a word.** With the last 20 characters cut from a save at full Transfers, the page opens on the first lesson and says nothing. The same happens to a good save if a tab from before Getting home is still open and someone presses Show me how there. The old text is kept under "drill.unread", but nothing on the page offers it back. Should the page say so?
2. **With the switch on, a trip can still be accepted with 2 minutes to spare.** Begin small Footnotes with the switch off (seed 6: Maple Court to City Hall on Sunday, by 3:45 pm), and turn it on. The card keeps "Arrive by", and 3:30 to 3:43 gets "You made it." That happened to 32 of 200 small Footnotes questions. The ticket says that the switch takes effect at once, but no trip here makes check-in, and SPEC.md wants a workable one. README.md gives the exception, and only Progress tells the learner. Should the card say so too, or should the question be replaced?
3. **Using the switch can take the point out of the question in hand,** which matters if it's a review. In 200 small Footnotes questions, a note changed the latest bus in 121. After turning the switch on, that fell to 69. Begun with it on and then turned off, it fell to 95.
4. **A question that's been answered looks new after a reload.** Answer the first question rightly, and come back later. It's asked again, with no Next question button. Only after solving it again is the learner told "That one was for practice."
5. **A quick tap on a neighboring time can be ignored without a word.** At 390 pixels wide, touch two times 14 pixels apart, on either side of their shared edge, within 0.35 seconds. The second is taken for half of a double click. It registers after 0.6 seconds, or if both touches are in the middle of their times.
6. **A tab from before the switch turns it off.** After Show me how in such a tab, the switch is off in the new tab too, and a card that said "Appointment 11:30 am" says "Arrive by 11:15 am". No count is lost. The ticket says that going back needn't be supported.
7. **Listen does nothing, and doesn't say why, in a browser that has no voice.**
8. **The story can seem to contradict itself.** In small Direction (seed 19), get on at 10:05 am and tap the 10:20 am arrival in the table for the way back. It says "10:20 am You reach Union Depot. Your plan said 10:20 am, but that time is another bus's." The finding beside it, "Wrong direction", is right.

### What's called proved

Three slips were planted in a scratch copy, and every claim was still proved. None is in the program, and README.md now calls each of these only tested.

- A tapped time that fits no step is refused, though a step is empty.
- With no review waiting, Next question repeats the lesson in hand forever.
- The page's handler for the switch also begins the same question afresh, so that it counts twice.

## 2027-01-09, at 08d295b: one bug, with large text on a phone

### Bug

**With large text on a phone, a full table's times are printed over one another.**

- **Input.** Use a window of 390 by 740 pixels, with the browser's text at 200% (32 pixels). Open full Getting home with seed 11 (City Hall to Job Center on Friday), and look at its first table. Zooming to 200% does the same, which was tried as a window 195 pixels wide.
- **Right answer.** Line B reads 10:31, 10:38, 10:44, 10:52 and 11:00, each under its stop's name, even if that takes scrolling. Reading those times is the whole exercise, and someone who enlarges the text does it in order to read them.
- **What it did.** Each time runs 28 pixels into the next, so their digits are drawn on top of each other. The last column loses its final digit ("11:0", "11:4"), and the stops' names are cut to "Cou", "Libr" and "Dep". The page scrolls sideways, but the table gets no wider.
- **How far it goes.** At 150%, the line runs together as "10:3110:3810:4410:5211:00", and Check my trip runs off the window's edge. At 125%, nothing overlaps. It's worst from 10:00 to 12:59, and in tables with a Note column, but at 200% it also shows in the second lesson (full Lines and times, seed 5).

### What was tried

This review looked where the one above didn't. All but the second item were on the released page, in Chromium.

- The sentences on the way to an answer, in 1,200 questions and about 4,100 trips. A separate reader worked each question from the printed tables, and agreed with every step of Show me how. The story's minutes and their order, the findings' sums, the ringed times and what Listen is given for the card were right too.
- 600,000 questions, with the switch on and off, were made without a panic.
- Coming Back to the page after another tab had moved on, storage cleared from another tab, a save that fails and later works, a killed browser, and canceling Start over.
- The keyboard, a held Enter, dark mode, high contrast, large text, printing, Arabic and German settings, plain http in a subfolder, and opening the page as a file.
- The gaps that README.md names. A footnote on the getting-off line, and a late or tight time under the wrong stop, are hidden as it says, and the trip is refused. A save edited to skip a review is accepted.

No real voice, screen reader or phone was tried.

### For the owner to decide

The worst is first.

1. **With the switch on, ignoring the check-in time usually gives the right answer.** In 1,000 new questions for the latest trip, working back from "Appointment" got "You made it." 830 times, and in all 198 on weekend or Sunday tables. In small Lines and times (seed 1), check-in is 2:00 pm for a 2:15 pm appointment, and buses arrive at 1:55 and 2:25, so either time gives the 1:55. Every verdict is right, but the habit that the ticket wants to break is seldom caught. Should a bus arrive between the two times more often?
2. **The released page doesn't open as a file.** Opening site/dist/index.html gives only "This page doesn't run from a file. Put it on a web server." SPEC.md says "with no server", and README.md doesn't say that the folder has to be hosted.
3. **An answer can be lost without a word if the browser is killed.** Killed 2 seconds after "You made it.", it reopened at 0 of 3. After 10 or 30 seconds the answer was kept. README.md doesn't list this under "Nobody loses saved progress".
4. **A ride in the table for the way back is also judged as if it could be taken.** In full Transfers (seed 1005), tap 11:46 and 11:32, and then 8:53 and 8:32, in the weekend tables that go the wrong way. Beside "Wrong direction" come "A skipped footnote" and "Too tight a change", which says "You get off at 11:32 am", 14 minutes before getting on. README.md's rules allow it. Should those two count, and call for reviews of their own?
5. **On paper, a route's name can be parted from its tables.** In full Transfers (seed 5), "Route 7" is on page 3 and its tables start on page 4. The tables don't name their route.
6. **In a browser with no speech support at all, Listen says "Something went wrong."** The button then stays at "Stop". Practice goes on.
