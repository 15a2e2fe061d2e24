# Reviews

## 2027-01-09, at a4e6108: no bug found

### What was tried

All of it was on the built page, in Chromium.

- 3,000 questions over the twelve lessons, and about 4,800 right and wrong trips, with the check-in switch used before and after answers. A separate judge read only the printed card and tables. It agreed on every verdict, on how every story ends and on every shown answer, and the counts and reviews followed the findings.
- Two tabs: the switch between taps and after a result, one question answered in both, Start over in the other tab, and a frozen tab.
- 60 saves made by each of the builds before Getting home and before the switch. Each opened on the same question, with the same counts and reviews.
- A save cut short, one that skips ahead, and storage that's blocked or refuses to save. In the last two, practice goes on and the page says that it can't save.
- Windows from 320 to 1,366 pixels wide, quick taps on a touch screen, and whether a double click on Start over could land on "Erase my progress". It couldn't, in twelve sizes of window.

No real voice, screen reader or phone was tried.

### For the owner to decide

These were seen, and may well be deliberate. The worst is first.

1. **A save that can't be read loses the course without a word.** With the last 20 characters cut from a save at full Transfers, the page opens on the first lesson and says nothing. The same happens to a good save if a tab from before Getting home is still open and someone presses Show me how there. The old text is kept under "drill.unread", but nothing on the page offers it back. Should the page say so?
2. **With the switch on, a trip can still be accepted with 2 minutes to spare.** Begin small Footnotes with the switch off (seed 6: Maple Court to City Hall on Sunday, by 3:45 pm), and turn it on. The card keeps "Arrive by", and 3:30 to 3:43 gets "You made it." That happened to 32 of 200 small Footnotes questions. The ticket says that the switch takes effect at once, but no trip here makes check-in, and SPEC.md wants a workable one. README.md gives the exception, and only Progress tells the learner. Should the card say so too, or should the question be replaced?
3. **Using the switch can take the point out of the question in hand,** which matters if it's a review. In 200 small Footnotes questions, a note changed the latest bus in 121. After turning the switch on, that fell to 69. Begun with it on and then turned off, it fell to 95.
4. **A question that's been answered looks new after a reload.** Answer the first question rightly, and come back later. It's asked again, with no Next question button. Only after solving it again is the learner told "That one was for practice."
5. **A quick tap on a neighboring time can be ignored without a word.** At 390 pixels wide, touch two times 14 pixels apart, on either side of their shared edge, within 0.35 seconds. The second is taken for half of a double click. It registers after 0.6 seconds, or if both touches are in the middle of their times.
6. **A tab from before the switch turns it off.** After Show me how in such a tab, the switch is off in the new tab too, and a card that said "Appointment 11:30 am" says "Arrive by 11:15 am". No count is lost. The ticket says that going back needn't be supported.
7. **Listen does nothing, and doesn't say why, in a browser that has no voice.**
8. **The story can seem to contradict itself.** In small Direction (seed 19), get on at 10:05 am and tap the 10:20 am arrival in the table for the way back. It says "10:20 am You reach Union Depot. Your plan said 10:20 am, but that time is another bus's." The finding beside it, "Wrong direction", is right.

### What's called proved

Three slips were planted in a scratch copy, and every claim was still proved. None is in the program, and README.md now calls each of these only tested.

- A tapped time that fits no step is refused, though a step is empty.
- With no review waiting, Next question repeats the lesson in hand forever.
- The page's handler for the switch also begins the same question afresh, so that it counts twice.
