# Reviews

## January 9, 2027, of 56f1705

I read the rules and the screens, and drove the page through tests that aren't committed, in the simulated browser and in Chromium. I tried land drawn in several ways, narrow channels, an inland harbor, strings on the sketch's edge, odd catches and dates, corrections with Undo and Open a copy, two tabs, full storage, double clicks, a phone's width, 60 random sessions, and books of up to 100 strings. On the example book I chose each left string at each half hour up to 10 hours, and no choice broke the hours or cost a due string its haul. I saw no panic, and no proved rule broken.

Below, today is Monday, March 1, 2027. Spots are (x, y) on the sketch, which is 1000 by 760 and 10 miles across. The boat is a blank book's, and "the small book" is `fixtures.small_book`. Each bug was seen in Chromium.

### Bugs, worst first

**1. Land whose outline crosses or meets its own start can't be rounded there, so hours are wrong and a due string is left, with no warning.**

- Input: the harbor is at (300, 160), and Red, with 20 pots set on February 22, is at (700, 160). With the Land tool, draw an island whose two ends cross a little at the top: (490, 70), (600, 400), (500, 700), (400, 400), (510, 70). Plan with 2 hours.
- Right: Red is hauled by the north end, in about 9 miles and 1 h 50 min. The water there is open, and README.md says that trips go round the sketched land.
- Seen: nothing is hauled. It says "At the soak limit, and won't fit" and "Allow 4 h to haul every due string". With 6 hours, the course goes round the south end, in 23.5 miles and 3 h 52 min.
- Ending a line just where it began does the same, with the pointer or the keys. The island (500, 100), (600, 400), (500, 700), (400, 400) gives 8.5 miles and 1 h 44 min. With (500, 100) again at the end it looks the same, and gives 23.5 miles and 3 h 52 min.
- On a cape, the course goes over the land. Put the harbor at (300, 200) and Red at (700, 200), and draw (500, 300), (400, 0), (600, 0), (500, 300). It says "No way found by water from the harbor", and 1 h 40 min. Without the last corner, it rounds the cape in 1 h 50 min.
- It doesn't take an odd shape. I gave the rules 60 ovals whose ends each ran on for 10° and crossed, as a hand draws them. With 33, some course was over 15% too long. At 20° it was 55, and up to 2.2 times as long.

**2. After a save has failed, Undo erases a trip that another tab has saved since, and it can't be got back.**

- Input: open the small book in two tabs. With storage full, log 55 crabs from Red in the first, which says that the trip isn't saved. Make room, and log 66 from Green in the second, which says "Logged 66 crabs from 1 string." Press Undo in the first.
- Right: Green's haul stays. That's so when no save has failed, and README.md says that the notice ends when another tab changes the book.
- Seen: the first tab keeps its notice and its Undo. Undo takes Green's haul out of the saved book and both tabs, and neither says anything. The second tab's Undo and Redo are both off, and Redo in the first brings back Red's haul alone.

**3. A run between two strings on the sketch's bottom edge goes over land, with no warning, so the hours are too few.**

- Input: the harbor is at (500, 100), and land runs from (450, 300) to (550, 760), off the bottom. Red and Blue, with 20 pots each, were set on February 20 at (400, 700) and (600, 700). Log a catch from each for February 22, and drag each buoy straight down until it's just off the chart. Plan with 6 hours.
- Right: about 23.8 miles and 4 h 26 min, which is what it gives if they're let go at y = 755. README.md says that a trip goes straight only if the land leaves no way through, and then the plan warns.
- Seen: 15.4 miles and 3 h 14 min. The course runs from (400, 760) to (600, 760) across the land, and nothing warns of it.

**4. A half-typed correction passes to another string when Undo or Open a copy changes the book.**

- Input: in the small book, open the trip of March 1 for correction. Open a copy whose only string is Gold, which has Blue's id, 11, and 5 crabs that day. Type 88 for Gold, press Undo, and save the trip.
- Right: Blue still has its 100. README.md says that what's typed for a string is dropped if Undo or Redo takes that string away, and Log a trip does drop it.
- Seen: Blue's field has 88, and 88 is saved as Blue's catch. In the other direction, 77 that's typed for Blue shows as Gold's catch once the copy is open.

### For the owner to decide

1. **Is "No time" acceptable where a better route would fit, with over ten strings?** README.md names this gap. Set eleven strings of 10 pots today in a blank book, at (700, 100), (700, 300), (900, 400), (600, 100), (600, 400), (600, 200), (400, 500), (600, 200), (800, 300), (700, 200) and (400, 600), and plan 6 hours. Chosen first to last, all are hauled, in 5 h 53 min. Chosen last to first, one has "No time". The order mattered like this on 5 of 400 made-up days.
2. **Should the week show a choice, and let it be taken back?** In the small book with a limit of 10 days and 3 hours, mark Tuesday in port, choose White for Wednesday, and unmark Tuesday. Wednesday now hauls White in place of Blue, and nothing says why. The choice can't be seen or taken back until Wednesday is the day that's planned.
3. **Should a haul that's given another day say that its own catch changes ground?** A haul of 90 crabs from 20 pots on Reef was redated past a later haul that lost five pots and moved the string. It became 90 from 15 pots on Sand. The line's small print and Pots up changed, but no sentence said so, as one does for the other hauls (rule 4).
4. **Should a double click on Haul anyway count once?** The lists shift under the pointer. In one try of ten it chose a second string: on the example book at 1280 pixels wide, a double click on Skipper's button chose Old Tom too. Both are tagged, and can be taken back.
5. **Should the plan say when it has guessed at the water?** README.md names both of these gaps, and neither gives a warning. A harbor near the middle of a neck of land a mile wide starts from whichever side is nearer, so moving it 0.15 miles changed a trip from 1 h 4 min to 3 h 54 min. And a channel 4 units wide was missed in favor of a long way round, for 4 h 24 min against 1 h 50 min at 8 units.

## January 9, 2027, a second look, of 16d0d0c

The code is as it was for the review above, so its four bugs are still open. I looked at what that one left: the curve and the verdict, the choice of route on small days, moves to grounds of odd shapes, the Sketch's dialogs, a device that sleeps, and what follows a failed save. I drove the page in Chromium, by tests and scripts that aren't committed, and gave the rules 33,000 made-up plans and 100 made-up seasons. I saw no panic, and no proved rule broken.

I found nothing wrong with dates typed by the keys, a speed such as 4.5, going from one correction to another, four time zones with their languages, or a screen 320 pixels wide. A book with 27,000 hauls, one with 48 islands and one with a coast of 600 corners each opened in under 2 seconds. The slowest was 100 strings of one pot, on grounds with room for 99, where the slider took 8 seconds to answer at 14 hours.

Today, the spots and the small book are as above, and Reef and Sand are the small book's grounds. Each bug was seen in Chromium.

### Bugs, worst first

**1. A string is left with "No time" on a day that has time for it, with only four strings.**

- Input: in a blank book, set three strings on February 23: Red with 30 pots at (100, 300), Green with 20 at (800, 300), and White with 30 at (400, 500). Set Blue on February 26, with 30 at (900, 200). Plan tomorrow, with the usual 6 hours.
- Right: all four are hauled. Blue is 75% full, and Red, White, Green, Blue takes 5 h 25 min, with the due strings first. README.md allows that a route isn't always the best, but it names a false "No time" only with over ten strings, or where land closes off some water.
- Seen: it hauls Red, Green and White in 4 h 14 min, and leaves Blue with "No time". So it does with 6 h 30 min, when over two hours are spare. Haul anyway on Blue gives the trip of 5 h 25 min, and drops nothing.
- In 124 of my 33,000 plans, which had 4 to 9 strings and no land, a string with "No time" could be chosen without losing any other haul or move. In the worst plan of all, choosing one string took the crabs from 364 to 589.

**2. A long, narrow ground is never advised for a move, and the trip form says that it's covered by land.**

- Input: Red is at (400, 400), and Green is on Sand at (500, 100). Both have 20 pots and were set on February 23. On February 25 and again on February 27, Red gave 200 crabs and Green 40. Draw a ground called Ledge through (100, 400), (320, 380), (700, 385), (900, 400), (700, 425), (320, 425), which is 8 miles by nearly half a mile. There's no land, and no ground overlaps it. Plan with 6 hours.
- Right: Green is advised to move to Ledge, which is five times as rich and has room for two more. With 440 in place of 425, the plan does say "Move to Ledge: about 207 more a haul".
- Seen: no move is advised on any day of the week, with three hours spare on each trip, and nothing says why. On the trip form, "To Ledge" is refused with "Ledge is covered by land or by other grounds.", and the line goes back to "Same spot". In a string's first setting, choosing Ledge goes back to Sand.

**3. After the device has slept overnight, a trip that's begun in the first minute is logged on the day before.**

- Input: leave the small book open on Monday evening, and let the device sleep until Tuesday evening. About 15 seconds after it wakes, open Log a trip and type 150 for Red. A minute later, type 70 for Green, and save. I couldn't put this machine to sleep, so I moved the page's date on by 24 hours and left its timers alone, and told the page that it was visible and had the focus.
- Right: the trip is dated Tuesday, March 2. README.md says that an empty form starts from today again the next morning.
- Seen: on waking, the plan still calls Tuesday "Tomorrow", and the form starts from March 1. It keeps March 1 after the page has caught up, and only the date field shows it. "Logged 220 crabs from 2 strings." puts both hauls in Monday's trip, so each soak is a day short. Blue, which was hauled on Monday, has no line on the form.

**4. The verdict says that a ground soaks longer when it soaks less.**

- Input: Red is on Reef and Green on Sand, with 20 pots each. Red was set on February 23, and gave 130 crabs on February 26 and 130 on March 1. Green was set on February 21, and gave 200 on February 28 and 64 on March 1. Open Grounds.
- Right: Sand is called the richer, without saying that Reef's pots soak longer, since they don't.
- Seen: "Reef brings up the fullest pots, but only because they soak longer." The bars just below give Reef "6.5 in 3.0 days" and Sand "6.4 in 3.9 days". It takes a ground with both very long and very short soaks, and none of my made-up seasons did it.

**5. A string's first count can't be corrected once land has been drawn over its first spot.**

- Input: Red was set with 20 pots at (100, 100) on February 23, hauled and moved to (500, 100) on February 26, and hauled again on March 1. With the Land tool, tap (110, 120). Change Red's first count to 25, and save.
- Right: it's saved, as the dialog has just said: "Its hauls will have 5 more than the book says now." The spot isn't being changed, and README.md allows for land that's drawn over a string.
- Seen: "That spot is on land." The dialog's only other spots are on other grounds, which would take the first catch away from Reef.

**6. A string on the bottom or right edge of the sketch isn't on the ground that's drawn there.**

- Input: in the small book, draw a ground called Bank from (400, 400) off the right and bottom edges. Log 50 from Green for February 27, and drag its buoy into Bank until it's just off the bottom of the chart. Log 70 from Green today.
- Right: the 70 count for Bank (rule 1), as they do if the buoy is let go at y = 755.
- Seen: the form says "To open water", and the Book gives the 70 to Open water. The right edge does the same.

### For the owner to decide

1. **Should a haul elsewhere make the page forget the curve?** The fortnights count back from the latest haul of all, so they shift with every trip, and can part two hauls that are a week apart. Two strings of 20 pots on Reef each gave 30 crabs on February 15 after one day, and 170 on February 22. One on Sand gave 100 on February 28 after three days. Grounds said that pots are half full in 4.6 days, and that Sand is the richer. Then I logged a haul in open water for March 1. It now said 2.0 days, called Reef the richest, and asked for short and long soaks on one ground, which the book has.
2. **Should the notice of an unsaved trip outlast Undo?** README.md says that Undo ends it, but the trip may still be unsaved. With storage full, log a trip, dismiss the general notice, mark a day in port, and undo the mark. The Book still has the trip, no notice is left, and none comes when a string is then added. After a reload the trip is gone.
3. **Should the plan warn of a long stay that starts tomorrow?** In the small book, mark March 2 to 10. The plan jumps to March 11, with every string 3 to 10 days past the limit, and no day stands out. Today is the last chance to bring them ashore, but that advice shows only if Today is pressed.
4. **Should one empty haul stop the boat?** In a new book, the only haul is 0 crabs from Sand, after one day. Two strings on unfished Reef, both 82% full, are then left with "Nothing expected", under "Stay in, and let the pots fish." That follows from taking unfished ground to be average.
5. **Should Open a copy say that it drops a half-typed trip?** Its question names only the sketch and the hauls. With 55 typed for Red, I opened a copy of the very same book. The form was emptied, and there was nothing to undo.
