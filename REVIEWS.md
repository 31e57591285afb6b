# Reviews

## January 9, 2027, of 56f1705

I read the rules and the screens, and drove the page through tests that aren't committed, in the simulated browser and in Chromium. I tried land drawn in several ways, narrow channels, an inland harbor, strings on the sketch's edge, odd catches and dates, corrections with Undo and Open a copy, two tabs, full storage, double clicks, a phone's width, 60 random sessions, and books of up to 100 strings. On the example book I chose each left string at each half hour up to 10 hours, and no choice broke the hours or cost a due string its haul. I saw no panic, and no proved rule broken.

Below, today is Monday, March 1, 2027. Spots are (x, y) on the sketch, which is 1000 by 760 and 10 miles across. The boat is a blank book's, and "the small book" is `fixtures.small_book`. Each bug was seen in Chromium.

### Bugs, worst first

**1. Land whose outline crossed or met its own start couldn't be rounded there.** Fixed.

**2. After a failed save, Undo erased a trip that another tab had saved.** Fixed.

**3. A run between two strings on the sketch's bottom edge goes over land, with no warning, so the hours are too few.**

- Input: the harbor is at (500, 100), and land runs from (450, 300) to (550, 760), off the bottom. Red and Blue, with 20 pots each, were set on February 20 at (400, 700) and (600, 700). Log a catch from each for February 22, and drag each buoy straight down until it's just off the chart. Plan with 6 hours.
- Right: about 23.8 miles and 4 h 26 min, which is what it gives if they're let go at y = 755. README.md says that a trip goes straight only if the land leaves no way through, and then the plan warns.
- Seen: 15.4 miles and 3 h 14 min. The course runs from (400, 760) to (600, 760) across the land, and nothing warns of it.

**4. A half-typed correction passes to another string when Undo or Open a copy changes the book.**

- Input: in the small book, open the trip of March 1 for correction. Open a copy whose only string is Gold, which has Blue's id, 11, and 5 crabs that day. Type 88 for Gold, press Undo, and save the trip.
- Right: Blue still has its 100. README.md says that what's typed for a string is dropped if Undo or Redo takes that string away, and Log a trip does drop it.
- Seen: Blue's field has 88, and 88 is saved as Blue's catch. In the other direction, 77 that's typed for Blue shows as Gold's catch once the copy is open.

### Questions for the owner

The owner has decided that on each of these, the page stays as it is.

1. **Is "No time" acceptable where a better route would fit, with over ten strings?** README.md names this gap. Set eleven strings of 10 pots today in a blank book, at (700, 100), (700, 300), (900, 400), (600, 100), (600, 400), (600, 200), (400, 500), (600, 200), (800, 300), (700, 200) and (400, 600), and plan 6 hours. Chosen first to last, all are hauled, in 5 h 53 min. Chosen last to first, one has "No time". The order mattered like this on 5 of 400 made-up days.
2. **Should the week show a choice, and let it be taken back?** In the small book with a limit of 10 days and 3 hours, mark Tuesday in port, choose White for Wednesday, and unmark Tuesday. Wednesday now hauls White in place of Blue, and nothing says why. The choice can't be seen or taken back until Wednesday is the day that's planned.
3. **Should a haul that's given another day say that its own catch changes ground?** A haul of 90 crabs from 20 pots on Reef was redated past a later haul that lost five pots and moved the string. It became 90 from 15 pots on Sand. The line's small print and Pots up changed, but no sentence said so, as one does for the other hauls (rule 4).
4. **Should a double click on Haul anyway count once?** The lists shift under the pointer. In one try of ten it chose a second string: on the example book at 1280 pixels wide, a double click on Skipper's button chose Old Tom too. Both are tagged, and can be taken back.
5. **Should the plan say when it has guessed at the water?** README.md names both of these gaps, and neither gives a warning. A harbor near the middle of a neck of land a mile wide starts from whichever side is nearer, so moving it 0.15 miles changed a trip from 1 h 4 min to 3 h 54 min. And a channel 4 units wide was missed in favor of a long way round, for 4 h 24 min against 1 h 50 min at 8 units.

## January 9, 2027, a second look, of 16d0d0c

The code was as it was for the review above. I looked at what that one left: the curve and the verdict, the choice of route on small days, moves to grounds of odd shapes, the Sketch's dialogs, a device that sleeps, and what follows a failed save. I drove the page in Chromium, by tests and scripts that aren't committed, and gave the rules 33,000 made-up plans and 100 made-up seasons. I saw no panic, and no proved rule broken.

I found nothing wrong with dates typed by the keys, a speed such as 4.5, going from one correction to another, four time zones with their languages, or a screen 320 pixels wide. A book with 27,000 hauls, one with 48 islands and one with a coast of 600 corners each opened in under 2 seconds. The slowest was 100 strings of one pot, on grounds with room for 99, where the slider took 8 seconds to answer at 14 hours.

Today, the spots and the small book are as above, and Reef and Sand are the small book's grounds. Each bug was seen in Chromium.

### Bugs, worst first

**1. A string was left with "No time" on a day that had time for it.** Fixed.

**2. A long, narrow ground couldn't be moved to.** Fixed.

**3. After the device had slept, a trip was logged on the day before.** Fixed.

**4. The verdict says that a ground soaks longer when it soaks less.**

- Input: Red is on Reef and Green on Sand, with 20 pots each. Red was set on February 23, and gave 130 crabs on February 26 and 130 on March 1. Green was set on February 21, and gave 200 on February 28 and 64 on March 1. Open Grounds.
- Right: Sand is called the richer, without saying that Reef's pots soak longer, since they don't.
- Seen: "Reef brings up the fullest pots, but only because they soak longer." The bars just below give Reef "6.5 in 3.0 days" and Sand "6.4 in 3.9 days". It takes a ground with both very long and very short soaks, and none of my made-up seasons did it.

**5. A string's first count can't be corrected once land has been drawn over its first spot.**

- Input: Red was set with 20 pots at (100, 100) on February 23, hauled and moved to (500, 100) on February 26, and hauled again on March 1. With the Land tool, tap (110, 120). Change Red's first count to 25, and save.
- Right: it's saved, as the dialog has just said: "Its hauls will have 5 more than the book says now." The spot isn't being changed, and README.md allows for land that's drawn over a string.
- Seen: "That spot is on land." The dialog's only other spots are on other grounds, which would take the first catch away from Reef.

**6. A string on the bottom or right edge of the sketch isn't on the ground that's drawn there.**

- Input: in the small book, draw a ground called Bank from (400, 400) off the right and bottom edges. Log 50 from Green for February 27, and drag its buoy into Bank until it's just off the bottom of the chart. Log 70 from Green today.
- Right: the 70 count for Bank (rule 1), as they do if the buoy is let go at y = 755.
- Seen: the form says "To open water", and the Book gives the 70 to Open water. The right edge does the same.

### Questions for the owner

The owner has decided that on each of these, the page stays as it is.

1. **Should a haul elsewhere make the page forget the curve?** The fortnights count back from the latest haul of all, so they shift with every trip, and can part two hauls that are a week apart. Two strings of 20 pots on Reef each gave 30 crabs on February 15 after one day, and 170 on February 22. One on Sand gave 100 on February 28 after three days. Grounds said that pots are half full in 4.6 days, and that Sand is the richer. Then I logged a haul in open water for March 1. It now said 2.0 days, called Reef the richest, and asked for short and long soaks on one ground, which the book has.
2. **Should the notice of an unsaved trip outlast Undo?** README.md says that Undo ends it, but the trip may still be unsaved. With storage full, log a trip, dismiss the general notice, mark a day in port, and undo the mark. The Book still has the trip, no notice is left, and none comes when a string is then added. After a reload the trip is gone.
3. **Should the plan warn of a long stay that starts tomorrow?** In the small book, mark March 2 to 10. The plan jumps to March 11, with every string 3 to 10 days past the limit, and no day stands out. Today is the last chance to bring them ashore, but that advice shows only if Today is pressed.
4. **Should one empty haul stop the boat?** In a new book, the only haul is 0 crabs from Sand, after one day. Two strings on unfished Reef, both 82% full, are then left with "Nothing expected", under "Stay in, and let the pots fish." That follows from taking unfished ground to be average.
5. **Should Open a copy say that it drops a half-typed trip?** Its question names only the sketch and the hauls. With 55 typed for Red, I opened a copy of the very same book. The form was emptied, and there was nothing to undo.
