# Reviews

## January 9, 2027, of 56f1705

I read the rules and the screens, and drove the page through tests that aren't committed, in the simulated browser and in Chromium. I tried land drawn in several ways, narrow channels, an inland harbor, strings on the sketch's edge, odd catches and dates, corrections with Undo and Open a copy, two tabs, full storage, double clicks, a phone's width, 60 random sessions, and books of up to 100 strings. On the example book I chose each left string at each half hour up to 10 hours, and no choice broke the hours or cost a due string its haul. I saw no panic, and no proved rule broken.

Below, today is Monday, March 1, 2027. Spots are (x, y) on the sketch, which is 1000 by 760 and 10 miles across. The boat is a blank book's, and "the small book" is `fixtures.small_book`. Each bug was seen in Chromium.

### Bugs, worst first

**1. Land whose outline crosses or meets its own start can't be rounded there, so hours are wrong and a due string is left, with no warning.**

- Input: the harbor is at (300, 160), and Red, with 20 pots set on February 22, is at (700, 160). With the Land tool, draw an island whose two ends cross a little at the top: (490, 70), (600, 400), (500, 700), (400, 400), (510, 70). Plan with 2 hours.
- Right: Red is hauled by the north end, in about 9 miles and 1 h 50 min. The water there is open, and README.md says that trips go round the sketched land.
- Seen: nothing is hauled. It says "At the soak limit, and won't fit" and "Allow 4 h to haul every due string". With 6 hours, the course goes round the south end, in 23.5 miles and 3 h 52 min.
- Ending a line just where it began does the same, with the pointer or the keys. The island (500, 100), (600, 400), (500, 700), (400, 400) gives 8.5 miles and 1 h 44 min. With (500, 100) again at the end it looks the same, and gives 23.5 miles and 3 h 52 min.
- On a cape, the course goes over the land. Put the harbor at (300, 200) and Red at (700, 200), and draw (500, 300), (400, 0), (600, 0), (500, 300). It says "No way found by water from the harbor", and 1 h 40 min. Without the last corner, it rounds the cape in 1 h 50 min.
- It doesn't take an odd shape. I gave the rules 60 ovals whose ends each ran on for 10° and crossed, as a hand draws them. With 33, some course was over 15% too long. At 20° it was 55, and up to 2.2 times as long.

**2. After a save has failed, Undo erases a trip that another tab has saved since, and it can't be got back.**

- Input: open the small book in two tabs. With storage full, log 55 crabs from Red in the first, which says that the trip isn't saved. Make room, and log 66 from Green in the second, which says "Logged 66 crabs from 1 string." Press Undo in the first.
- Right: Green's haul stays. That's so when no save has failed, and README.md says that the notice ends when another tab changes the book.
- Seen: the first tab keeps its notice and its Undo. Undo takes Green's haul out of the saved book and both tabs, and neither says anything. The second tab's Undo and Redo are both off, and Redo in the first brings back Red's haul alone.

**3. A run between two strings on the sketch's bottom edge goes over land, with no warning, so the hours are too few.**

- Input: the harbor is at (500, 100), and land runs from (450, 300) to (550, 760), off the bottom. Red and Blue, with 20 pots each, were set on February 20 at (400, 700) and (600, 700). Log a catch from each for February 22, and drag each buoy straight down until it's just off the chart. Plan with 6 hours.
- Right: about 23.8 miles and 4 h 26 min, which is what it gives if they're let go at y = 755. README.md says that a trip goes straight only if the land leaves no way through, and then the plan warns.
- Seen: 15.4 miles and 3 h 14 min. The course runs from (400, 760) to (600, 760) across the land, and nothing warns of it.

**4. A half-typed correction passes to another string when Undo or Open a copy changes the book.**

- Input: in the small book, open the trip of March 1 for correction. Open a copy whose only string is Gold, which has Blue's id, 11, and 5 crabs that day. Type 88 for Gold, press Undo, and save the trip.
- Right: Blue still has its 100. README.md says that what's typed for a string is dropped if Undo or Redo takes that string away, and Log a trip does drop it.
- Seen: Blue's field has 88, and 88 is saved as Blue's catch. In the other direction, 77 that's typed for Blue shows as Gold's catch once the copy is open.

### For the owner to decide

1. **Is "No time" acceptable where a better route would fit, with over ten strings?** README.md names this gap. Set eleven strings of 10 pots today in a blank book, at (700, 100), (700, 300), (900, 400), (600, 100), (600, 400), (600, 200), (400, 500), (600, 200), (800, 300), (700, 200) and (400, 600), and plan 6 hours. Chosen first to last, all are hauled, in 5 h 53 min. Chosen last to first, one has "No time". The order mattered like this on 5 of 400 made-up days.
2. **Should the week show a choice, and let it be taken back?** In the small book with a limit of 10 days and 3 hours, mark Tuesday in port, choose White for Wednesday, and unmark Tuesday. Wednesday now hauls White in place of Blue, and nothing says why. The choice can't be seen or taken back until Wednesday is the day that's planned.
3. **Should a haul that's given another day say that its own catch changes ground?** A haul of 90 crabs from 20 pots on Reef was redated past a later haul that lost five pots and moved the string. It became 90 from 15 pots on Sand. The line's small print and Pots up changed, but no sentence said so, as one does for the other hauls (rule 4).
4. **Should a double click on Haul anyway count once?** The lists shift under the pointer. In one try of ten it chose a second string: on the example book at 1280 pixels wide, a double click on Skipper's button chose Old Tom too. Both are tagged, and can be taken back.
5. **Should the plan say when it has guessed at the water?** README.md names both of these gaps, and neither gives a warning. A harbor near the middle of a neck of land a mile wide starts from whichever side is nearer, so moving it 0.15 miles changed a trip from 1 h 4 min to 3 h 54 min. And a channel 4 units wide was missed in favor of a long way round, for 4 h 24 min against 1 h 50 min at 8 units.
