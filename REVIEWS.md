# Reviews

## 9 January 2027, at 25b465c

I tried about 50 small stations, through the rules and on the page, with lists that look like other things: counts, dates, brands, electronic tags, and cells with line breaks. I also tried two tabs, Undo and reload, full or unreadable storage, a filter over ticked rows, a pasted download, 506 new seasons with odd names and tags, and 10,000 head with 200 part moves. No sum failed to balance, no count was lost on the way to next season with its header row, and nothing panicked or hung.

Below, the year is 2026, the map has Bore, Creek and Ridge in a row, and " / " separates lines. The books are opening + additions − removals = seen + missing.

### Bugs, worst first

Each was seen in Chromium, and no line was reported in any of them.

1. **A count, a date or a paddock in the sales or deaths takes an animal off the books.**
   - Input: last season `Bore: 2 101 102 103`, this season `Bore: 103`, sales `101 102 / 2 head`.
   - Right: 4 + 0 − 2 = 1 + 1, with 2 missing and line 2 reported. Nobody sold 2. SPEC.md never writes an unseen animal off automatically, and README.md says that an unclear line is left out and reported.
   - Got: 4 + 0 − 3 = 1 + 0. Animal 2 is Sold, and isn't in the download.
   - So too, `5 March / 101 102` in the sales sells animal 5. `12 Mile / 101` in the deaths kills animal 12, though both musters have a paddock called 12 Mile. It takes an unseen animal with that number.
2. **An electronic tag on a heading's line becomes two animals.**
   - Input: last season `Bore: / 982 123456789012 / 982 123456789013`, this season `Bore: 982 123456789012, 982 123456789013`.
   - Right: 2 + 0 − 0 = 2 + 0. Both were seen, and the page reads each as one tag on a line of its own.
   - Got: 2 + 2 − 0 = 3 + 1. The first is missing with a count of 1, and `982` and `123456789012` join the herd list. Two such tags on one line with a space between them are split too, though README.md says that spaces are always safe.
3. **Cattle with different coats are a "likely" match.**
   - Input: last season `Bore: / 101, cow, 2019, white, horned, bob tail / 102`, this season `Bore: / 900, cow, 2019, black, horned, bob tail / 102`.
   - Right: not likely. README.md says that a likely match has no other coat colour, and no mark on the other side.
   - Got: "Accept 1 likely match", which makes the black cow the white one, and 101 "Probably lost its tag".
   - Through the rules, these are likely too: `brindled` and `black` in place of those coats, `red, black nose, horned` and `grey, black nose, horned`, and `red, left ear notch, right horn broken` and `red, right ear notch, left horn broken`.
4. **A marking changes an animal's sex or age.**
   - Input: last season `Bore: / 101 cow red M brand / 102 cow red 2 notches 2019 / 103, cow, 2019, red, S`, this season `Bore: 101 102 103`.
   - Right: three cows, two of them born in 2019, as their lines say. Or else the lines are reported.
   - Got: the herd list and its download have 101 as Male, 102 as born in 2023 and 103 as a Steer. The `M`, `2`, `2019` and `S` are gone.
5. **Two lists side by side blame a sound fence.**
   - Input: last season `Tag,Paddock,,Tag,Paddock / 101,Bore,,201,Creek`, this season `Bore: 101 / Creek: 201`.
   - Right: 101 starts in Bore and no fence is blamed, or else the row is reported.
   - Got: 101 "Strayed from Creek", and Bore – Creek is to be inspected. The opening is 1, and 201 is a newcomer.

### For the owner to decide

These look deliberate, and README.md names or implies all but the third. Each can give a wrong answer with no line reported.

- **Should an unreadable date on a tag's only transfer be reported, if there are mob moves?** Take last season `Bore: 101 / Ridge: 201`, this season `Creek: 201`, the mob move `5/3/26, Ridge, Creek, all` and the transfer `Tag, To, Date / 101, Ridge, 2 Jun 2026`. 101 is missing from Creek, and its count goes up. With `2/6/2026` it's in Ridge, which wasn't mustered.
- **Should a mob move from an earlier year be reported?** If you change the year by hand and paste the download, the old mob moves stay. In 2027, `5/3/26, Bore, Creek, 2` hid two new strays, and their fence.
- **Should "Still missing" say when there are too many to match?** Past 3 million pairs of unseen animals and newcomers, no match is likely. With 10,000 head, half of them not mustered, the 601st newcomer to identify turned a cow from "Probably lost its tag" to "Presumed dead". Only the last newcomers' cards mention the limit.
- **Should part moves be able to hide missing cattle?** One move can count for several paddocks. With 10,000 head, 15 of 40 paddocks unmustered and 200 moves of 20 head, all 569 that went unseen in the mustered paddocks were "Not mustered", so their counts stood still. A move of 2 to an unticked paddock also explained 4, of which 2 were seen there.
- **Should an animal be "Presumed dead" while it may be in an unmustered paddock?** `101,Bore,Missing,May be in Creek,2` under its header becomes so, if Bore is mustered and Creek isn't.
- **Should an unknown Status be reported?** In this season's list, `Presumed dead` counts as seen, and put a count of 4 back to 0. With no header row, so is `102, not seen this year` a sighting.
- **Should a download with no header row be reported?** `101,Bore,Cow,2019,red,Missing,,5`, missed again, has a count of 1 and not 6, and the markings "red, Missing".
- **Should an animal keep both its tags?** Under `Tag,EID,Paddock`, one that's lost its ear tag is both missing and a newcomer, though both lists have its EID.
- **Should figures after a space be sold?** `101 450` in the sales sells animal 450 too.
- **Should a small paddock be asked about?** One newcomer in a paddock of four makes it mustered and all four missing, with no question.
- **Should a Seen column that's wholly blank be reported?** It leaves every animal "Not mustered".
