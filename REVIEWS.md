# Reviews

Each review describes the page as it was then. Of their bugs, 4 and 5 in the first and 4 and 6 in the second are still open, and the rest are fixed.

## 9 January 2027, at 25b465c

I tried about 50 small stations, through the rules and on the page, with lists that look like other things: counts, dates, brands, electronic tags, and cells with line breaks. I also tried two tabs, Undo and reload, full or unreadable storage, a filter over ticked rows, a pasted download, 506 new seasons with odd names and tags, and 10,000 head with 200 part moves. No sum failed to balance, no count was lost on the way to next season with its header row, and nothing panicked or hung.

Below, the year is 2026, the map has Bore, Creek and Ridge in a row, and " / " separates lines. The books are opening + additions − removals = seen + missing.

### Bugs, worst first

Each was seen in Chromium, and no line was reported in any of them.

1. **A count, a date or a paddock in the sales or deaths takes an animal off the books.**
   - Input: last season `Bore: 2 101 102 103`, this season `Bore: 103`, sales `101 102 / 2 head`.
   - Right: 4 + 0 − 2 = 1 + 1, with 2 missing and line 2 reported. Nobody sold 2. SPEC.md never writes an unseen animal off automatically, and README.md says that an unclear line is left out and reported.
   - Got: 4 + 0 − 3 = 1 + 0. Animal 2 is Sold, and isn't in the download.
   - So too, `5 March / 101 102` in the sales sells animal 5. `12 Mile / 101` in the deaths kills animal 12, though both musters have a paddock called 12 Mile. It takes an unseen animal with that number.
2. **An electronic tag on a heading's line becomes two animals.**
   - Input: last season `Bore: / 982 123456789012 / 982 123456789013`, this season `Bore: 982 123456789012, 982 123456789013`.
   - Right: 2 + 0 − 0 = 2 + 0. Both were seen, and the page reads each as one tag on a line of its own.
   - Got: 2 + 2 − 0 = 3 + 1. The first is missing with a count of 1, and `982` and `123456789012` join the herd list. Two such tags on one line with a space between them are split too, though README.md says that spaces are always safe.
3. **Cattle with different coats are a "likely" match.**
   - Input: last season `Bore: / 101, cow, 2019, white, horned, bob tail / 102`, this season `Bore: / 900, cow, 2019, black, horned, bob tail / 102`.
   - Right: not likely. README.md says that a likely match has no other coat colour, and no mark on the other side.
   - Got: "Accept 1 likely match", which makes the black cow the white one, and 101 "Probably lost its tag".
   - Through the rules, these are likely too: `brindled` and `black` in place of those coats, `red, black nose, horned` and `grey, black nose, horned`, and `red, left ear notch, right horn broken` and `red, right ear notch, left horn broken`.
4. **A marking changes an animal's sex or age.**
   - Input: last season `Bore: / 101 cow red M brand / 102 cow red 2 notches 2019 / 103, cow, 2019, red, S`, this season `Bore: 101 102 103`.
   - Right: three cows, two of them born in 2019, as their lines say. Or else the lines are reported.
   - Got: the herd list and its download have 101 as Male, 102 as born in 2023 and 103 as a Steer. The `M`, `2`, `2019` and `S` are gone.
5. **Two lists side by side blame a sound fence.**
   - Input: last season `Tag,Paddock,,Tag,Paddock / 101,Bore,,201,Creek`, this season `Bore: 101 / Creek: 201`.
   - Right: 101 starts in Bore and no fence is blamed, or else the row is reported.
   - Got: 101 "Strayed from Creek", and Bore – Creek is to be inspected. The opening is 1, and 201 is a newcomer.

### For the owner to decide

These look deliberate, and README.md names or implies all but the third. Each can give a wrong answer with no line reported.

- **Should an unreadable date on a tag's only transfer be reported, if there are mob moves?** Take last season `Bore: 101 / Ridge: 201`, this season `Creek: 201`, the mob move `5/3/26, Ridge, Creek, all` and the transfer `Tag, To, Date / 101, Ridge, 2 Jun 2026`. 101 is missing from Creek, and its count goes up. With `2/6/2026` it's in Ridge, which wasn't mustered.
- **Should a mob move from an earlier year be reported?** If you change the year by hand and paste the download, the old mob moves stay. In 2027, `5/3/26, Bore, Creek, 2` hid two new strays, and their fence.
- **Should "Still missing" say when there are too many to match?** Past 3 million pairs of unseen animals and newcomers, no match is likely. With 10,000 head, half of them not mustered, the 601st newcomer to identify turned a cow from "Probably lost its tag" to "Presumed dead". Only the last newcomers' cards mention the limit.
- **Should part moves be able to hide missing cattle?** One move can count for several paddocks. With 10,000 head, 15 of 40 paddocks unmustered and 200 moves of 20 head, all 569 that went unseen in the mustered paddocks were "Not mustered", so their counts stood still. A move of 2 to an unticked paddock also explained 4, of which 2 were seen there.
- **Should an animal be "Presumed dead" while it may be in an unmustered paddock?** `101,Bore,Missing,May be in Creek,2` under its header becomes so, if Bore is mustered and Creek isn't.
- **Should an unknown Status be reported?** In this season's list, `Presumed dead` counts as seen, and put a count of 4 back to 0. With no header row, so is `102, not seen this year` a sighting.
- **Should a download with no header row be reported?** `101,Bore,Cow,2019,red,Missing,,5`, missed again, has a count of 1 and not 6, and the markings "red, Missing".
- **Should an animal keep both its tags?** Under `Tag,EID,Paddock`, one that's lost its ear tag is both missing and a newcomer, though both lists have its EID.
- **Should figures after a space be sold?** `101 450` in the sales sells animal 450 too.
- **Should a small paddock be asked about?** One newcomer in a paddock of four makes it mustered and all four missing, with no question.
- **Should a Seen column that's wholly blank be reported?** It leaves every animal "Not mustered".

## 9 January 2027, a second look, at cfe02e2

The code is as it was for the review above, so its bugs are still there, and I looked elsewhere. I tried about 70 small stations: decisions followed by a change to the year or the lists, other styles of tag, notes and dates among the cattle, and dropped files.

I found no fault in double clicks on Settle and Fences, a backup with decisions, "We moved" and a fence result, Undo of a new season, the print and phone views of Fences, or the completeness of a settled herd with a known answer. Nothing hung with 10,000 head and 4,000 sold after the muster, 1,700 retagged, 6,000 strays or 384 paddocks on the map. The slowest of those runs took 13 seconds over several screens.

The year, the map, " / " and the books are as above.

### Bugs, worst first

Each was seen in Chromium. No line was reported, except where it says so.

1. **Mending the year moves a write-off to another untagged animal.**
   - Input: last season `Bore: / 101 / no tag, cow, 14y / no tag, cow, 13y`, this season `Bore: 101`. Write off the older cow. Change the year to 2025, and press "Keep them".
   - Right: the older cow stays written off, and the younger stays on the books. The dialog offers to keep the decisions, and SPEC.md never writes an animal off automatically.
   - Got: the younger cow, which nobody ticked, is written off, and the older is back in the herd list. The books don't change, so nothing shows it.
   - "Neighbour's" moves in the same way. With no animal a year apart, the decision is lost: `no tag, cow, 7y, red, bob tail`, matched to 101, is a newcomer again in 2027, and 101 is missing.
2. **A run of tags that have a year in them, or end in Y, is read as one animal.**
   - Input: last season `Bore: 2019-001 2019-002 2019-003`, this season `Bore: / 2019-001 2019-002 2019-003`.
   - Right: 3 + 0 − 0 = 3 + 0. README.md says that spaces between tags are always safe, and the page reads all three on a heading's line.
   - Got: 3 + 0 − 0 = 1 + 2, with two that were seen now missing. Typed that way in last season's list, the two never reach the books.
   - `12Y 13Y 14Y` does the same, and has 12Y born in 2013. Through the rules, so do `7/2021 8/2021`, and the first run with commas.
3. **One comma in a run of tags drops the tags after it.**
   - Input: last season `Bore: 101 102 103`, this season `Bore: / 101, 102 103`.
   - Right: all three seen, or else the line is reported, as README.md says of an unclear one.
   - Got: 102 and 103 are missing, and 101 has the markings "102 103". In the sales, the same line sells only 101, and the other two are missing.
4. **With no header row, a date is taken for a birth year.**
   - Input: last season `Bore: / 101, cow, red, bob tail / 102`, this season `900, Bore, cow, red, bob tail, 5/3/2026 / 102, Bore, 5/3/2026`, purchases `301, Bore, bull, 5/3/2026`.
   - Right: Settle asks who 900 is, or else the lines are reported. A cow wasn't born this year, and nor was 102, which is on last season's list.
   - Got: all three are born in 2026 in the herd list and its download. 900 is a "Calf" and is never asked about, so it can't be matched to 101, which is missing.
   - In the transfers such a date is dropped. With `101, Ridge, 2/6/2026 / 101, Creek, 5/3/2026`, an unseen 101 is missing from Creek, though it last went to Ridge, which wasn't mustered.
5. **An untagged animal or a note becomes a paddock, and hides a broken fence.**
   - Input: last season `Bore: 101 102 103`, this season `Bore: 103 / Creek: / no tag calf / 101 102`.
   - Right: 101 and 102 are in Creek, and Bore – Creek is to be inspected. The calf is added, or else its line is reported. Lists says to write "no tag".
   - Got: both are in a paddock called "no tag calf", no fence is blamed, and there's no calf. Through the rules, `no tag red`, `untagged calf` and `cleanskin` make paddocks too.
   - `Note: gate was open` in its place is reported with "It was left out", but it isn't: both animals go to a paddock called Note.
6. **The Overview says that no cattle turned up in a paddock whose cattle were yarded and then sold.**
   - Input: last season has 101 to 120 in Bore, this season has 101 to 115 there, and those 15 are in the sales. Press "All 15 were sold after the muster".
   - Right: no question, since 15 of 20 turned up, as the completeness on the same screen says.
   - Got: "Only 0 of 5 turned up in Bore. Was it mustered?" A No makes the five missing cattle "Not mustered", with counts of 0.

### For the owner to decide

Each gives its answer with no line reported.

- **Should a tag on a plainly different animal be reported?** Last season's `101, cow, 2012, red, white face` and this season's `101, bull calf, black` are one "Bull" born in 2012. If the tag was reused or misread, the cow counts as seen and the calf is never added.
- **Should new markings replace the old?** This season's `101, lame` takes "red, white face" out of the herd list, so next season has nothing to trace a lost tag by.
- **Should a mob move that's listed twice be reported?** `5/3/26, Bore, Creek, 2` twice explained three head in Creek, and no fence was blamed.
- **Should a second dropped file be added, or refused?** Of two files dropped together on a muster, only the first is read. The cattle in the other are missing.
- **What is a single digit under Born?** `10` is 2010, but `9`, which a spreadsheet makes of `09`, is an age. That animal is born in 2016, and is "Probably missed" where it would be old.
- **Should cattle that are long gone count against this muster?** With 80 seen last season and 20 already missed five times, a muster that finds all 80 is 80% complete.
- **Should last season's completeness wait until the newcomers are settled?** With bare tags, a muster that found 80% shows as "100% (99–100%)" until then. Only the footnote hints at it.
- **Should a sold animal be offered as a match?** If 101 is yarded as 900 and then sold under its old number, 900 can't be matched to it until the sale is retyped, and stays in the herd list.
- **Should "Start next season" stop if another tab has changed the station,** as a write-off does? If that tab opens another backup of the same year while the question is up, a yes closes that station's season.
