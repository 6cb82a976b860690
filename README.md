# Two Musters

This web page compares the ear tag lists from two cattle musters, for the manager of an outback station. It has no server, and what you paste stays in your browser.

A station is fenced into large fields called **paddocks**. Each season the cattle are rounded up and their tags are read, which is a **muster**. No muster finds every animal, and some paddocks may not be mustered at all. A **mob** is a group of cattle that go together, and a mob is often walked to another paddock without its tags being read. A **stray** is an animal that's found where no record put it, which suggests a broken fence.

The page tells strays from lost tags and from animals that were probably missed. It balances the books, which are the count of the herd, and estimates how complete each muster was. You get an updated herd list, and the fences to ride first.

## Running it

The page is written in Stet, whose pages are experimental. It needs Node 22.15 or later, and has only been tried in Chromium. Run this from the project's top, and open http://127.0.0.1:8080.

    stet run --watch

## Comparing two musters

**1. Paste the lists.** The page opens on a made-up station, so press **Use my own lists**. Set this season's year to 2026, and paste this into **Last season's muster**:

    Bore:
    101, cow, 2019, red, white face
    102, steer, 2023, black
    103, cow, 2020, roan, bob tail
    104 105
    Creek:
    201 202
    Ridge:
    301

Paste this into **This season's muster**, and type `105` into **Sales**:

    Bore:
    101
    900, cow, 2020, roan, bob tail
    Creek:
    102 201 202
    901, heifer, calf

**2. Draw the map.** On **Map**, the page asks for each paddock in turn. Drag out three blocks that touch, like these. Where two paddocks meet, they share a fence.

    +------+-------+-------+
    | Bore | Creek | Ridge |
    +------+-------+-------+

**3. Read the books.** **Overview** shows this sum. The additions are 900 and 901, and the missing are 103 and 104. Nobody looked in Ridge, so 301 is "not mustered" and isn't missing.

    8 opening + 2 additions − 1 removal = 6 seen + 2 missing + 1 not mustered

**4. Settle the unknown tags.** On **Settle**, the page suggests that 900 is 103 with a new tag. Press **Accept 1 likely match**, and the books become:

    8 opening + 1 addition − 1 removal = 6 seen + 1 missing + 1 not mustered

**5. Check the fences.** **Fences** lists one fence, Bore – Creek, with 1 head against it. That's 102, which was in Bore and turned up in Creek. The order can be printed.

**6. Take the herd list.** On **Herd**, you can start next season from the list, or download it:

    Tag,Paddock,Sex,Born,Markings,Status,Note,Times missed
    101,Bore,Cow,2019,"red, white face",Seen,,0
    104,Bore,,,,Missing,,1
    900,Bore,Cow,2020,"roan, bob tail",Seen,Was 103,0
    102,Creek,Steer,2023,black,Seen,Strayed from Bore,0
    201,Creek,,,,Seen,,0
    202,Creek,,,,Seen,,0
    901,Creek,Heifer,2026,,Seen,Calf,0
    301,Ridge,,,,Not mustered,,0

You can also paste a spreadsheet's columns with their header row, which is the safest way to write a list. There are lists for deaths, purchases and mob moves too, and for transfers, which are moves that were recorded by tag. The menu saves and opens a backup.

## The rules that must always hold

1. The books balance. Opening plus additions, less removals, equals those seen, those missing and those not mustered.
2. An unseen animal is never written off automatically, or counted as missing from a paddock that wasn't mustered.
3. A recorded transfer is never evidence of a broken fence.
4. If every move and purchase is recorded and dated, and nothing strayed, no fence is blamed. That holds whichever cattle went when only part of a mob was moved.
5. A mob move never changes the station's opening, additions, removals or seen.
6. An animal that was seen has a Times missed of 0. One that's not mustered keeps its count, since nobody looked for it.
7. Next season carries on from the Times missed that the herd list showed, whether you start it on the page or paste the download.
8. Times missed changes no figure in the books, no completeness estimate and no fence.
9. Changing the year never moves a decision to another animal, and "Keep them" loses none.
10. Every tag in a run of tags, such as `101 102 103`, is counted as itself, or its line is reported.
11. A line that's reported as left out makes no paddock.

## What's proved and what's only tested

The proofs start at the rows that were read from the lists, and end at the figures and lists that the screens are given. **Reading the pasted text is only tested,** and that includes rules 10 and 11. A misread line can sell, add or misplace an animal, and the books will balance all the same.

- **The books.** Rules 1 and 2 are proved. So is that each paddock's books balance, that each animal counts once, and that it only leaves the books by a sale, a death or your decision. A new write-off is proved to need a yes to its dialog, unless a backup, Undo or Redo brings it back. That it takes the animals you ticked is only tested.
- **The fences.** Rule 3 is proved, and so is that the fences are ranked by their strays, each of which counts once. Which paddocks share a fence, and its length, are only tested.
- **Mob moves.** Rules 4 and 5 are proved, and so is that mob moves go by date. The rest is compared with a slow model that lists every journey. So it isn't proved that part moves hide no more strays or missing cattle than they should.
- **Times missed.** Rule 6 is proved, and so is that a missing animal's count goes up by 1, to at most 99. Rule 7 is checked each time that you start next season, and is only tested for a pasted download. Rule 8 is only tested.
- **Matches.** A suggestion is proved to be an unseen animal, and never one known to be of the other sex or over two years apart in age. Its score is only tested. A likely match has always passed the check on colours and sides, but the check itself is only tested.
- **Changing the year.** It's proved that no decision is made up, and that each is kept under the id that's worked out for it. That this is the right animal's id, as rule 9 needs, is only tested.
- **The herd list.** It's proved to have just the cattle that are seen, missing or not mustered, each with its count. The rest of each line, and the download, are only tested.

The completeness estimates, saving, backups, Undo and everything that's drawn are only tested. The claims about the dialog rest on Stet's experimental model of a page, and no claim covers a call that panics.

## Known limits

A line that the page can tell is unclear is reported by its number, and the report says if it was left out. These cases get no report.

| What goes wrong | What to do |
|-|-|
| Two lists side by side are read as one animal a row, with the first tag and the last paddock. A sound fence may be blamed. | Paste one below the other. |
| With no header row, a marking or a date can be taken for a sex or an age. `101 cow M brand` is a male, `2 notches` can be an age, and `5/3/2026` is a birth year, so a newcomer with it is a calf. A transfer's date is dropped. | Use a header row. |
| Under Born, `9` is an age and not 2009. | Write all four digits. |
| In the sales, `101 450` sells 450 too, and `2, head` sells animal 2. | Leave out counts, and give figures a header row. |
| An unknown Status such as `Presumed dead` counts as seen, and so does `102, not seen this year`. A Seen column that's all blank makes every row unseen. | Use the words under "Status", and fill in Seen or remove it. |
| A download that's pasted as last season's list without its header row loses its statuses and counts. | Keep the header row. |
| Of two files that are dropped together, only the first is read. | Paste both into the list. |
| A reused or misread tag makes two animals one, however different they look. | List the new animal as `no tag`, or by another tag. |
| New markings replace the old, so `101, lame` loses "red, white face". | Give all the markings or none. |
| An animal keeps only one tag. If it loses that one, its electronic tag doesn't match it. | Match it on Settle. |
| An animal that's yarded under a new tag and sold under its old one isn't offered as a match. | Put the new tag in the sales. |
| A mob move that's listed twice counts twice, and one from an earlier year still counts. Either can hide strays. | Delete those lines. |
| An unreadable date on a tag's only transfer puts it before every mob move. | Write dates as `5/3/2026`. |
| Part moves can explain more cattle than they took. That hides strays, and can make missing cattle "not mustered". | Record those moves by tag where you can. |
| "Only 0 of 5 turned up" is asked of a paddock whose cattle were yarded and then sold. | Answer Yes, since it was mustered. |
| One newcomer makes a small paddock mustered, and its cattle missing, with no question. | Untick the paddock on Lists. |
| An animal can be "Presumed dead" while it may be in an unmustered paddock. | Read its note on Herd before you write it off. |
| Past 3 million pairs of unseen cattle and newcomers, no match is likely, so none "Probably lost its tag". | Settle some newcomers before you write any off. |
| Last season's completeness can be too high until the newcomers are settled. Cattle that are long gone lower this season's. | Settle first. Write off those that are gone, so that next season leaves them out. |
| "Start next season" goes ahead if another tab has opened a backup of the same year meanwhile. | Work in one tab. |

## How the lists are read

In every cell, an apostrophe at the start is dropped, and a tab becomes a space. A paddock is the same whatever its capitals, and with or without `paddock` or `pdk` after it. A line that would make more than 500 paddocks is left out and reported.

The dates `5/3/2026`, `5/3/26` and `2026-03-05` are all 5 March, and a Date column takes no other form. Dates aren't checked against the musters' years.

An animal that's listed twice counts where it was first listed. One on last season's list isn't bought as well, and one that's sold isn't dead as well.

### Header rows

Except in the mob moves, a header row has to have a Tag column. Capitals and full stops don't matter, and other columns are ignored. A row with more cells than its header is left out and reported, unless the last column is Markings.

| Column | Headers |
|-|-|
| Tag | Tag, Tags, Tag no, Tag number, Ear tag, ID, VID, EID, NLIS, RFID |
| Paddock | Paddock, Pdk, Location |
| To | To, To paddock, Moved to, Into. In the transfers and mob moves, also Destination and New paddock |
| From | From, From paddock. In the transfers and mob moves only |
| Date | Date. In the transfers, purchases and mob moves only |
| Head | Head. In the mob moves only |
| Sex | Sex, Class, Gender |
| Born | Born, Birth year, Drop, DOB, YOB |
| Year | Year |
| Age | Age |
| Markings | Markings, Marks, Colour, Color, Description, Earmark |
| Status | Status |
| Seen | Seen, Present. In the musters only |
| Note | Note, Notes. In last season's list only, for "May be in" |
| Times missed | Times missed. In last season's list only |

- An animal whose markings say `NLIS` or `ear tag` isn't taken for a header row, so long as its line starts with its tag or `no tag`, or has a tag, a sex or one of your paddocks in the right column.
- An ID column is ignored beside a Tag, Ear tag or VID column. If a row has several tags, the first that's already known is used, or else the first that's filled in.
- Last season's list knows no tags. The purchases know last season's, this season's list knows both, and the sales, deaths and transfers know all three. A row of this season's that's no sighting makes no tag known.
- A row whose tags are two different known animals is reported, and counts as the first. The old and new tags of an animal that you've matched are one animal.
- Year is read as Born, except that the list's own year gives no birth year, whether it's `2026`, `26` or a date. That's this season's year in every list but last season's, and the first such line is reported. An earlier year is always a birth year, even if it's an old muster's.
- In last season's list and the purchases, an animal starts in its To column, or its Paddock column if that's blank.
- A purchase's date needs a header row. One that's unreadable is reported, and counts as none.

### Headings and totals

- A name and a colon start a paddock, even if it's `Steers:`, `Note:` or `Note: 5`. So does a row with only a paddock in it. In the sales and deaths, a heading may be a buyer, and makes no paddock.
- `Paddock: 3` or `Pdk: 3`, alone on a line, means `3:`, and the name may be in the next cell. If it ends in two tags or has a colon, it isn't a name, so `Paddock: 101 102` is two animals in a paddock called Paddock.
- A name and a colon, followed by words that aren't all tags, is reported and adds no cattle. If it's one of your paddocks, as in `Ridge: gate was open`, it starts that paddock. Otherwise it's left out. Below a header row, such a line only starts a paddock if it's one cell, or the Tag column is the first.
- A name with no colon starts a paddock, even if it's a note such as `gate was open`. That's only reported in this season's list, and only if the name isn't on the map, in last season's list or the purchases, or higher up. `Cows` or `Steers` with no colon is reported, unless you have such a paddock. Below a header row, a new name by itself is only a heading in the first, the Tag or the Paddock column.
- A name with a digit in it needs its colon. In a muster or the purchases with no header row, `No 3`, `12 Mile` and `106 red` are left out and reported. That's any line with no comma, tab or colon that's `No` and a number, or a plain number and then only words that aren't a sex or an age. `105 cow red` and `Y 107` are animals. So are `7 Bull Run` and `P1`, but they're reported if you have a paddock of that name.
- The cattle below a line that's left out stay under the heading before it. But after a heading that isn't one move, or that would make too many paddocks, they have none.
- A line whose first word is `Total` is left out and reported. So is one whose heading or first cell has the word `total`, `totals` or `subtotal`, or is just `Head`, `Count` or `Tally`. That includes a paddock called Total Creek, and a tag such as `Total-1` in any column.

### With no header row

The tag comes first, and then the paddock unless there's a heading. Any other cell with the looks of a sex or an age is taken for one, and the rest are markings.

- Below a heading, `101, heifer` is a heifer there, even if you have a Heifer paddock. `101, B` or `101, 7` is reported if you have a paddock of that name. Any other of your paddocks straight after the tag beats the heading, even one called Red.
- With no heading, `B17, bull` is reported as having no paddock, unless you have a Bull paddock.
- `calf` or `bull calf` means born this year, unless it's about the calf of a `cow`. `in calf`, `with calf` and `red calf` are markings.
- The count at the end of a downloaded row isn't taken for an age or a marking.

### Runs of tags

With no header row, a line can be a run of tags. Spaces between them are safest, and a run that follows its heading's colon is never read as ages.

- `101-105` is one tag, and not a range. `982 123456789012` is one electronic tag, in a run too. A run that has a tag such as `Y 104` may be reported, so write `Y104`.
- Tags that all have a year in them, or all end in Y, are read just as Y101, Y102 and Y103 would be, and give no birth year. So `2019-001 2019-002`, `7/2021 8/2021` and `12Y, 13Y, 14Y` are runs, and below a heading `12Y, 13Y` is left out and reported. The year has to have four digits, and be set off by a dash or a slash.
- A tag and then an age of another kind, such as `101 3y` or `101 7/2021`, are one animal. So are `101, 5` and `1042, 2019` below a heading. `12Y 3y` is two, so write that animal as `12Y, cow, 3y`.
- Any other run with a tag that could be an age is left out and reported. That's `101 12Y 13Y`, `101, 3y, 450` and `7, 8, 9, 10`, and two close numbers such as `7, 8` or `2001, 2002`. So is a run such as `101, 102 103`.
- With no heading, a new paddock that looks like the tag before it, as in `Y101, Y102`, is reported, unless it's a number of one or two digits. `Y101, 102` isn't reported.
- Tags that come after a paddock, a sex or a marking, as in `101, cow, 102`, are no run, and are taken for markings or an age.

### Untagged cattle

- A tag that's blank, `none`, `lost`, `-` or `?` is an untagged animal only if it has a sex, an age or markings. Otherwise write `no tag`.
- A line that starts with `no tag` or `untagged` is never a heading. Each word is taken as a cell, so `no tag calf` is `no tag, calf`, and `Untagged: 3` is one animal aged 3. Without a comma, only a paddock that you already have is read as one. Other wordings, such as `cleanskin` or `lost tag calf`, are taken for names.
- Below a header row, such words are told by their looks if they're alone on the line, and are reported if they share the Tag cell of a longer row.

### Status

- In this season's list, a row whose Status is `Missing`, `Missed`, `Not mustered`, `Not seen`, `Unseen`, `Not found` or `Absent` is no sighting. It adds no animal, and doesn't make its paddock mustered. In last season's list, such an animal is still on the books.
- Any other status counts as seen. `Sold`, `Dead` and `Died` do too, but either muster reports them, whatever is under Seen, since only the sales and deaths remove an animal.
- Under Seen, `Y`, `Yes`, `1` or `True` means seen, whatever the Status. `N`, `No`, `0`, `False` or a blank means the Status `Missing`, unless that's `Not mustered`. Anything else there is reported, and the Status decides.
- With no header row, a line of this season's list that has one of these statuses as a whole cell, or as its last words if it has no commas, is left out and reported. Cattle in a paddock of that name, as under `Missing:`, count as seen and are reported.

### Moves from the yards

In this season's list, a To that differs from the Paddock is a move after the muster. The books and the fences count the animal where it was found. The herd list has it where it went, with a note such as "Mustered in Bore".

- If the destination isn't on the map and no row of either muster has cattle in it, the animal stays where it was found, and is reported. So is a To on a row that's no sighting.
- Next season takes the animal to have been seen where it went. It's a stray if it's found back where it was mustered, and it counts towards last season's completeness in its new paddock.

### Sales and deaths

A figure here may be a weight, a price or a count. To list those, use a header row such as `Tag, Weight, Price`. Without one:

- A plain number after a comma or a semicolon is never taken for a tag, so `101, 450, 980` and `Smith: 101, 450` are left out and reported. `Y101, Y102, Y103` and `101 450 980` are three tags each.
- A plain number followed by words that aren't tags, with only spaces between, is left out and reported. That's `2 head`, `5 March`, `12 Mile` and `1 bull`, so write an animal as `101, steer`. `Y104 steer` needs no comma.
- A count that's written like a tag, as in `2` or `Sold: 2`, is taken for one.

### Transfers

These are the moves between the two musters. One that's left out explains nothing, so its animal can count as a stray until you mend the line.

- An animal goes to its To column, or to its Paddock column if there's no To. A row that doesn't say follows its heading. A row that contradicts a heading with "to" goes where it says, and is reported if there's no To column.
- The headings `Creek:`, `To Creek:`, `Bore to Creek:` and `From Bore to Creek:` all mean a move to Creek. One of your paddocks with "to" in its name is still that paddock. `Bore to Creek to Ridge:`, `From Bore:`, `Into Creek:`, `Bore - Creek:` and `Bore -> Creek:` are reported.
- With no To column, a row that names another of your paddocks is left out and reported, whether that's in an unknown column or as in `101, Bore, Heifer`. Your paddocks are those on the map, in a muster or the purchases, or higher up in the transfers.
- A transfer to a paddock that isn't on the map, in a muster or in the purchases is reported, and still counts.
- From is the From column, or else a Paddock column beside a To column, or else the first paddock in a heading such as `Bore to Creek:`. It clears a fence, but moves no animal and makes no paddock.
- A From is reported if it isn't where that tag's previous transfer, or a whole mob's move since, left the animal, unless a mob move since may have put it there. A tag's first From isn't checked.
- A blank or unreadable date is reported only if its tag has several transfers. A row with no Date column is reported only if another of that tag's rows has one. These checks, and that of From, take one tag at a time, and the transfer still counts.

### Mob moves

The columns are `Date, From, To, Head`, in that order, or in any order under a header row. Head is `all`, or a whole number from 1 in digits alone.

    5/3/26, Bore, Creek, all
    2/6/26, Creek, Ridge, 40

- A row is left out and reported if any of the four is unreadable, if it has more cells than there are columns, if From is To, or if either paddock isn't on the map, in a muster or in the purchases. An empty heading is enough to put a paddock in a muster, and so is an unseen animal's "May be in".
- A move is reported if no cattle from last season's list or the purchases could then be in its From.

## How the figures are worked out

### The books

- A paddock counts as mustered if this season's list has cattle that were seen in it. You can tick or untick any, and you're asked about one where hardly any turned up. The sum leaves out "not mustered" when there are none.
- An unknown tag is an addition until it's settled. One on an animal born this year is taken to be a calf's, and is never asked about, so it can't be marked as a neighbour's.
- An animal that was seen, though it's recorded as sold or dead, counts as seen until you say that it left afterwards.
- In a paddock's own books, the strays are all the cattle found away from where they were expected, even those that are "Back where they were".
- Completeness is by mark and recapture, with a 95% Wilson interval. It counts likely matches as found, and an animal that's written off as not found. Last season's muster isn't judged in a paddock where it saw nothing, or where any animal is listed as `Not mustered`.
- If you paste over the example, the Overview names any made-up lists that are left.

### The order of moves

- An animal's transfers go by date, across its old and new tags. Those of one day go as listed, with the old tag's first, and so do all of them if any is undated.
- Mob moves go by date. Those of one day go as listed, after that day's transfers. An animal with an undated transfer makes all its transfers before any mob move.
- A bought animal joins no mob move before its Date, and without one it's there from the start.
- "We moved", which you press on Fences for cattle that were moved on purpose, always comes last.

### Strays and fences

An animal blames no fence if it's found where it started, anywhere that a transfer or a whole mob's move took it, or in a From of its transfers. Unless that's where it was expected, it's listed under "Back where they were". One found anywhere else counts against the fence between there and its last recorded paddock, if they share one. Fences are ranked by how many head crossed them, and then shortest first.

### Whole mobs and part moves

`all` is a transfer of each animal that the books then have in From, even if it's unseen, untagged, sold or dead. Lists shows how many each such line took. That leaves out calves and other newcomers, and takes no account of part moves, so your gate count may differ.

A move with a number for its Head is a part move, and the page has to guess its tags. Any animal that may have been in From may now be in either paddock. Later mob moves carry that on, and the animal's own next transfer settles it.

- Take the cattle that would be strays from one paddock to another where they may have been. The Heads of the part moves that could have brought any of them there are added up. Up to that many count as transferred, in the order of last season's list and then the purchases. The rest stay strays, and Fences says that their tags are a guess.
- The same goes for the cattle that would be missing from one paddock, and may still be in an unmustered one. Those that count as transferred are not mustered. The unmustered paddocks are taken alphabetically.
- Every part move along the way is added, so 3 from Bore to Creek and then 2 from Creek to Ridge can explain 5 of Bore's cattle in Ridge, though only 2 could have made both moves. Each pair of paddocks is added up by itself, so one move can count for several.
- The herd list names an unseen animal's other possible paddocks, as in "May be in Creek or Ridge", and next season reads that back if it's written just that way. If the animal is found in one of them, or where mob moves lead from there, it counts as transferred and uses up no Head, unless a transfer of its own has settled where it was. If it's unseen again, it keeps them, but only a part move of that season can make it not mustered there.

### Matches

- Nothing is matched until you accept it. A match is "likely" only if it shares markings, and has no close rival on either side among the three best that are shown.
- It isn't likely if each description names a colour that the other doesn't, or a side that the other doesn't, though it may be offered. One may say more than the other, so `red, white face` can be likely for `red`, and even `black, white face` for `white`.
- A side is `left` or `right` with the next word, as in `left ear`, passing over commas and small words such as `of`.
- The colours are black, blue, brindle or brindled, brown, chestnut, chocolate, cream, dun, fawn, ginger, gold, green, grey or gray, honey, orange, pink, purple, red, roan, silver, tan, white and yellow, anywhere in the markings. No other word counts, such as `blk`, `reddish` or `nearside`.

### Times missed

This is how many musters running have missed an animal. The herd list and "Still missing" show it and sort by it, and their search leaves it out.

- An animal starts at its Times missed in last season's list, whatever its Status. That's a whole number from 0 to 99, in digits alone. Anything else is reported and taken as blank.
- With a blank or no such column, it starts at 1 if it was missed last season, and otherwise at 0, even if it was `Not mustered`. Bought cattle start at 0.
- If it's missing, the count goes up by 1, and stops at 99. A sighting under a new tag clears it once you've matched that tag. An animal that's off the books has no count.
- The likeliest reason in "Still missing" is the first of these that fits: "Probably lost its tag", "Presumed dead" from a count of 3, "Unseen two musters running" at 2, "Old, and may have died" from the age of 13, and "Probably missed". The Overview counts the middle three as cattle that may have died.

### Decisions, years and seasons

- Each decision can be reopened on Settle. A write-off lapses if the animal turns up.
- An untagged animal is known by its paddock, sex, birth year and markings, and by its place among any that are just the same. If those change, as when you mend a heading above it, its decision lapses, and applies to any line that fits the old description.
- If you change the year by hand, and there are ticks, decisions, "We moved" records or fence results, you're asked whether to keep them all, clear them all or cancel. The lists and the map stay, and one Undo restores everything. New lists under the same year keep them all, with no question.
- If you keep them, ages are worked out afresh. A decision whose untagged animal isn't in the lists just then waits until its line is back.
- If another tab changes the station while you're being asked about the year or a write-off, nothing is done, and you're told.
- Next season starts with the same map, and with this herd list as last season's. It has no other lists, ticks or decisions. The new list is first read back, and unless each animal has the same tag, status, paddock, "May be in" and count, the season isn't started and you're told.

## Working on the code

    stet prove       # proves the claims
    stet test        # runs the tests, many of them in Chromium
    stet release     # writes the site to site/dist
    slow/plant.py    # plants 68 mistakes, one at a time, to see that the tests catch them

The code is in site/src, and a file's tests are beside it. rules/ has the rules and their claims, with no page in them:

| Start at | For |
|-|-|
| paste.stet | Reading a list. paste/ has a part for each kind of line, and for each list that's special |
| herd.stet | Who each animal is, and what became of it |
| droving.stet | Following the mob moves. Its slow model is mob_model.tests |
| matching.stet | Suggesting matches. markings.stet has its two ways of reading markings |
| report.stet | Everything that the screens are given |
| changes.stet | Every change to a station. new_year.stet takes its decisions to another year |
| animal_ids.stet | The ids that decisions are saved under, whose text mustn't change |

map/ works out the drawing, state.stet holds what's saved, and views/ has the screens. The tests share the helpers in rules/fixtures.tests and steps.tests, and walkthrough.tests follows the example above. Most of the tests that catch slow/mistakes.txt were written after their mistake had got through, so others of that kind still may.

The page is tested with 10,000 head, where a change took about half a second on the machine that built it. With 200 mob moves it took about a tenth of a second more, or half a second more if every animal also had dated transfers. While a decision is waiting for its line, each edit to a list takes longer, since the lists are read in both years. The matching has only been tried on made-up herds.

The page uses Stet's look, data_table, zoomable, code_view's field, undo, uploads, icons, tabs, dialog, menus, toasts, tooltips and combobox. It leaves out these:

- zoomable on the Map screen, where a drag draws a paddock.
- sortable, since the evidence sets the inspection order.
- diff_view, since the lists are compared by animal and not by line.
- panes, since the map keeps its shape and gains nothing from a divider.
