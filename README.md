# Two Musters

A web page that compares the ear tag lists from two cattle musters. It tells strays from lost tags and from animals that were probably missed, estimates how complete each muster was, and says which fences to ride first. It has no server, and what you paste stays in your browser.

It's written in Stet, whose pages are experimental. It has only been tried in Chromium.

    stet run --watch    # serves it at http://127.0.0.1:8080 (needs Node 22.15 or later)
    stet prove          # proves the claims
    stet test           # runs the tests, many of them in Chromium
    stet release        # writes the site to site/dist
    slow/plant.py       # plants 68 mistakes, one at a time, to see that the tests catch them

## Using it

It opens on a made-up station. Press **Use my own lists** to start yours. If you paste over the example instead, the Overview names any made-up lists that are left.

1. **Lists.** Paste both musters, and any sales, deaths, transfers, purchases and mob moves.
2. **Map.** Drag out a block for each paddock. Where two meet, they share a fence.
3. **Overview** has the books, the movements on the map, and how complete each muster was.
4. **Settle.** Say who the animals with unknown tags are, and write off any that you've given up on. Each decision can be reopened.
5. **Fences** is the inspection order, ready to print.
6. **Herd** is the updated list. Download it, or start next season from it.

The menu saves and opens a backup. A list can be spreadsheet columns under a header row, or be typed like this:

    Bore:
    Y101, cow, 2019, red, white face
    no tag, steer, 3y, black
    Y103 Y104 Y105

A line that the page can tell is unclear is reported by its number, and the report says if it was left out. It can't always tell, and the next section gives the limits.

## How the lists are read

### Column headers

Except in the mob moves, a header row has to have a Tag column. Capitals and full stops don't matter, and other columns are ignored. A row with more cells than its header is left out and reported, unless the last column is Markings. An animal whose markings say `NLIS` or `ear tag` isn't taken for a header row, so long as its line starts with its tag or `no tag`, or has a tag, a sex or one of your paddocks in the right column of the header above it.

| Column | Headers |
|-|-|
| Tag | Tag, Tags, Tag no, Tag number, Ear tag, ID, VID, EID, NLIS, RFID |
| Paddock | Paddock, Pdk, Location |
| To | To, To paddock, Moved to, Into. In the transfers and mob moves, also Destination and New paddock |
| From | From, From paddock. In the transfers and mob moves only |
| Date | Date. In the transfers, purchases and mob moves only |
| Head | Head. In the mob moves only |
| Sex | Sex, Class, Gender |
| Born | Born, Birth year, Drop, DOB, YOB |
| Year | Year |
| Age | Age |
| Markings | Markings, Marks, Colour, Color, Description, Earmark |
| Status | Status |
| Seen | Seen, Present. In the musters only |
| Note | Note, Notes. In last season's list only, for "May be in" |
| Times missed | Times missed. Read in last season's list, and ignored in the others |

If a row has several tags, the first that's already known is used, or else the first that's filled in. An ID column is ignored if there's also a Tag, Ear tag or VID column.

- Last season's list knows no tags. The purchases know last season's, this season's list knows both, and the sales, deaths and transfers know all three. A row of this season's that's no sighting makes no tag known.
- A row whose tags are two different known animals is reported, and counts as the first. The old and new tags of an animal that you've matched are one animal.
- An animal keeps only one tag, and its others are forgotten. So if it loses that one, its other tag doesn't match it.

Year is read as Born, except that the list's own year gives no birth year, whether it's `2026`, `26` or a date. That's this season's year in every list but last season's. The first such line of a list is reported, and says to head the column Born if that's meant. An earlier year is always taken for a birth year, even if it's an old muster's.

In last season's list and the purchases, an animal starts in its To column, or its Paddock column if that's blank.

In this season's, a different To is a move from the yards. The books and the fences count the animal where it was found. The herd list, its download and next season have it where it went, with a note such as "Mustered in Bore". The transfers list is only for moves between the musters.

- If the destination isn't on the map and no row of either muster has cattle in it, the animal stays where it was found, and is reported. So is a To on a row that's no sighting.
- Next season takes the animal to have been seen where it went. It's a stray if it's found back where it was mustered, and it counts towards last season's completeness in its new paddock.

### With no header row

The tag comes first, and then the paddock unless there's a heading. The rest are told by their looks.

- Below a heading, `101, heifer` is a heifer in that paddock, even if you have a Heifer paddock. `101, B` or `101, 7` is reported if you have a paddock of that name. Any other of your paddocks straight after the tag beats the heading, so `106, red` goes to a paddock called Red if you have one.
- With no heading, `B17, bull` is reported as having no paddock, unless you have a Bull paddock.
- A transfer that names two of your paddocks, such as `101, Bore, Heifer`, is reported.
- Below a heading, `101, 5` and `1042, 2019` are one animal and its age. `7, 8` and `2001, 2002`, whose numbers are close, could be two tags and are reported. So is `7, 8, 9, 10`.
- `calf` or `bull calf` means born this year, unless it's about the calf of a `cow`. `in calf`, `with calf` and `red calf` are markings.
- Any cell with the looks of a sex or an age is taken for one, with no report. That includes a date such as `5/3/2026`, which becomes a birth year, the `M` in `101 cow M brand`, and the `2` in `101 cow 2 notches`. Use a header row for these.

### Runs of tags

With no header row, a line can be a run of tags. Spaces between them are safest, and a run that follows its heading's colon is never read as ages.

- Tags that all have a year in them, or all end in Y, are read just as Y101, Y102 and Y103 would be, and give no birth year. So `2019-001 2019-002`, `7/2021 8/2021` and `12Y, 13Y, 14Y` are runs, and below a heading `12Y, 13Y` is left out and reported. The year has to have four digits, and be set off by a dash or a slash.
- A tag and then an age of another kind, such as `101 3y` or `101 7/2021`, are one animal, even if you meant two. `12Y 3y` is two, so write that animal as `12Y, cow, 3y`.
- Any other run with a tag that could be an age, such as `101 12Y 13Y` or `101, 3y, 450`, is left out and reported. So is one such as `101, 102 103`.
- With no heading, the cell after the first tag is its paddock. A new paddock that looks like that tag, as in `Y101, Y102`, is reported, unless it's a number of one or two digits. `Y101, 102` isn't reported.
- `982 123456789012` is one electronic tag, in a run too. A run that has a tag such as `Y 104` may be reported, so write `Y104`.
- Tags that come after a paddock, a sex or a marking, as in `101, cow, 102`, are no run, and are taken for markings or an age.

### Transfers

- An animal goes to its To column. If the header has none, it goes to its Paddock column. A row that doesn't say follows the heading above it.
- If the header has no To column, a row that names another of your paddocks in an unknown column is left out and reported. Your paddocks are those on the map, in a muster or the purchases, or higher up in the transfers. Any other name isn't noticed.
- The headings `Creek:`, `To Creek:`, `Bore to Creek:` and `From Bore to Creek:` all mean a move to Creek. One of your paddocks with "to" in its name is still that paddock. `Bore to Creek to Ridge:`, `From Bore:`, `Into Creek:`, `Bore - Creek:` and `Bore -> Creek:` are reported.
- A row that gives its own paddock goes there, whatever its heading says. If that contradicts a heading with "to", and there's no To column, it's reported too.
- From is the row's From column, or else a Paddock column beside a To column, or else the first paddock in a heading such as `Bore to Creek:`. It clears a fence, but moves no animal and makes no paddock. It's reported if it isn't where that tag's previous transfer ended, and the transfer still counts. A whole mob's move since then counts as that previous transfer, and From isn't reported if a mob move since then may have put the animal there. A tag's first From isn't checked.
- A transfer to a paddock that isn't on the map, in a muster or in the purchases is reported, and still counts.
- An animal's transfers are followed by their dates, across its old and new tags. `5/3/2026`, `5/3/26` and `2026-03-05` are 5 March, and no other form is read. Those on the same day are followed in the order listed, with the old tag's first, and so are all of an animal's if any is undated. "We moved" always comes last. A date isn't checked against the musters' years.
- A blank or unreadable date is reported only if its tag has several transfers, and the transfer still counts. A row with no Date column is reported only if another of that tag's rows has one. These checks take one tag at a time, so nothing is reported between a retagged animal's old tag and its new one.
- A transfer that's left out explains nothing, so its animal can count as a stray until you mend the line.

### Mob moves

These are cattle that were walked between paddocks without their tags being read. The columns are `Date, From, To, Head`, in that order, or in any order under a header row.

    5/3/26, Bore, Creek, all
    2/6/26, Creek, Ridge, 40

- Dates are read as in the transfers. Head is `all`, or a whole number from 1 in digits alone.
- A row is left out and reported if any of the four is unreadable, if it has more cells than there are columns, if From is To, or if either paddock isn't on the map, in a muster or in the purchases. A heading with no cattle below it is enough to put a paddock in a muster, and so is an unseen animal's "May be in".
- A move from a paddock where no cattle could then be is reported. Only those on last season's list or in the purchases are considered.
- In the purchases, a Date needs a header row. One that's unreadable is reported, and the animal is taken to have none.

### Sales and deaths

With no header row, a plain number after a comma or a semicolon is never taken for a tag, since it may be a weight or a price. A line that would need that, such as `101, 450, 980` or `Smith: 101, 450`, is left out and reported. `Y101, Y102, Y103` is three tags. So is `101 450 980`, since a figure after a space can't be told from a tag. To list weights or prices, use a header row such as `Tag, Weight, Price`.

With no header row, a plain number followed by words that aren't tags, with only spaces between, is left out and reported too. That's `2 head`, `5 March` and `12 Mile`, and also `1 bull`, so write an animal as `101, steer`. `Y104 steer` needs no comma. A count still removes the animal of that number if it's written like a tag, as in `2`, `2, head` or `Sold: 2`.

### Status

- In this season's list, a row whose Status is `Missing`, `Missed`, `Not mustered`, `Not seen`, `Unseen`, `Not found` or `Absent` is no sighting. It adds no animal, and doesn't make its paddock mustered. In last season's list, such an animal is still on the books.
- Any other status counts as seen. `Sold`, `Dead` and `Died` do too, but they're reported, since only the sales and deaths remove an animal.
- In either muster, `Y`, `Yes`, `1` or `True` under Seen means seen, whatever the Status. `N`, `No`, `0`, `False` or a blank means the Status `Missing`, unless that's `Not mustered`. So a Seen column that hasn't been filled in makes every row unseen. Anything else there is reported, and the Status decides. `Sold`, `Dead` and `Died` are still reported beside a no.
- With no header row, a line of this season's list that has one of these words as a whole cell, or as its last words if it has no commas, is left out and reported. Cattle in a paddock of that name, as under `Missing:`, count as seen and are reported.
- A tag that's blank, `none`, `lost`, `-` or `?` is an untagged animal only if it has a sex, an age or markings. Otherwise write `no tag`.

### Headings and totals

- `Paddock: 3` or `Pdk: 3`, alone on a line of any list, means `3:`. The name may be in the next cell. If it ends in two tags or has a colon, it isn't taken for a name, so `Paddock: 101 102` is two animals in a paddock called Paddock.
- `101-105` is one tag, as `21-104` is, and not a range. `Steers:` makes a paddock, and a row with only a paddock is a heading and not an untagged animal.
- A name and a colon, followed by words that aren't all tags, is reported and adds no cattle. If it's already one of your paddocks, as in `Ridge: gate was open`, it starts that paddock, and the report says so. Otherwise, as in `Note: gate was open`, it's left out, and the cattle below it stay under the heading before. `Note:` by itself, or `Note: 5`, is still a paddock, and isn't reported. Below a header row, such a line only starts a paddock if it's one cell, or its Tag column is the first.
- A name with no colon starts a paddock, even if it's a note such as `gate was open`. In this season's list it's reported, unless it's on the map, in last season's list or the purchases, or higher up. In last season's list and the purchases it isn't reported.
- A line that starts with the words `no tag` or `untagged` is never a heading. It's that animal, with each word taken as a cell, so `no tag calf` is `no tag, calf`, and `Untagged: 3` is one animal aged 3. Without a comma, only a paddock that you already have is read as one. Below a header row, such words are told by their looks if they're alone on the line, and are reported if they share the Tag cell of a longer row. Other wordings, such as `cleanskin` or `lost tag calf`, are taken for names.
- A paddock's name needs a colon if it has a digit in it. In a muster or the purchases with no header row, a line with no comma, tab or colon is left out and reported if it's `No` and a number, or a plain number followed only by words of which none is a sex or an age. That's `No 3` or `12 Mile`, and also `106 red`, so write that animal as `106, red`. Until you mend the line, the cattle below it stay under the heading before.
- `105 cow red` and `Y 107` are animals. So are `7 Bull Run` and `P1` with no colon, but if the map or an earlier line has a paddock of that name, they're reported.
- `Cows` or `Steers` with no colon is reported, unless you have such a paddock. Below a header row, a new name by itself is only a heading in the first, the Tag or the Paddock column.
- In any list, a line whose first word is `Total`, in any case, is left out and reported. So is one whose heading or first cell has the word `total`, `totals` or `subtotal` in it, or is just `Head`, `Count` or `Tally`. That includes a paddock called Total Creek, and a tag such as `Total-1` in any column.
- A line that would make more than 500 paddocks is left out and reported.
- A paddock is the same whatever its capitals, and with or without `paddock` or `pdk` after it or an apostrophe before it. An apostrophe at the start of a cell is dropped, and a tab inside one becomes a space.

## The rules

- **The books balance.** Opening + additions − removals = seen + still missing.
- **An unseen animal is never written off automatically,** or counted as missing from a paddock that wasn't mustered.
- **A recorded transfer is never evidence of a broken fence.**
- **Changing the year never moves a decision to another animal,** and "Keep them" loses none.
- **Every tag in a run of tags is counted as itself, or its line is reported.** "Runs of tags" says which lines are runs.
- **A line that's reported as left out makes no paddock.**

Unseen cattle in an unmustered paddock are neither seen nor missing, so the first two rules need a third figure to hold together. The page shows those cattle as "not mustered" on the right of the sum, and leaves that term out when there are none.

Where the brief is silent, the page works like this:

- A paddock counts as mustered if this season's list has cattle that were seen in it. You can tick or untick any, and you're asked about one where hardly any turned up.
- If you change the year by hand, and there are ticks, decisions, "We moved" records or fence results, you're asked whether to keep them all, clear them all or cancel. The lists and the map stay, and one Undo restores everything. If another tab changes the station while you're being asked, the year isn't changed, and you're told. New lists that are pasted under the same year keep them all, with no question.
- If you keep them, every decision stays with its animal, and ages are worked out afresh. One whose untagged animal isn't in the lists just then waits until its line is back.
- An untagged animal is known by its paddock, sex, birth year and markings, and by its place among any that are just the same. If those change, as when you mend a heading above it, its decision lapses, and applies to any line that fits the old description.
- An unknown tag is an addition until it's settled. One on an animal born this year is taken to be a calf's, and is never asked about, so it can't be marked as a neighbour's.
- An animal that was seen, though it's recorded as sold or dead, counts as seen until you say that it left afterwards. A write-off lapses if the animal turns up. If another tab changes the station while you're being asked about a write-off, nothing is written off, and you're told.
- Transfers happened between the musters. An animal found where it started, anywhere that a transfer or a whole mob's move took it, or in a paddock that one of its transfers names as From, blames no fence. Unless that's where it was expected, it's listed under "Back where they were". One found somewhere else counts against the fence between there and its last recorded paddock, if they share one.
- Fences are ranked by how many head crossed them, and then shortest first.
- A match is "likely" only if it shares markings, and has no close rival on either side among the three best that are shown. Nothing is matched until you accept it.
- It isn't likely if each description names a colour that the other doesn't, anywhere in its markings, or a side that the other doesn't. It may still be offered. A side is `left` or `right` with the next word, as in `left ear`, passing over commas and small words such as `of`.
- The colours are black, blue, brindle or brindled, brown, chestnut, chocolate, cream, dun, fawn, ginger, gold, green, grey or gray, honey, orange, pink, purple, red, roan, silver, tan, white and yellow. No other word counts, such as `blk`, `reddish` or `nearside`. One description may say more than the other, so `red, white face` can still be likely for `red`, and even `black, white face` for `white`.
- Completeness is by mark and recapture, with a 95% Wilson interval. It counts likely matches as found, and an animal that's written off as not found. Last season's muster isn't judged in a paddock where it saw nothing, or where any animal is listed as `Not mustered`.

### Times missed

The herd list, its download and "Still missing" show how many musters running have missed each animal. The tables sort by it, and their search leaves it out.

- An animal starts the season at its Times missed in last season's list, whatever its Status. That's a whole number from 0 to 99, in digits alone, under a header row. Anything else is reported and taken as blank, and the animal is kept.
- With a blank or no such column, it starts at 1 if it was missed last season, and otherwise at 0, even if it was `Not mustered`. Bought cattle start at 0.
- If it's Missing, the count goes up by 1, and stops at 99. If it's Not mustered, the count stays as it was. A sighting, under its old tag or a new one that you've matched, puts it back to 0. An animal that's off the books has no count.
- A download that's pasted without its header row loses its counts, as it does its statuses. They aren't taken for ages or markings.
- The likeliest reason in "Still missing" is the first of these that fits: "Probably lost its tag", "Presumed dead" from a count of 3, "Unseen two musters running" at 2, "Old, and may have died" from the age of 13, and "Probably missed". The Overview counts the middle three as cattle that may have died. An animal that's presumed dead stays on the books until you write it off.

These must always hold:

- **Next season carries on from the counts that the herd list showed,** whether you start it on the page or paste the download.
- **An animal that was seen has a count of 0.**
- **An animal that's Not mustered keeps its count,** since nobody looked for it.
- **The count changes no figure in the books, no completeness estimate and no fence.**

### Moving a mob

**Order.** Mob moves go by date. On one day they go as listed, after that day's tagged transfers. An animal with an undated transfer makes all its transfers before any mob move, and "We moved" stays last. A bought animal joins no mob move before its Date, and without one it's there from the start. Next season starts with no mob moves.

**A whole mob.** `all` is a transfer of each animal that the books then have in From, even if it's unseen, untagged, sold or dead. Lists shows how many each such line took. That leaves out calves and other newcomers, and takes no account of earlier part moves, so your gate count may differ by those.

**Part of a mob.** A part move gives numbers, guesses the tags, and can hide strays that went the same way. Any animal that may have been in From may now be in either paddock. Later mob moves carry that on, and the animal's own next transfer settles it.

- Take the cattle that would be strays from one paddock to another where they may have been. The Heads of the part moves that could have brought any of them there are added up. Up to that many count as transferred there, in the order of last season's list and then the purchases. The rest stay strays, and Fences says that their tags are a guess.
- The same goes for the cattle that would be missing from one paddock, and may still be in an unmustered one. Those that count as transferred are not mustered. The unmustered paddocks are taken alphabetically.
- Every part move along the way is added, so 3 from Bore to Creek and then 2 from Creek to Ridge can explain 5 of Bore's cattle in Ridge. Each pair of paddocks is added up by itself, so one move can count for several.
- That limits which strays the page can find. Only 2 of those 5 could have made both moves, so the other 3 strayed, and no fence is blamed for them.
- The herd list and its download name an unseen animal's other possible paddocks, as in "May be in Creek or Ridge". Next season reads that back, from a pasted download too, so long as it's written just that way. If the animal is found in one of them, or where mob moves lead from there, it counts as transferred and uses up no Head, unless a transfer of its own has settled where it was. If it's unseen again, it keeps them, but only a part move of that season can make it not mustered there.

These must always hold:

- **If every move and purchase is recorded and dated, and nothing strayed, no fence is blamed,** whichever cattle went with each part move.
- **A mob move never changes the station's opening, additions, removals or seen.**

## What's proved

The proofs start at the rows that were read from each list, and end at the figures and lists that the screens are given. They hold for any rows, mob moves, ticks and decisions. Reading the pasted text is only tested, so a line that's misread can still sell, add or misplace an animal, and the books will balance all the same. REVIEWS.md has the known cases, and says which are still open.

**From the rows to the records**

- Each list is read from its own text. Every animal, sale, death, transfer and mob move that was read is recorded. Nothing else is, except your "We moved".
- An animal that's listed twice counts where it was first listed. One on last season's list isn't bought as well, and one that's sold isn't dead as well.
- This season's sightings are just its rows whose Status wasn't read as unseen.
- A paddock that you've ticked is mustered, and one that you've unticked isn't. Any other is mustered just if it has a row for an animal that was seen. Ticking one changes no other's tick. Which spellings are the same paddock is only tested.

**The books**

- The station's figures balance. So do each paddock's, counting its transfers and strays. There, a stray is any animal that was found away from where it was expected, even one that's "Back where they were". The figures count the same animals that the screens are given.
- Each animal on last season's list or in the purchases is counted once, as it was listed, and with just its own transfers. Any other animal was seen at this muster. Each sighting counts for one animal.
- An animal's transfers are in order of their dates if all are dated, and otherwise as listed, with "We moved" last.
- An animal isn't missing if its newest transfer took it to a paddock that wasn't mustered. That's proved where all its transfers are dated, it has no "We moved", and there's no mob move from that day on.
- An animal whose tag was read is never unseen, and is never taken for another.
- A paddock that wasn't mustered has nothing missing, and one that was has nothing "not mustered". The cattle offered for writing off are just the missing ones.

**Leaving the books**

- An animal leaves the books only by a recorded sale or death, your write-off, or your saying that it's a neighbour's. A sale, a death or a write-off does take an unseen animal off. One of yours that was seen stays until you say that it left afterwards. An animal is only retagged if a decision says so.
- Nothing on the page can add a write-off without a yes to the "Write off" dialog, except opening a backup, Undo and Redo. Changing the year or a list can only carry over one that was already made. That the animals written off are the ones you ticked is only tested, and so is what Undo and Redo bring back. A backup, and what the browser has saved, are taken on trust.

**The fences**

- No fence is blamed for an animal that was found where it started, or at either end of a transfer under its old or new tag, or where you said that you'd moved it.
- "We moved all" records a move for each animal in its mob and for no other, and a mob's destination is where its cattle were found. That the button is given the right mob is only tested.
- Every stray between two paddocks that share a fence counts once against it, and the rest are listed as having no shared fence. The fences are in order of their strays, and of two that tie, the shorter is first. Which paddocks share a fence, and how long it is, are only tested.

**Mob moves**

- They're followed by date. That those of one day go as listed is only tested.
- They change only where an animal is expected, and so whether it strayed, and whether it's missing or not mustered. They never change the station's opening, additions, removals or seen.
- If the mob moves could have put every animal where it was found, with no part move taking more than its Head, then no animal is a stray and no fence is blamed. Each animal sets out from its last transfer, or else from where it was listed or last season's "May be in". It only joins the mob moves that come after that, and after its purchase.
- An animal is only missing, or a stray, from the paddock where its transfers and the whole mobs' moves left it.
- The mob moves only put an animal in a paddock that's in its "May be in", or that a move after its last transfer and its purchase went to. If it's found anywhere else, they only keep it from being a stray where some mob move began or ended.
- The rest is only tested, against a slow model that lists every journey. That includes how many cattle the part moves explain, so it isn't proved that they hide no more strays or missing cattle than the rules above allow. It also includes which tags are chosen or called a guess, that one left behind along a whole mob's way blames no fence, where else an unseen animal may be, how many each `all` took, and which moves are reported.

**Times missed**

- An animal that was seen, under its old tag or a matched new one, has a count of 0 for as long as it's on the books. Just those that are off the books have none.
- A missing animal has 1 more than it started with, up to 99, and one that's not mustered has the same. It starts with the count that was read from last season's list, or else with 1 if its Status there was read as missing. Any other starts with 0. The herd list's lines have these counts.
- Unless it's shown as "Probably lost its tag", a missing animal is "Presumed dead" just if its count is 3 or more, and "Unseen two musters running" just if it's 2. None is presumed dead unless last season's list gave it at least 2. Which animals probably lost their tags, and that this beats the count, are only tested.
- That the count changes no figure in the books, no completeness estimate and no fence is only tested. That it reaches next season is checked as the page runs, and only tested for a pasted download.

**Matches and the herd list**

- A suggested match is always an unseen animal, and never one of the other sex or more than two years apart in age, where both are known.
- A likely match has always passed the check for different colours and sides. The check itself is only tested.
- The herd list has just the animals that are seen, missing or not mustered. The tag, paddock, description, status and note on each line are only tested.
- Next season is made with the same map, and no sales, deaths, transfers, mob moves, ticks or decisions. That a new season or station is saved as it was made, with none of the old ticks, write-offs or other decisions, is only tested.
- If you change the year and keep what was settled, no decision or "We moved" is made up, each is saved under the id that's worked out for its animal in the new year, and nothing else that's saved changes. A tagged animal's id stays the same. That an untagged animal's new id is its own and no other's is only tested.
- If you clear it, no tick, decision, "We moved" or fence result is left, and the lists and the map stay. That you're asked is only tested.

The claims about the "Write off" dialog rest on Stet's model of a page, which is experimental. No claim covers a call that panics.

## What's checked as it runs

Each time that you start next season, the new list is read back. Unless it has exactly this herd, with each animal's tag, its status, its paddock after any move from the yards, where else it may be and its times missed, the season isn't started and you're told. It's proved that this check is made. That a herd passes it, and keeps its sexes, ages and markings, is only tested.

## What's only tested

Besides the things named above: reading the pasted text into rows, including the mob moves and the Status, Seen, From, Date, Note, Times missed and Moved to columns, which of several tags is used, and which lines are reported. Which newcomers are calves. That a match is only accepted when you press its button, and that each decision can be reopened. How matches are scored, the rest of the likeliest reason for a missing animal, and the completeness estimates. The downloaded CSV. Saving, backups and Undo. Everything that's drawn, which page tests read back and compare with known answers.

slow/mistakes.txt has 68 mistakes in the secondary figures, the mob moves, the times missed, the reading of lines, the change of year, the matches, the drawing and the gestures, and the tests catch them all. Most of those tests were written after the mistake had got through, so other mistakes of that kind still may.

The page is tested with 10,000 head, where a change took about half a second on the machine that built it. With 200 mob moves it took about a tenth of a second more, or half a second more if every animal also had dated transfers of its own. While a decision is waiting for its line after a change of year, each edit to a list takes longer, since the lists are read in both years. The matching has only been tried on made-up herds.

## The code

In site/src, rules/ has the rules and their claims, with no page in them. Start at herd.stet, and go on to droving.stet, which follows the mob moves. Every change to the station is a case in changes.stet, and new_year.stet carries the decisions to another year. map/ works out the drawing, state.stet holds what's saved, and views/ has the screens.

The page uses Stet's look, data_table, zoomable, code_view's field, undo, uploads, icons, tabs, dialog, menus, toasts, tooltips and combobox. It leaves out these:

- zoomable on the Map screen, where a drag draws a paddock.
- sortable, since the evidence sets the inspection order.
- diff_view, since the lists are compared by animal and not by line.
- panes, since the map keeps its shape and gains nothing from a divider.
