# Two Musters

A web page that compares the ear tag lists from two cattle musters. It tells strays from lost tags and from animals that were probably missed, estimates how complete each muster was, and says which fences to ride first. It has no server, and what you paste stays in your browser.

It's written in Stet, whose pages are experimental. It has only been tried in Chromium.

    stet run --watch    # serves it at http://127.0.0.1:8080 (needs Node 22.15 or later)
    stet prove          # proves the claims
    stet test           # runs the tests, many of them in Chromium
    stet release        # writes the site to site/dist

## Using it

It opens on a made-up station. Press **Use my own lists** to start yours.

1. **Lists.** Paste both musters, and any sales, deaths, transfers and purchases.
2. **Map.** Drag out a block for each paddock. Where two meet, they share a fence.
3. **Overview** has the books, the movements on the map, and how complete each muster was.
4. **Settle.** Say who the animals with unknown tags are, and write off any that you've given up on. Each decision can be reopened.
5. **Fences** is the inspection order, ready to print.
6. **Herd** is the updated list. Download it, or start next season from it.

The menu saves and opens a backup. A list can be spreadsheet columns under a header row, or be typed like this:

    Bore:
    Y101, cow, 2019, red, white face
    no tag, steer, 3y, black
    Y103 Y104 Y105

A line that's unclear is left out and reported by its number.

## How the lists are read

### Column headers

A header row has to have a Tag column. Capitals and full stops don't matter, and other columns are ignored.

| Column | Headers |
|-|-|
| Tag | Tag, Tags, Tag no, Tag number, Ear tag, ID, VID, EID, NLIS, RFID |
| Paddock | Paddock, Pdk, Location |
| To | To, To paddock, Moved to, Into. In the transfers, also Destination and New paddock |
| From | From, From paddock. In the transfers only |
| Sex | Sex, Class, Gender |
| Born | Born, Birth year, Year, Drop, DOB, YOB |
| Age | Age |
| Markings | Markings, Marks, Colour, Color, Description, Earmark |
| Status | Status |

### Transfers

- An animal goes to its To column. If the header has none, it goes to its Paddock column. A row that doesn't say follows the heading above it.
- If the header has no To column, a row that names another of your paddocks in an unknown column is left out and reported. Your paddocks are those on the map, in a muster or the purchases, or higher up in the transfers. Any other name isn't noticed.
- The headings `Creek:`, `To Creek:`, `Bore to Creek:` and `From Bore to Creek:` all mean a move to Creek. One of your paddocks with "to" in its name is still that paddock. `Bore to Creek to Ridge:` is reported, and `From Bore:` by itself is taken for a paddock's name.
- A row that gives its own paddock goes there, whatever its heading says. If that contradicts a heading with "to", and there's no To column, it's reported too.
- From is the row's From column, or else a Paddock column beside a To column, or else the first paddock in a heading such as `Bore to Creek:`. It only clears a fence: it moves no animal, makes no paddock, and isn't checked against the books.
- A transfer that's left out explains nothing, so its animal can count as a stray until you mend the line.

### Sales and deaths

With no header row, a plain number after a comma or a semicolon is never taken for a tag, since it may be a weight or a price. A line that would need that, such as `101, 450, 980` or `Smith: 101, 450`, is left out and reported. `Y101, Y102, Y103` is three tags. So is `101 450 980`, since a figure after a space can't be told from a tag. To list weights or prices, use a header row such as `Tag, Weight, Price`.

### Status

In this season's list, a row whose Status is `Missing` or `Not mustered` is no sighting. It adds no animal, and doesn't make its paddock mustered. Any other status, even `Sold` or a blank, counts as seen. With no header row, a line that has either as a whole cell is left out and reported. In last season's list, such an animal is still on the books.

### Headings and totals

- A paddock's name needs a colon if it has a digit in it. In a muster or the purchases with no header row, a line with no comma, tab or colon is left out and reported if it's `No` and a number, or a plain number followed only by words of which none is a sex or an age. That's `No 3` or `12 Mile`, and also `106 red`, so write that animal as `106, red`. Until you mend the line, the cattle below it stay under the heading before.
- `105 cow red` and `Y 107` are animals. So are `7 Bull Run` and `P1`, unless they end in a colon.
- In any list, a line whose first word is `Total`, in any case, is left out and reported. That includes a paddock called Total Creek, and not `Totals` or `Grand total`.

## The rules

- **The books balance.** Opening + additions − removals = seen + still missing.
- **An unseen animal is never written off automatically,** or counted as missing from a paddock that wasn't mustered.
- **A recorded transfer is never evidence of a broken fence.**

Unseen cattle in an unmustered paddock are neither seen nor missing, so the first two rules need a third figure to hold together. The page shows those cattle as "not mustered" on the right of the sum, and leaves that term out when there are none.

Where the brief is silent, the page works like this:

- A paddock counts as mustered if this season's list has cattle that were seen in it. You can tick or untick any, and you're asked about one where hardly any turned up.
- An unknown tag is an addition until it's settled. One on an animal born this year is taken to be a calf's.
- An animal that was seen, though it's recorded as sold or dead, counts as seen until you say that it left afterwards. A write-off lapses if the animal turns up.
- Transfers happened between the musters, in the order listed. An animal found where it started, anywhere that a transfer took it, or in a paddock that one of its transfers names as From, blames no fence. Unless that's where it was expected, it's listed under "Back where they were". One found somewhere else counts against the fence between there and its last recorded paddock, if they share one.
- Fences are ranked by how many head crossed them, and then shortest first.
- A match is "likely" only if its markings agree and it has no close rival on either side. Nothing is matched until you accept it.
- Completeness is by mark and recapture, with a 95% Wilson interval. It counts likely matches as found, and writing animals off doesn't raise it.

## What's proved

These hold for all lists once they've been read, and for any decisions.

- The station's figures balance. So do each paddock's, counting its transfers and strays.
- The opening number is the number of animals on last season's list, and each of them is accounted for. As many animals have a sighting as there are sightings taken from this season's list.
- A row of this season's list that was read as `Missing` or `Not mustered` is never a sighting. Until you tick a paddock yourself, none is mustered without a row for an animal that was seen in it.
- An animal whose tag was read is never unseen, and is never taken for another.
- An animal leaves the books only by a recorded sale or death, your write-off, or your saying that it's a neighbour's. It's only retagged on your word. The page's write-off step only runs after a yes in a dialog.
- A paddock that wasn't mustered has nothing missing, and one that was has nothing "not mustered".
- No fence is blamed for an animal that was found where it started, or at either end of a transfer under its old or new tag. Every stray between two paddocks that share a fence counts against it, and the fences are in order of their strays.
- A suggested match is always an unseen animal, and never one of the other sex or more than two years apart in age, where both are known.
- The animals chosen for the herd list include every unseen one that's still on the books, and are as many as the books say.

## What's only tested

Reading the pasted text, including its Status and From columns. That the other rows of this season's list do become sightings and make their paddocks mustered, and what your ticks do. Which paddocks share a fence. How matches are scored, and the completeness estimates. Writing the herd list as CSV, and carrying it into next season. Saving, backups and Undo. Everything that's drawn, which page tests read back and compare with known answers.

The page is tested with 10,000 head, where a change took about half a second on the machine that built it. The matching has only been tried on made-up herds.

## The code

In site/src, rules/ has the rules and their claims, with no page in them. Start at herd.stet. map/ works out the drawing, state.stet holds what's saved, and views/ has the screens.

The page uses Stet's look, data_table, zoomable, code_view's field, undo, uploads, icons, tabs, dialog, menus, toasts, tooltips and combobox. It leaves out these:

- zoomable on the Map screen, where a drag draws a paddock.
- sortable, since the evidence sets the inspection order.
- diff_view, since the lists are compared by animal and not by line.
- panes, since the map keeps its shape and gains nothing from a divider.
