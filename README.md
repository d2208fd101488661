# Declarations Still Owed

This is a carmaker's portal for local content. A product team needs a certain share of an assembly's cost to come from within a trade region, and only its suppliers' statements of origin can prove that. The portal shows each team whether its assembly meets its target on the day that it ships. If that isn't proven yet, it lists the fewest missing statements that could settle it.

| | Sees | Does |
|-|-|-|
| Team member | Their teams' assemblies, and the statements for the parts in them | Adds assemblies, lists their parts and costs, and sets shipping dates |
| Analyst | Every assembly, statement, letter and region | Defines regions, sets targets, asks suppliers for statements, and records and withdraws them, singly or by the letter |
| Admin | People and teams | Invites people, gives roles, and puts people on teams |
| Visitor | The sign-in form | Nothing. Accounts are by invitation |

[NOTES.md](NOTES.md) has the rules that always hold, and the smaller ones that this page leaves out.

## Starting it
Run this in the project's folder, and open http://127.0.0.1:8080.

    ADMIN_EMAIL=you@example.com ADMIN_PASSWORD=a-long-password stet run

It saves its data in the folder data/, and prints its mail in the terminal.

While you work on the code, add `--watch` and open http://127.0.0.1:8081 instead. The links in its mail still say 8080, so change that to 8081 before you open one.

`stet prove` checks the proofs, and `stet test --scripts` runs the tests. Those need Node 22.15 or later, Chromium and Python 3.

## From an empty portal to a verdict
In this example you play an admin, a team member and an analyst in turn, to find out whether a door is 75% North American.

1. **Invite the people.** Sign in as you@example.com, with the password above. Under People, press "Invite someone" and invite Ana, at ana@example.com, as an analyst. Then invite Sam, at sam@example.com, as a team member. Each one's link is printed in the terminal.
2. **Make a team.** Under Teams, add a team called Body, and add Sam to it.
3. **Add an assembly.** Open Sam's link, choose a password and sign in as him. Press "New assembly", and add one called Door that ships on June 15, 2035.
4. **List its parts.** Press "Import", paste these lines and press "Import parts". Door now says "Needs a target".

   ```
   Part number,Supplier,Quantity,Unit cost
   B-1,Bolt,1,25
   A-1,Acme,1,15
   A-2,Acme,1,15
   A-3,Acme,1,10
   E-1,Elm,1,20
   O-1,Oak,1,15
   ```

5. **Define a region.** Open Ana's link, choose a password and sign in as her. Under Regions, press "New region", then "USMCA" to fill in Canada, Mexico and the United States, and then "Add region".
6. **Set the target.** Under Assemblies, open Door and press "Set target". Choose USMCA, enter 75 and press "Save target".
7. **Record a statement.** Open the menu at the end of O-1's row of the parts, and choose "Record a statement". Choose the United States and an expiry date of December 31, 2035, and press "Put on file".

Door is now **Not yet proven**, for Ana and for Sam. Its proven share is 15.00%, and its best possible share is 100.00%. Another $60 of its $100 has to be proven local, and these are the fewest statements that could do that:

| Part | Supplier | Adds | Proven share after it |
|-|-|-|-|
| B-1 | Bolt | $25.00 | 40.00% |
| E-1 | Elm | $20.00 | 60.00% |
| A-1 | Acme | $15.00 | 75.00% |

Below them are the fewest suppliers who could settle it, if each declared all its owed parts there local. Those are Acme and Bolt. Press "Record" beside each of the three parts, and file it as from Mexico through December 31, 2035. Door then **Passes**, at exactly 75.00%.

### Reading a verdict
The proven share counts the parts that have a statement in force on the shipping date, for a country in the region. The best possible share adds the parts whose statements are still owed. Both are shown rounded down, so a near miss never looks like a pass.

An assembly Passes if its proven share reaches the target. It's Not yet proven if only its best possible share does, and Out of reach if neither does. There's no verdict without both parts and a target.

### What else it does
- "Try without" shows what would settle an assembly if one statement or supplier never came through. Each of the two lists starts with its first 10 rows.
- Under "Still owed", analysts have a worklist of what each supplier owes across every assembly, and can write a request for it.
- Under Letters, they record a supplier's whole letter at once, and later renew or withdraw it. Statements is the register of all that's on file.
- A team can download an assembly's parts, and can carry a part's new price to its other assemblies.
- Admins give roles and disable accounts, and can demote or disable each other.

## What's proved
These limits go for every rule below:
- The proofs trust Stet's store, and that sign-in finds the right user and role. They say nothing of a call that panics, or runs out of time or memory.
- They stop at the values. That a form sends what was entered, and that the page draws the right figures and lists, is only tested.
- Which spellings name the same supplier or part, and which characters are invisible, is only tested. Two spellings that don't match are two different parts to every rule here.

**The figures**
- A report's proven, owed and total costs come from the assembly's saved parts, all the statements recorded for each, its target's region and its shipping date. A missing, expired, future or withdrawn statement never counts as local.
- Statements that aren't in force on the shipping date never change a verdict, however many there are.
- Each assembly's figures and verdict in the overview are those on its own screen. That the worklist agrees with them is only tested.
- Given parts and a target, the verdict is Passes exactly when the proven cost reaches the saved target with no rounding. It's Out of reach exactly when the proven and owed costs together fall short, and otherwise Not yet proven.
- A report says how far shipping can slip exactly when the verdict is Passes. The assembly would pass on every day through that date, and not on the next.
- The proven and best possible shares are right, and rounding them down never moves one across the target.
- The statements that are listed as the fewest are owed, would reach the target, and no fewer would. The same goes for the fewest suppliers, if all that each owes there were local. Which of several equally short lists is shown, its order, and the worklist's tabs are only tested.
- That also holds after "Try without", and the list then has none that was left out. There's no list only when all the rest fall short.
- In both lists, each row's cost and running share are right. A row is marked "Can't pass without it" exactly when all the others that are still awaited would fall short.
- Either list shows all its rows when it's open, and otherwise up to 10. It has a button exactly when it has more than 10, and if any row is left out, that says "Show all" and how many there are. That a list stays open or folded is only tested.
- Of two shipping dates, the more urgent is the sooner if neither has gone by, and otherwise the later. That the worklist follows that order is only tested.

**Who sees what**
- Only its team and the analysts can look inside an assembly. They always get its report, and their overview leaves none out.
- Anyone but an analyst gets the same reply or refusal whatever other teams' assemblies exist, and whatever their names, dates, parts, costs and targets are. Nor do such a person's changes save anything that would let a later call tell. That's proved for every query but the list of people and today's date, and for every change that touches an assembly, a target or a letter, as src/privacy.stet lists them. The other calls, and that a new id gives nothing away, are only tested.
- Only an analyst gets an answer from the register, the list of letters, a letter, its lines, its renewal or the check for unlisted parts. For anyone else, none of the calls above reveals a letter's own record, which has its count of lines. That a team's report gives away nothing of a letter's other lines is only tested.

That leaves three ways to learn something, which NOTES.md allows. An admin can join any team, and then sees its costs. A team that lists a part sees its statement, and the date that it was asked for. And how long a reply takes isn't secret.

**Saved data, whatever call is made**
- Only an analyst records or withdraws a statement or a letter, sets a target or defines a region. Only its team changes an assembly, and only an admin changes a team or someone else's name. That only an admin can make someone an analyst or an admin is only tested.
- A statement is never erased, and its one possible change is to be withdrawn. None is saved that contradicts one on file for its part, or has the same country and dates.
- A letter is saved in one change with all its lines, of which it has 1 to 1,000, and they have its supplier, dates and reference. It's never altered or erased, and no statement joins it later.
- A team is never removed. Every assembly's team exists, and so do every target's region and assembly.
- No name, part number or withdrawal's reason is newly saved that has only spaces and invisible characters.
- No assembly is added that would leave its team with more than 200.
- No shipping date is set in the past. Once one has gone by, that assembly's parts can't change until it's given a new date, though it can be deleted.

**Carrying a price**
- When it's accepted, the part has the cost that was sent in each of the team's other assemblies that lists it, has the same currency and isn't locked. Their other parts and details stay as they were.
- Apart from the edited one, no other assembly changes, and none is added or removed.
- The count is exactly the team's other assemblies whose parts changed.
- When it's refused, no saved data changes.
- That a valid save is accepted, what it saves in the edited assembly, and where the limit falls are only tested.

**Letters**
- When a letter is accepted, every line that was sent is on file with its part number and country.
- Each row that's found in a pasted sheet becomes a line with its part number, or the letter is refused. A row with anything visible in its Country cell gets the country that's listed for that spelling, and only one with nothing there takes the whole letter's. A row that's found to mix tabs with another separator refuses the letter. Finding the rows, their cells and those tabs, and which spellings are listed for which country, are only tested.
- Withdrawing a letter withdraws all its remaining lines, with that analyst, time and reason, and changes no other statement. After that, or whenever a letter's status is Withdrawn, none of its statements is in force on any day.

**Quotes in a sheet**
- When a letter or an import is split into cells, only a cell that's taken to be in quotes can run past a separator or a line's end. Telling such a cell from one with an inch mark, as in `17" wheel`, is only tested. So are choosing the separator, splitting a pasted row at its tabs, and reading the cells' text.

That a sheet is refused when a stray quote joins its rows is only tested. A join that's the same text as a cell of two lines isn't refused.

**Choosing a country**
- If what's typed is a spelling that a letter's line accepts, the search puts that same country first, even for a region that already has it. The rest of the order is only tested.

## What's checked at run time
Every change is refused if it would list a part twice in an assembly, give two of its parts one id, or give two teams or two regions one name. Counting each part as one statement, and leaving out one part by its id, rest on the first two.

An assembly keeps its parts' keys in memory, and its statements are found by those. That they match its parts is checked whenever it's saved or loaded.

A new release also checks the saved rows, and won't start if names or an assembly's parts repeat, statements clash, or a team, a region or an assembly that's referred to is missing. Its log names the rule and a row, which you then mend in the release before it. That can happen with data from before I, i, İ and ı were one letter, as when one part is filed as from China under ŞİŞECAM and from Mexico under Şişecam. Verdicts may change then too, and the "asked for" marks are kept.

## What's only tested
Everything else is only tested. That includes that a valid change is accepted and saves what was sent, all that the page shows, the worklist, the register, the list of letters, every search and filter, renewals, what a refusal says, imports, how long a read takes, and what happens with stale screens, races, lost replies and restarts. src/scenes/first_verdict.tests follows the example above, src/scenes/model.tests compares the server with a plain model on generated calls, and src/access.tests looks for leaks through every route. test/upgrade.py opens data that was saved before there were letters, and test/upgrade_names.py some from before I, i, İ and ı were one letter.

## Sheets
A letter's lines and a team's parts can be pasted from a spreadsheet, or loaded from a CSV file.

### Pasting a letter
A letter's lines go under the headings Part number and Country. A line's country may be any of these, whatever its case and accents:
- its name in the app, as share/countries.txt lists them
- its two-letter or three-letter ISO 3166 code, such as MX or MEX
- United States of America, U.S., U.S.A., UK, Great Britain, PRC, Republic of Korea, Czech Republic, Turkey or Viet Nam

Anything else refuses the letter, with the line's number. A row that's just a part number takes the whole letter's country. The app shows each country under its own name for it, however it was spelled.

The headings may have commas, semicolons, bars or tabs between them. A row that would otherwise be just a part number is split at any tabs outside quotes, so cells from a spreadsheet can be pasted under the heading that the form wrote, and among its rows. The letter is refused if a part number would still have a tab inside it that wasn't in quotes, as when cells are pasted in front of a row's comma. A comma or a semicolon that doesn't separate the headings can still be in a part number: under `Part number,Country`, the row `A-3;China` is one part with no country of its own. Put a part number in quotes if it has a tab or the headings' separator, or if it has a comma or a semicolon and Part number is the only heading.

### Other columns in a sheet
A letter reads only Part number and Country, and an import only Part number, Description, Supplier, Quantity and Unit cost. **Any other column is ignored,** with no warning. So a Currency column converts nothing, and one headed Expires, Supplier or Country of origin changes nothing in a letter.

### Quotes in a sheet
In a letter and in an import of parts, a quote is an ordinary character unless its cell starts with one, so `17" wheel` is read as it's typed. A cell that starts with a quote has to end with one, with any inside it doubled, as in `"17"" wheel"`. One with spaces before its opening quote is refused.

A stray quote at a cell's start, such as a ditto mark, runs on to the next quote, which may be in a later row. So **a sheet is refused if a cell in quotes has a line break and at least as many separators as the headings have,** at the line where that cell starts. In a letter, tabs count as separators too. So do the separators between two ditto marks elsewhere in that row, which could hide a join. Under five headings with commas, a description of two lines can have three commas, but not four. Under a lone Part number, no cell can have a line break.

**A join that's the same text as a cell of two lines is read as that cell.** That can happen when one of the rows is short of cells, as a lone part number is. Under `Country,Part number`, the rows `China,"` and `A-2"` are one row whose part number begins with a line break, so A-2 is filed as from China.

## Choosing a country
The fields for a statement's country, the whole letter's and a region's all search in the same way, and Enter picks the first that's offered:
1. the country that a letter's line would be filed under, if what's typed is one of the spellings above
2. the others whose names begin with what's typed
3. the others whose names contain it

So "CAN" offers Canada before American Samoa. Case, accents and spaces at either end don't matter. The last two groups are each in the order of their names, and with nothing typed that's every country. A region's field leaves out the countries that it already has, except for the one that's spelled, and picking that again changes nothing.

## Carrying a price
In "Edit the part", tick "Use this unit cost in the team's other assemblies too". Saving then also gives that cost to the same supplier's part in the other assemblies of this assembly's team, and says how many changed. It leaves out those in another currency, and those whose parts are locked because their shipping date has passed. Either all of it is saved or none is.

**The other assemblies that change can have up to 40 MB of text between them.** That counts the description, supplier and part number of all their parts in UTF-8, and the last two again in the form in which they're matched. Past it the form says that there's too much to save at once, and saves nothing. Editing some of them by hand first gets round that, since one that has the cost already doesn't count. A team with 200 full assemblies is within the limit if its text is all ASCII, however long. Other saves wait while a price is carried, and test/widest_price.py tries these sizes.

| Other assemblies, each with 500 parts | Carrying a price |
|-|-|
| 199, with the longest ASCII text | 0.6 s |
| 80, with exactly 40 MB | 1.3 s |
| 35, with the most awkward names, which is all that fit | 5 s |

## How large it can be
A team can keep up to 200 assemblies, and each can list up to 500 parts. slow/crowded.py opens the overview, the worklist's three tabs, its search, the suggested suppliers and a letter's unlisted parts at the first three of these sizes. It takes four minutes, so it's run by hand, as its first lines say. test/one_team.py tries what a single team can save, with the everyday tests.

| Full teams | Different owed parts | Overview | Worklist |
|-|-|-|-|
| 10 | 30,000 | 0.7 s | 1.2 s |
| 5 | 500,000 | 0.3 s | 0.9 s |
| 1, with the most awkward names | 100,000 | 0.2 s | 0.8 s |
| 10 | 1,000,000 | 0.6 s | 1.8 s |
| 20 | 30,000 | 0.9 s | 2.2 s |

The last two are the largest that were tried and opened. With 1,100,000 different owed parts the worklist ran out of a request's memory. An open worklist is worked out again every two seconds, since its order depends on the date. The awkward names also add 20 s to each start of the server, and 1.5 s to a search of the worklist.

A letter has up to 1,000 lines. slow/many_letters.py puts 200 of those on file, which takes seven minutes, and test/longest_letters.py tries a few with the everyday tests.

| 200 letters of 1,000 lines | Opening the register | Searching or sorting it | Searching the letters | Recording or withdrawing one |
|-|-|-|-|-|
| All for different parts | 0.1 s | 0.6 s | 0.2 s | 0.1 s |
| All for the same parts | 0.1 s | 0.7 s | 0.2 s | 0.9 s |
| With the most awkward names | 0.1 s | 7 s | 4 s | 1.5 s |

The overview and the worklist read each listed part's statements once, however many assemblies list it. slow/renewals.py opens them for ten full teams with 30,000 different parts, whose 30 suppliers send a letter every quarter. The times are the same whether everything ships on one day or on days all through the history. test/renewals.py tries a smaller case with the everyday tests.

| Statements for each part | Overview | Each tab of the worklist |
|-|-|-|
| 24, which is six years' worth | 0.8 s | 0.9 s |
| 40 | 1.2 s | 1.3 s |
| 64 | 15 s | 15 s |
| 80, or 2.4 million in all | 26 s | 26 s |

The last is the largest history that opened, and a call is given up after 30 s. A request has room to remember about 1.2 million statements, and reads the rest again for each assembly, which is why the time climbs after 40. With 24, a new release's check of the saved rows adds 10 s to its first start.

## Reading the code
- The arithmetic is in share/content.stet, share/fewest.stet, share/trial.stet and share/suppliers.stet. src/evidence.stet says when a statement counts, and src/assessment.stet puts those together. site/src/folding.stet cuts the two lists short.
- src/reports.stet has the queries for the overview and for one assembly, and src/summaries.stet makes the figures that both show. One assembly is judged from the dossier that src/dossiers.stet loads. The overview and the worklist go through src/standings.stet, which remembers what it has read until the query ends.
- src/prices.stet carries a price.
- Only the proofs use src/privacy.stet, src/price_claims.stet and src/summary_claims.stet.
- share/naming.stet says when two spellings match, and share/searching.stet builds each search for a supplier or a part number on that.
- src/owed.stet builds the worklist, and src/paging.stet divides it into pages.
- src/letters.stet records and withdraws letters, through src/statements.stet.
- site/src/sheet_reader.stet reads a sheet into rows, once site/src/raw_rows.stet has found its cells. site/src/part_sheet.stet makes parts of those, and site/src/letter_sheet.stet makes a letter's lines, with the spellings in site/src/country_spellings.txt. site/src/country_search.stet searches the countries by those too.
- src/state.stet has the saved data, src/rules.stet and src/invariants.stet its rules, and src/access.stet who may see it. Most other files in src/ export what the screens in site/src/ call.
- src/scenes/ has the tests that use the page, and src/support/ has their helpers and the assemblies that they start from.

The page uses Stet's look, tables, dialogs, menus, tabs, toasts, comboboxes and file button. It leaves out the table's editable `grid`, since a form can show two people's conflicting edits and ask which to keep. The worklist is cards and not a grouped table, since the server sends it in pages, and a grouped table needs all of its rows.

## Putting it online
Stet's pages are experimental. Run `stet accept` whenever a saved type changes. A release from before the limit on assemblies won't start on data that a later one has opened, and one from before letters won't once a letter has been recorded. Nor will one from before I, i, İ and ı were one letter, once a later one has saved an assembly. So take a backup before those upgrades.

For a hosting service, run `stet release --verify --target x86_64-linux-gnu` and then `stet deploy docker`, which adds a Dockerfile and out/backup. Ship everything in out/, and give it these settings. `stet doc DEPLOY BACKUPS` has the rest.
- HOST=0.0.0.0 serves other machines, and PORT is 8080 by default. HOSTS lists the names that people call it by, separated by commas, such as notes.example.com or a router's nas.lan or nas.fritz.box. The server refuses any other, apart from an address or a local name such as localhost.
- STET_BEHIND_PROXY=https says that a proxy in front of it handles TLS. With no proxy, as on a local network, set it to `none`. Passwords and cookies then travel unencrypted.
- DATA is the folder that it saves in, which has to be on a disk that lasts. After the first start, set DATA_THERE=1, so that it won't start empty if that disk is missing. Back it up with `out/backup --from FOLDER --to NEW_FOLDER`, and never with cp.
- ADMIN_EMAIL and ADMIN_PASSWORD add an admin. Use an address that's yours, since its mail can reset the password. If no admin can sign in, a new address adds another.
- SMTP is the mail relay's HOST:PORT, and SMTP_LOGIN is user:password@HOST if it needs a login. MAIL_FROM is the sender's address, and SITE_URL is where a mail's links lead.
