# Reviews

## 2027-01-08, after carrying a price was added

### What was tried
- **The page, in scenes.** Carrying a price with odd numbers in English and German, a double click, no network, lost replies, a restart, and someone else changing or removing the part or taking the person off the team. Retyping a chosen country, ties and "Try without" in both lists, the greatest costs, and the years 1 and 9999.
- **Sheets.** Repeated headings and rows, stray commas and quotes, and some 25 awkward part numbers through a download and an import, and through a letter and its renewal.
- **The built server.** Carrying a price over 200 full assemblies 40 times running, from 8 callers at once, and with the server killed during or just after it. Each was saved whole or not at all. A visitor, an admin and an analyst who weren't on the team were refused.

The scripts in slow/ weren't run.

### Bugs
**1. A Turkish supplier's name doesn't match its own capitals, so an assembly can wrongly pass.**

Start from the ticket's cases, and give Body two more assemblies with Door's date and target. Window lists one G-1 from `Şişecam` at $25. Roof lists one G-1 from `ŞİŞECAM` at $25 and five O-1 from Oak at $15, so it passes at exactly 75%. Then take these steps in order.

| Step | The right answer | What it did |
|-|-|-|
| In Window, set G-1 to $30 with the box ticked | "Also changed in 1 other assembly." Roof has 71.42%, and is Not yet proven | "No other assembly was changed." Roof keeps $25, and **Passes** |
| Record that G-1 from `ŞİŞECAM` is from China, through 2027 | Window is Out of reach | Window's G-1 is still Missing |
| Record that G-1 from `Şişecam` is from Mexico, for the same days | Refused, by rule 9 | It's filed, and Window **Passes** at 100% |

NOTES.md says that suppliers "match whatever their case", and these two are one name in small letters and in capitals, as a letterhead or a purchasing system writes it. `Işık` and `IŞIK` fail in the same way, while `Düren` and `DÜREN` give the right answers. An import also lets one assembly list G-1 under both spellings.

### For the owner to decide
These follow the rules as they're written, but could hurt someone.

1. **Should two rows that a stray quote joins be refused?** A lone `"` that means "ditto" opens a quoted cell, and the next one closes it. Pasted with tabs under Part number, Description and Country, the rows `A-2 " China` and `A-3 " Mexico` file **A-2 as from Mexico**, and nothing for A-3. An inch mark can close such a cell too: importing the rows `W-1,"Sport wheel,Acme,1,6` and `W-2,Rim 17",Acme,1,70` saves W-1 at $70, and no W-2. Both are valid CSV, but they go against the aim of rules 17 and 20, and the form's count is the only sign.
2. **Should a team be told that a locked assembly kept the old price?** This is the open question in NOTES.md. With Hood's date just past, carrying B-1 at $30 says "Also changed in 1 other assembly." Once Hood is given a new date it shows Passes at $25, with no warning, where $30 would give 71.42%. That's what the ticket set out to prevent.
3. **Should a change of currency stop a form that's open?** Sam types 30 under "Unit cost (USD)" and ticks the box, and then someone changes Door to yen. The form's wording follows, but Save isn't stopped as it is for a change to the part. It sets B-1 to ¥30 in the team's assemblies in yen, and leaves those in dollars. The same happens if the change lands after he has pressed Save, when he can't have seen it.
4. **Should an import refuse a sheet that names another currency?** A row with a unit cost of 5000 and JPY in a Currency column is saved in a dollar assembly as $5,000. The heading "Cost (EUR)", which the app's own download has, is ignored too.

## 2027-01-08, a second look

### What was tried
This went where the review above didn't.
- **Accounts.** Inviting someone twice, links after a withdrawal or a disabling, two admins demoting each other at once, restarts with another ADMIN_EMAIL, a demotion or an ended session with a screen open, and two people at one browser. None let anyone see or do too much.
- **The analysts' screens.** Searches, filters, odd addresses, two people editing a region, targets in three languages, and forms that were reloaded, left open past midnight or canceled while saving.
- **Chromium and the built server.** Dates typed with short or long years, files in other encodings, and ten full teams whose statements are renewed.
- **The data folder.** A second server on it is refused. A journal that's cut short loses whole changes only, and the log says so.

The scripts in slow/ weren't run.

### Bugs
**1. Ordinary renewals stop the analysts' overview and worklist from opening.**

Start from the first size in README.md's table, which is ten full teams and 30,000 different parts. Those come from 30 suppliers, and everything ships on June 15, 2027. Give each supplier one letter of 1,000 lines for each quarter of 2027, and then of the years before. Open `/` and `/owed` as an analyst, in Chromium.

| Statements for each part | Overview | Worklist |
|-|-|-|
| None | 0.5 s | 1.4 s |
| 4 | 6 s | 5 s |
| 12 | 17 s | 16 s |
| 20 | **Fails** after 30 s | 25 s |
| 24, which is six years' worth | **Fails** after 30 s | **Fails** after 30 s |

Both should open. README.md says only that renewals slow them down, and the one failure that NOTES.md allows takes a million different owed statements. Instead the page says "The server can't be reached. Please try again.", though the server is up. Statements are never erased, so it only gets worse, and the overview is an analyst's first screen. The exact point varies from run to run. In another, with later dates, both failed at 20, and at 24 a direct call got 504, "the request took too long".

**2. Searches and the supplier filter miss names that match everywhere else, so a request can leave out a statement that's needed.**

Give Hood a target of 90%, no statements, and one each of these: G-1 from `Great Lakes` at $50, G-2 from `Great  Lakes` (two spaces) at $30, and G-3 from `Great Lakes` at $20, with a zero-width space after its hyphen. The page shows neither difference, and the worklist rightly has one card with all three.

| Step | The right answer | What it did |
|-|-|-|
| Search the worklist for `Great Lakes`, and write a request | 3 statements, and it asks for all three | "2 statements from 1 supplier". The request **leaves out G-2**, with no warning, and the other two reach only 70% |
| Search the worklist for `G-3` | That part | "There's nothing to chase here." |
| Clear the search, and record a letter from the card. Search Statements and Letters for `G-3` | Its statement and its letter, which Hood now passes on | Nothing is found in either, or in Hood's own list of parts |
| In a Door that lists A-1 and A-3 from `Acme` and A-2 from `ACME`, filter the parts by the supplier Acme | All three, as the fewest suppliers on that screen has them | A-1 and A-3. `ACME` is offered as another supplier |

NOTES.md says that suppliers and part numbers "match whatever their case, extra spaces and invisible characters".

**3. A letter's row that's just a part number is refused unless Part number is the first heading.**

Choose Mexico for the whole letter, and give it the lines `Country,Part number`, `China,A-1` and `A-2`. A-2 should be filed as from Mexico, since NOTES.md says that a row has "a cell for each heading, or else just a part number". The letter is refused with "Line 3: the part number has to be 1 to 40 characters.", which A-2 is. Nothing wrong is saved.

### For the owner to decide
1. **Should two analysts' changes to a region be combined, or at least shown?** Ana takes China out of North while Bo is adding Canada. Bo is told "This changed while you were editing", but the form doesn't say how. "Keep mine" puts China back, and an assembly with parts from China went from Out of reach to **Passes**.
2. **Should a letter be refused if its sheet has columns that disagree with it?** They're ignored, with no warning. Under `Part number,Country,Country of origin`, the row `A-1,US,China` is filed as from the US. A row with 2027-03-31 under Expires is filed through the form's December 31, and one with another name under Supplier goes to the form's supplier.
3. **Should `NA`, `Korea` and `America` be taken as they are?** A line whose Country is `NA`, for "not available" or North America, is filed as from Namibia, and the form doesn't point that out. In a statement's country field, `Korea` and Enter picks North Korea, and `America` picks American Samoa. Those at least show in the field.
