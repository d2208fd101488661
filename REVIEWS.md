# Reviews

## 2027-01-08, after carrying a price was added

### What was tried
- **The page, in scenes.** Carrying a price with odd numbers in English and German, a double click, no network, lost replies, a restart, and someone else changing or removing the part or taking the person off the team. Retyping a chosen country, ties and "Try without" in both lists, the greatest costs, and the years 1 and 9999.
- **Sheets.** Repeated headings and rows, stray commas and quotes, and some 25 awkward part numbers through a download and an import, and through a letter and its renewal.
- **The built server.** Carrying a price over 200 full assemblies 40 times running, from 8 callers at once, and with the server killed during or just after it. Each was saved whole or not at all. A visitor, an admin and an analyst who weren't on the team were refused.

The scripts in slow/ weren't run.

### Bugs
**1. A Turkish supplier's name doesn't match its own capitals, so an assembly can wrongly pass.**

Start from the ticket's cases, and give Body two more assemblies with Door's date and target. Window lists one G-1 from `Şişecam` at $25. Roof lists one G-1 from `ŞİŞECAM` at $25 and five O-1 from Oak at $15, so it passes at exactly 75%. Then take these steps in order.

| Step | The right answer | What it did |
|-|-|-|
| In Window, set G-1 to $30 with the box ticked | "Also changed in 1 other assembly." Roof has 71.42%, and is Not yet proven | "No other assembly was changed." Roof keeps $25, and **Passes** |
| Record that G-1 from `ŞİŞECAM` is from China, through 2027 | Window is Out of reach | Window's G-1 is still Missing |
| Record that G-1 from `Şişecam` is from Mexico, for the same days | Refused, by rule 9 | It's filed, and Window **Passes** at 100% |

NOTES.md says that suppliers "match whatever their case", and these two are one name in small letters and in capitals, as a letterhead or a purchasing system writes it. `Işık` and `IŞIK` fail in the same way, while `Düren` and `DÜREN` give the right answers. An import also lets one assembly list G-1 under both spellings.

### For the owner to decide
These follow the rules as they're written, but could hurt someone.

1. **Should two rows that a stray quote joins be refused?** A lone `"` that means "ditto" opens a quoted cell, and the next one closes it. Pasted with tabs under Part number, Description and Country, the rows `A-2 " China` and `A-3 " Mexico` file **A-2 as from Mexico**, and nothing for A-3. An inch mark can close such a cell too: importing the rows `W-1,"Sport wheel,Acme,1,6` and `W-2,Rim 17",Acme,1,70` saves W-1 at $70, and no W-2. Both are valid CSV, but they go against the aim of rules 17 and 20, and the form's count is the only sign.
2. **Should a team be told that a locked assembly kept the old price?** This is the open question in NOTES.md. With Hood's date just past, carrying B-1 at $30 says "Also changed in 1 other assembly." Once Hood is given a new date it shows Passes at $25, with no warning, where $30 would give 71.42%. That's what the ticket set out to prevent.
3. **Should a change of currency stop a form that's open?** Sam types 30 under "Unit cost (USD)" and ticks the box, and then someone changes Door to yen. The form's wording follows, but Save isn't stopped as it is for a change to the part. It sets B-1 to ¥30 in the team's assemblies in yen, and leaves those in dollars. The same happens if the change lands after he has pressed Save, when he can't have seen it.
4. **Should an import refuse a sheet that names another currency?** A row with a unit cost of 5000 and JPY in a Currency column is saved in a dollar assembly as $5,000. The heading "Cost (EUR)", which the app's own download has, is ignored too.
