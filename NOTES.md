# Notes

These are the rules that always hold, and then the others that neither SPEC.md nor README.md gives.

## Rules that always hold
**Verdicts**

1. A part counts as local only if a statement is in force on the shipping date, and names a country in the region. One that's missing, expired, not yet valid or withdrawn never counts, and statements that aren't in force that day never change a verdict, however many there are.
2. An assembly passes only when its proven share reaches the target, with no rounding.
3. The statements that are listed as the fewest would carry the assembly to its target, and no fewer would. The same goes for the fewest suppliers.

**Who may see and do what**

4. Only analysts record and withdraw statements and letters, set targets and define regions. Only its team can change an assembly. Only admins decide who is on a team.
5. Only its team and the analysts can see an assembly, its costs or its target, or tell that it exists. There are two exceptions. A statement, and the date that it was asked for, are shown to any team that lists the part, which shows that some assembly needs it, but not whose or at what cost. And how long a reply takes needn't be secret.
6. Only analysts see letters. A team sees a line for a part that it lists as it would any statement, and nothing of the other lines or of how many there are.

**What's saved**

7. A statement is never altered or erased. It can be withdrawn once, and the record says who did each.
8. No two statements on file for a part are twins, or name different countries for the same day.
9. A letter is recorded whole or not at all, and once it's withdrawn none of its statements counts.
10. A team is never removed, and nor is a region that a target uses. A target goes with its assembly.
11. An assembly's parts never change while its shipping date is in the past, by the date in UTC.
12. Carrying a price changes nothing in another assembly but that part's unit cost, and the message afterward counts exactly the other assemblies that changed.
13. A save that's refused changes no assembly.
14. Data that an earlier release saved still opens, with the same verdicts. The only exceptions are for names that differ in I, i, İ and ı, which once didn't match. Their verdicts may change, and if that makes statements clash, or a part or a name repeat, the release doesn't start until that's been mended in the one before.

**Sheets**

15. A line with something in its Country cell is filed under the country that it names, or the letter is refused.
16. An inch mark never joins two cells or two rows.
17. A stray quote never gives one row's part another row's country or cost, with one limit. A join that's the same text as a cell of two lines is read as that cell, as README.md shows.

**Lists and searches**

18. Nothing that one team is allowed to save stops the analysts' overview or worklist from opening.
19. A list that's cut short always says how long it really is.
20. A spelling that a letter's line accepts comes first, as the same country, in every field that chooses countries.
21. A search or a filter that finds one spelling of a supplier or a part number finds every spelling that matches it.

## Other rules
### People and names
- One person may play both sides. Anyone who is put on a team can do what its members can, so an admin then sees its costs, and an analyst may work on their own team's assembly.
- No two teams or regions have the same name. Either can be renamed.
- Suppliers and part numbers match whatever their case, extra spaces and invisible characters, but not otherwise, so a dash isn't a hyphen. I, i, İ and ı are one letter, even under another accent, and other accents matter.
- A name, a part number or a reason for a withdrawal that has only spaces and invisible characters is refused as an empty one is. One that's already saved stays, and stops no other change, but a form that holds it can't be saved until it's corrected. No screen renames a person, so their name can only be corrected by inviting them again before they've accepted.

### Assemblies
- A team that already has more than 200 assemblies can work on them all, but can't add another until it's under 200.
- An assembly lists each supplier's part once. Labor, overhead and parts made in-house count only if they're listed as parts, and then need a statement like any other. A part is wholly local or not at all.
- An assembly's costs are all in one currency, to four decimal places. Changing the currency converts nothing, and doesn't stop a form that's open. The form's wording follows, and its cost is saved in the new currency.
- A shipping date can't be set in the past, by the date in UTC, since that could revive an expired statement.
- Parts can be added, edited, removed and imported through the shipping day itself. After it they're locked until the team moves the date to today or later, even against correcting a blank name. The team can still edit the other details, download the parts or delete the assembly. A carried price passes a locked assembly by, and it keeps its old price once it's unlocked. The form's line about that is the only notice.
- A target outlasts changes to its assembly, even if its name and every part are replaced.
- When two analysts edit a region, "Keep mine" keeps the whole list of countries, even one that the other had removed.

### Statements and verdicts
- A statement covers one part number from one supplier, in every assembly that uses it. A letter that covers five parts counts as five among the fewest statements.
- A statement is in force on its first day and on its expiry date. It's judged for the shipping date and not for today, so one that runs out before shipping is already owed, and a verdict doesn't change just because its date has gone by.
- A part whose statement has lapsed counts toward the best possible share, even if that named a foreign country. The page says what was last declared.
- Two statements for a part are twins if they have the same country and dates, whatever their references. To correct one, withdraw it and record it again.
- Verdicts aren't frozen. Recording or withdrawing a statement, or editing a region, changes them at once, even for a date that has passed.
- The register says "Expires soon" from 60 days before a statement's expiry date.

### The fewest statements and suppliers
- When several lists of statements are equally short, the one with the costliest parts is shown. Of parts that cost the same, it takes the one that was listed first.
- Among the fewest suppliers, the greatest owed cost comes first, and a tie goes to the supplier whose first owed part is listed first. "Try without" leaves out a whole supplier there, and neither list's trial affects the other.
- A list of more than 10 rows ends in a button that counts it as it now stands, and shows all of it or the first 10 again. Each list stays open or folded by itself until the person leaves or reloads the screen, even if the list gets short or goes away for a while.

### The worklist
- The "Fewest suppliers" tab lists an owed part if its supplier is among the fewest for some assembly that lacks it, and marks those assemblies. The other tabs mark by the fewest statements.
- The worklist leads with what has yet to ship, soonest first, and then has what's past its date, most recent first. That orders the assemblies beside a part, and a part or a supplier goes by its first assembly.
- A page has up to 10 suppliers and 1,000 lines, with a line for each assembly beside each part. A longer card goes on to the next page, and a request or a letter that's begun from it has just the parts on its page.
- The app sends nothing to suppliers. An analyst marks a statement as asked for, and any statement that's then recorded for that part clears the mark. A part that an earlier release marked under several spellings shows the latest date.
- With ten full teams, 30,000 parts and 24 statements for each, the overview and each tab of the worklist open within 10 seconds, whatever the shipping dates. Nothing limits the number of teams, and what has shipped stays on the worklist, so it may fail past about a million different owed statements.

### Searches
- A search for a supplier or a part number ignores all that matching does, in what's typed and in what's saved, and accents too. Where those disagree, rule 21 comes first, so a Greek ᾳ is found as αι and an Armenian և as եւ.
- The parts' Supplier filter offers each supplier once, as its first listed part spells it. Each row keeps its own spelling.
- The part form suggests the first 50 suppliers that contain what's been typed, from the assemblies that the person can see.
- Letters are listed newest first. Each word of a search has to be in a letter's supplier, its reference or one of its part numbers, even a withdrawn line's.

### Carrying a price
- The box is clear each time the form opens. Saving with it ticked carries the saved cost, even if that wasn't edited, and whatever the part cost elsewhere.
- The part is found by its supplier and part number as they've just been saved. It's added to no assembly, and the price doesn't go to the person's other teams.
- An assembly that already has that cost isn't changed or counted, so an import or a deletion that someone has open there isn't stopped.
- If someone else changes the part just as a price is being carried, nothing is saved, and the next press of Save asks what to keep.

### Letters
- A letter has a supplier, dates, a reference and at least one line, and each line becomes an ordinary statement. A statement that was recorded singly, or before there were letters, belongs to none.
- A letter is refused if lines repeat a part, or twin or contradict a statement on file. That refusal names up to 20 of them and counts the rest. Of lines that repeat a part, the later ones are named.
- The form counts the lines, and points out those that no assembly lists from that supplier. They're still accepted. It reads the sheet as saving does, so a row that mixes tabs with another separator is counted, but isn't pointed out, since it will be refused.
- Withdrawing a letter withdraws its remaining lines. A line that was withdrawn alone keeps its own analyst, time and reason. A letter with no lines left is withdrawn, and can't be withdrawn again or renewed.
- Renewing starts a new letter with the old one's supplier and remaining lines, from the day after its expiry, and leaves the old one alone. If the old one is withdrawn while the form is open, the renewal is refused, since it may have been forged, but its lines can still be recorded as a new letter. If only some of its lines were withdrawn, the renewal is saved as it was typed.
- When the form writes out a part number that has a line break, and a comma or a tab, it puts a space for the break. That's the same part, and doesn't seem to join rows.

### Sheets
- Rows of empty cells are skipped. A line's number is its line in what was pasted, counting the headings and empty rows.
- A cell with only tabs or no-break spaces before a quote is refused, as one with spaces there is.
- An import adds new parts and updates those that are listed, and removes none. A sheet with no Description column leaves their descriptions, while a blank cell clears one. A point is always a decimal point, so 1.250 is never 1250. If any row is wrong, nothing is saved.
- A download has a ' before each part number with a digit in it, so that a spreadsheet won't turn it into a date or a number. An import takes that off.
- A letter's sheet may leave out the Country column only if Part number is its one column, since a column headed "Origin" would be ignored, and its foreign parts would take the letter's country.
- A letter's row has a cell for each heading, or else just a part number, wherever that heading is. Any other is refused, since its country could be in the wrong column.
- A letter's row that's split at its tabs needs a cell for each heading too, and any of them may be in quotes, as in `"A,1"`, a tab and `China`. So until a row has had the headings' separator, a quote after a tab is taken to start a cell. Tabs at either end of a cell are dropped, and one in quotes is kept.
- A line with an empty Country cell takes the whole letter's country, and with neither it's refused. A spelling that isn't known is never guessed at, and its refusal says that a two-letter code will do. `NA` is Namibia, and in a field `Korea` and Enter picks North Korea.
- A letter is refused at the first row that can't be split into the right cells, or else at the first whose part number or country can't be read. In a letter or an import, a quote that seems to join rows is reported unless a row above it is refused first. One that's never closed is reported as that.
