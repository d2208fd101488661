# Notes

## Open questions
- **Is Roof really Out of reach in the ticket's case 4?** Not with G-1 at the $25 that it starts with. Its five O-1 are then exactly 75%, so by rule 2 it passes, even with G-1 from China. It's Out of reach at case 3's $30.
- **May the separators between two ditto marks count toward a join?** For now they do. Under five headings, the rows `A-1,x,",9,China` and `A-2,",",",Mexico` would file A-1 as from Mexico, though the cell with the line break has only three commas. The ticket says that such a cell is read as before, but rules 17 and 24 come first, so it's refused.
- **Should a line break at either end of a part number refuse a sheet?** Under `Country,Part number`, the rows `China,"` and `A-2"` are the same text as one row whose part number begins with a line break, so A-2 is filed as from China. That goes against rule 24, but the cell has no separator, and the ticket says that such cells are read as before. It takes a ditto mark for a part number, above a lone part number with an inch mark.

## Decided
The owner has settled these.

- **May a team learn that others buy a part?** Yes. A statement, and the date that it was asked for, are shown to any team that lists the part. That shows that some assembly needs it, but not whose, or any cost.
- **Does a reply's timing have to keep secrets?** No.
- **May one person play both sides?** Yes. An admin may join a team, and then sees its costs. An analyst may work on their own team's assembly.
- **Does a target outlast changes to its assembly?** Yes, even if its name and every part are replaced.
- **What does one statement cover?** One part number from one supplier, in every assembly that uses it. A letter that covers five parts becomes five statements, and counts as five among the fewest statements.
- **Expired as of when?** As of the assembly's shipping date, and not today. So a statement that runs out before shipping is already owed, and a verdict doesn't change just because its date has gone by.
- **Can a lapsed statement that named a foreign country still help?** Yes. The part's origin on the shipping date is unknown, so it counts toward the best possible share. The page says what was last declared.
- **Do labor, overhead and parts made in-house count?** Only if they're listed as parts, and then they need a statement like any other. A part is wholly local or not at all.
- **Can a blank name be corrected in a part that's locked?** Only once the team has set a new shipping date, since rule 11 has no exception.
- **Can a person's blank name be corrected?** Only by inviting them again before they've accepted, since no screen renames anyone.
- **How large may the whole portal grow?** Each team has a limit, but nothing limits the teams, and what has shipped stays on the worklist. That fails past about a million different owed statements, which takes more than ten full teams that share no part.
- **What if a letter is withdrawn while someone has its renewal open?** The renewal is refused, since it may have been withdrawn as forged. Its lines can still be recorded as a new letter. If only some of its lines were withdrawn meanwhile, the renewal is saved as it was typed.
- **May a letter's sheet leave out the Country column?** Only if Part number is its one column. With any other it's refused, since a column headed "Origin" would be ignored, and its foreign parts would take the letter's country.
- **Is a row with tabs still split if one of its cells is in quotes?** Yes, as in `"A,1"`, a tab and `China` under `Part number,Country`. A spreadsheet may quote a cell, and the row has no other reading.
- **Should a row with both a tab and the headings' separator be refused?** Yes, if its part number would have a tab inside it that wasn't in quotes, as in `A-3`, a tab and `China,`. Tabs at either end of a cell are dropped, and one in quotes is kept.
- **Should a carried price reach an assembly whose parts are locked?** No. It's left alone and isn't counted, and keeps its old price if the team later gives it a new shipping date. The form's line is the only notice.
- **Should a change of currency stop a form that's open?** No. Its wording follows, and the cost is saved in the new currency.
- **What about a sheet's other columns, such as Currency, Expires or Country of origin?** They're ignored, in a letter and in an import, even if they disagree with what's saved.
- **What does "Keep mine" keep when two analysts edit a region?** The whole list of countries, even one that the other had removed.
- **Is `NA` a country?** Yes, Namibia. The search for a country keeps its order too, so `Korea` and Enter picks North Korea.

## Rules that always hold
1. A part counts as local only if a statement is in force on the shipping date, and names a country in the region. One that's missing, expired, not yet valid or withdrawn never counts.
2. An assembly passes only when its proven share reaches the target, with no rounding.
3. The statements that are listed as the fewest would carry the assembly to its target, and no shorter list would.
4. Only analysts record and withdraw statements and letters, set targets and define regions.
5. A statement is never altered or erased. It can be withdrawn once, and the record says who did each.
6. Only its team and the analysts can see an assembly, its costs or its target, or tell that it exists. The only exceptions are that a statement, and the date that it was asked for, are shown to any team that lists the part, and that how long a reply takes needn't be secret.
7. Only its team can change an assembly.
8. Only admins decide who is on a team.
9. No two statements on file for a part are twins, or name different countries for the same day.
10. A team is never removed, and nor is a region that a target uses. A target goes with its assembly.
11. An assembly's parts never change while its shipping date is in the past, by the date in UTC.
12. Nothing that one team is allowed to save stops the analysts' overview or worklist from opening.
13. Data that an earlier release saved still opens, with the same verdicts. The only exceptions are for names that differ in I, i, İ and ı, which once didn't match. Their verdicts may change, and if that makes statements clash, or a part or a name repeat, the release doesn't start until that's been mended in the one before.
14. A letter is recorded whole or not at all, and once it's withdrawn none of its statements counts.
15. The suppliers that are listed as the fewest would carry the assembly to its target, and no fewer would.
16. Only analysts see letters. A team sees a line for a part that it lists as it would any statement, and nothing of the other lines or of how many there are.
17. A line with something in its Country cell is filed under the country that it names, or the letter is refused.
18. A list that's cut short always says how long it really is.
19. A spelling that a letter's line accepts comes first, as the same country, in every field that chooses countries.
20. An inch mark never joins two cells or two rows.
21. Carrying a price changes nothing in another assembly but that part's unit cost.
22. The message after carrying a price counts exactly the other assemblies that changed.
23. A save that's refused changes no assembly.
24. A stray quote never gives one row's part another row's country or cost.
25. Statements that aren't in force on the shipping date never change a verdict, however many there are.
26. A search or a filter that finds one spelling of a supplier or a part number finds every spelling that matches it.

| | Sees | Does |
|-|-|-|
| Team member | Their teams' assemblies, and the statements for the parts in them | Adds assemblies, lists their parts and costs, and sets shipping dates |
| Analyst | Every assembly, statement, letter and region | Defines regions, sets targets, asks suppliers for statements, and records and withdraws them, singly or by the letter |
| Admin | People and teams | Invites people, gives roles, and puts people on teams |
| Visitor | The sign-in form | Nothing. Accounts are by invitation |

Anyone who is put on a team can also do what its members can.

## Other rules
- A statement is in force on its first day and on its expiry date.
- Shares are shown rounded down, so a near miss never looks like a pass.
- A shipping date can't be set in the past, by the date in UTC, since that could revive an expired statement.
- Parts can be added, edited, removed and imported through the shipping day itself. After it they're locked until the team moves the date to today or later. It can still edit the other details, download the parts or delete the assembly.
- Suppliers and part numbers match whatever their case, extra spaces and invisible characters, but not otherwise, so a dash isn't a hyphen. I, i, İ and ı are one letter, even under another accent, and other accents matter. An assembly lists each supplier's part once, and has at most 500.
- A name, a part number or a reason for a withdrawal that has only spaces and invisible characters is refused as an empty one is. One that's already saved stays, and stops no other change, but a form that holds it can't be saved until it's corrected.
- A team can keep up to 200 assemblies. One that already has more can work on them all, but can't add another until it's under 200.
- An assembly's costs are all in one currency, to four decimal places. Changing the currency converts nothing. In an import a point is always a decimal point, so 1.250 is never 1250.
- Two statements for a part are twins if they have the same country and dates, whatever their references. To correct one, withdraw it and record it again.
- When several lists are equally short, the one with the costliest parts is shown. Of parts that cost the same, it takes the one that was listed first.
- An assembly that's Not yet proven also shows the fewest suppliers who could settle it, if each declared all its owed parts there local. The greatest owed cost comes first, and a tie goes to the supplier whose first owed part is listed first. "Try without" leaves out a whole supplier, and neither list's trial affects the other.
- The fewest statements and the fewest suppliers each start with their first 10 rows. A longer list ends in a button that counts it as it now stands, and shows all of it or the first 10 again. Each stays open or folded by itself until the person leaves or reloads the screen, even if the list gets short or goes away for a while.
- The worklist's "Fewest suppliers" tab lists an owed part if its supplier is among the fewest for some assembly that lacks it, and marks those assemblies. The other tabs mark by the fewest statements.
- With ten full teams, 30,000 parts and 24 statements for each, the overview and each tab of the worklist open within 10 seconds, whatever the shipping dates.
- The worklist leads with what has yet to ship, soonest first, and then has what's past its date, most recent first. That orders the assemblies beside a part, and a part or a supplier goes by its first assembly.
- A page of the worklist has up to 10 suppliers and 1,000 lines, with a line for each assembly beside each part. A longer card goes on to the next page, and a request or a letter that's begun from it has just the parts on its page.
- A search for a supplier or a part number ignores all that matching does, in what's typed and in what's saved, and accents too. Where those disagree, rule 26 comes first, so a Greek ᾳ is found as αι and an Armenian և as եւ.
- The parts' Supplier filter offers each supplier once, as its first listed part spells it. Each row keeps its own spelling.
- The part form suggests the first 50 suppliers that contain what's been typed, from the assemblies that the person can see.
- The register says "Expires soon" from 60 days before a statement's expiry date.
- The app sends nothing to suppliers. An analyst marks a statement as asked for, and any statement that's then recorded for that part clears the mark. A part that an earlier release marked under several spellings shows the latest date.
- An import adds new parts and updates those that are listed, and removes none. A sheet with no Description column leaves their descriptions, while a blank cell clears one. Rows of empty cells are skipped, and still count in line numbers. If any row is wrong, nothing is saved.
- In an import or a letter, a cell with only tabs or no-break spaces before a quote is refused, as one with spaces there is.
- A quote that seems to join rows is reported unless a row above it is refused first. One that's never closed is reported as that.
- A download has a ' before each part number with a digit in it, so that a spreadsheet won't turn it into a date or a number. An import takes that off.
- A verdict is Passes, Not yet proven (the best possible share reaches the target) or Out of reach. There's none without both parts and a target.
- Verdicts aren't frozen. Recording or withdrawing a statement, or editing a region, changes them at once, even for a date that has passed.
- No two teams or regions have the same name. Either can be renamed.

## Other rules for carrying a price
- "Edit the part" has a box for using its unit cost in the team's other assemblies too, which is clear each time the form opens. Saving with it ticked carries the saved cost, even if that wasn't edited.
- The cost goes to the other assemblies of this assembly's team that have its currency and aren't locked, whatever the part cost there. It doesn't go to the person's other teams.
- The part is found by its supplier and part number as they've just been saved, and is added to no assembly.
- One that already has that cost isn't changed or counted, so an import or a deletion that someone has open there isn't stopped.
- If someone else changes the part just as a price is being carried, nothing is saved, and the next press of Save asks what to keep.
- If there's too much to save at once, the form says so, and even the part that was edited isn't saved.

## Other rules for letters
- A letter has a supplier, dates, a reference and 1 to 1,000 lines, and each line becomes an ordinary statement. One that was recorded singly, or before there were letters, belongs to none.
- Lines are pasted or loaded under the headings Part number and Country. Empty rows are skipped. A line with no country takes the whole letter's, and with neither it can't be read.
- A line's country has one of the spellings that README.md gives. Any other is refused, with the advice that a two-letter code will do, and is never guessed at.
- A row has a cell for each heading, or else just a part number, wherever that heading is. Any other is refused, since its country could be in the wrong column.
- A row that the headings' separator doesn't split is split at any tabs outside quotes, and then needs a cell for each heading. So until a row has had that separator, a quote after a tab is taken to start a cell. The form's count and its check for typos read it the same way.
- A line's number is its line in what was pasted, counting the headings and empty rows, as in an import.
- A letter is refused at the first row that can't be split into the right cells, or else at the first whose part number or country can't be read. It's also refused if lines repeat a part, or twin or contradict a statement on file, and that refusal names up to 20 of them and counts the rest. Of lines that repeat a part, the later ones are named.
- The form counts the lines, and points out those that no assembly lists from that supplier. They're still accepted. A row that mixes tabs with another separator is counted, but isn't pointed out, since it will be refused.
- Letters are listed newest first. Each word of a search has to be in a letter's supplier, its reference or one of its part numbers, even a withdrawn line's.
- Withdrawing a letter withdraws its remaining lines and no other statement. A line that was withdrawn alone keeps its own analyst, time and reason. A letter with no lines left is withdrawn, and can't be withdrawn again or renewed.
- Renewing starts a new letter with the old one's supplier and remaining lines, from the day after its expiry. The old one is left alone.
- When the form writes out a part number that has a line break, and a comma or a tab, it puts a space for the break. That's the same part, and doesn't seem to join rows.
