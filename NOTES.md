# Notes

## Open questions
The brief is silent on these. Each has the answer that the app gives today.

- **What does one statement cover?** One part number from one supplier, in every assembly that uses it. A letter that covers five parts is recorded, and counted in "the fewest", as five statements.
- **Expired as of when?** As of the assembly's shipping date, and not today. So a statement that runs out before shipping is already owed, and a verdict doesn't change just because its date has gone by.
- **Can a lapsed statement that named a foreign country still help?** Yes. The part's origin on the shipping date is unknown, so it counts toward the best possible share. The page says what was last declared.
- **Do labor, overhead and parts made in-house count?** Only if they're listed as parts, and then they need a statement like any other. A part is wholly local or not at all.
- **Is an admin an analyst?** No. But admins give out roles and places on teams, their own place too, so they have to be trusted.

## Rules that always hold
1. A part counts as local only if a statement is in force on the shipping date, and names a country in the region. One that's missing, expired, not yet valid or withdrawn never counts.
2. An assembly passes only when its proven share reaches the target, with no rounding.
3. The statements that are listed as the fewest would carry the assembly to its target, and no shorter list would.
4. Only analysts record and withdraw statements, set targets and define regions.
5. A statement is never altered or erased. It can be withdrawn once, and the record says who did each.
6. Only its team and the analysts can see an assembly, its costs or its target, or tell that it exists.
7. Only its team can change an assembly.
8. Only admins decide who is on a team.
9. No two statements on file for a part are twins, or name different countries for the same day.
10. A team is never removed, and nor is a region that a target uses. A target goes with its assembly.

| | Sees | Does |
|-|-|-|
| Team member | Their teams' assemblies, and the statements for the parts in them | Adds assemblies, lists their parts and costs, and sets shipping dates |
| Analyst | Every assembly, statement and region | Defines regions, sets targets, asks suppliers for statements, and records and withdraws them |
| Admin | People and teams | Invites people, gives roles, and puts people on teams |
| Visitor | The sign-in form | Nothing. Accounts are by invitation |

Anyone who is put on a team can also do what its members can.

## Other rules
- A statement is in force on its first day and on its expiry date.
- Shares are shown rounded down, so a near miss never looks like a pass.
- A shipping date can't be set in the past, by the date in UTC, since that could revive an expired statement.
- Suppliers and part numbers match whatever their case, extra spaces and invisible characters, but not otherwise, so a dash isn't a hyphen. An assembly lists each supplier's part once, and has at most 500.
- An assembly's costs are all in one currency, to four decimal places. Changing the currency converts nothing.
- Two statements for a part are twins if they have the same country and dates, whatever their references. To correct one, withdraw it and record it again.
- When several lists are equally short, the one with the costliest parts is shown. Of parts that cost the same, it takes the one that was listed first.
- The register says "Expires soon" from 60 days before a statement's expiry date.
- The app sends nothing to suppliers. An analyst marks a statement as asked for, and any statement that's then recorded for that part clears the mark.
- A team that lists a part sees its statement, and when one was asked for, even if that was for another team. It never sees who else uses the part.
- An import adds new parts and updates those that are listed, and removes none. A sheet with no Description column leaves their descriptions, while a blank cell clears one. If any row is wrong, nothing is saved.
- A download has a ' before each part number with a digit in it, so that a spreadsheet won't turn it into a date or a number. An import takes that off.
- A verdict is Passes, Not yet proven (the best possible share reaches the target) or Out of reach. There's none without both parts and a target.
- Verdicts aren't frozen. Withdrawing a statement or editing a region changes them at once, even for a date that has passed.
- No two teams or regions have the same name. Either can be renamed.
