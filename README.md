# Declarations Still Owed

A carmaker's portal for local content. Product teams list an assembly's parts and costs, or import them from a spreadsheet. Origin analysts set its target and record suppliers' statements of origin. Each team sees its proven share, its best possible share, a verdict for its shipping date, and the fewest missing statements that could settle it. Analysts get a worklist of what each supplier still owes.

[NOTES.md](NOTES.md) has the open questions, the rules, and who may do what.

## Starting it
    ADMIN_EMAIL=you@example.com ADMIN_PASSWORD=a-long-password stet run --watch

Open http://127.0.0.1:8081 and sign in. Invite an analyst and a team member under People, and put the member on a team under Teams. Their invitation links are printed in the terminal. Admins can demote or disable each other.

`stet prove` checks the proofs, and `stet test --scripts` runs the tests. Those need Node 22.15 or later, Chromium and Python 3.

## What's proved
- An assembly passes exactly when the parts that have a statement in force, naming a country in the region, reach the target with no rounding. A missing, expired, future or withdrawn statement never counts. Finding the statements, the region and the date for an assembly is only tested.
- Given each part's cost and standing, the statements that are picked would reach the target, and no fewer would. There's no list only when all of them together fall short.
- Rounding a share for display never moves it across the target.
- Whatever call is made, only an analyst records or withdraws a statement, sets a target or defines a region. Only its team changes an assembly, and only an admin changes a team. A statement is never erased, and its one possible change is to be withdrawn.
- A call can look inside a saved assembly only through one function, which lets in just its team and the analysts. That it's told the real caller, and that no reply leaks a copy, are only tested.

## What's only tested
Everything else. That includes all that the page shows, how names are matched, the worklist, the register, imports, how far a shipping date can slip, and what happens with stale screens, races, lost replies and restarts. That no assembly is backdated or lists a part twice is checked on every change.

## Reading the code
- The arithmetic is in share/content.stet and share/fewest.stet. src/evidence.stet says when a statement counts, and src/assessment.stet puts those together.
- src/state.stet has the saved data, src/rules.stet its rules, and src/access.stet who may see it. Most other files in src/ export what the screens in site/src/ call.
- src/plant.tests sets up the seat whose figures the page tests in src/scenes/ read back.

The page uses Stet's look, tables, dialogs, menus, tabs, toasts, comboboxes and file button. It leaves out the table's editable `grid`, since a form can show two people's conflicting edits and ask which to keep. The worklist is cards and not a grouped table, since the server sends it in pages, and a grouped table needs all of its rows.

## Putting it online
Stet's pages are experimental. Run `stet accept` whenever a saved type changes.

For a hosting service, run `stet release --verify --target x86_64-linux-gnu` and then `stet deploy docker`, which adds a Dockerfile and out/backup. Ship everything in out/, and give it these settings. `stet doc DEPLOY BACKUPS` has the rest.
- HOST=0.0.0.0 serves other machines, and PORT is 8080 by default. HOSTS lists the names that people call it by, separated by commas, such as notes.example.com or a router's nas.lan or nas.fritz.box. The server refuses any other, apart from an address or a local name such as localhost.
- STET_BEHIND_PROXY=https says that a proxy in front of it handles TLS. With no proxy, as on a local network, set it to `none`. Passwords and cookies then travel unencrypted.
- DATA is the folder that it saves in, which has to be on a disk that lasts. After the first start, set DATA_THERE=1, so that it won't start empty if that disk is missing. Back it up with `out/backup --from FOLDER --to NEW_FOLDER`, and never with cp.
- ADMIN_EMAIL and ADMIN_PASSWORD add an admin. Use an address that's yours, since its mail can reset the password. If no admin can sign in, a new address adds another.
- SMTP is the mail relay's HOST:PORT, and SMTP_LOGIN is user:password@HOST if it needs a login. MAIL_FROM is the sender's address, and SITE_URL is where a mail's links lead.
