# Write the Gate Rules

A web app for a rubble crushing yard. The manager describes practice loads, and gives each a private verdict: accept, sort or refuse. Each trainee writes an ordered checklist for the gate and runs it, and is shown one load that it gets wrong, until there are none. The manager sees every version, and how many examples each trainee needed. NOTES.md has the rules.

## Starting it

    ADMIN_EMAIL=you@example.com ADMIN_PASSWORD=a-long-password stet run --watch

Open http://127.0.0.1:8081, sign in with those, press **Add the sample**, and open it to trainees. To be a trainee, create an account in another browser. Its code is printed, since no mail is set up. The server also starts with no settings, but then has no manager.

An admin makes other people managers, under People. Any admin can demote or disable another. `stet test` runs the tests. It and `stet run --watch` need Node 22.15 or later.

## What's proved

- The first matching rule decides a load, and a load with no match is refused.
- The judge passes a checklist just when it gets every load right. Otherwise it picks a load that the checklist gets wrong, and a wrongly accepted one if there is any. It prefers one that's been seen to a new one that's as urgent.
- If an exercise's loads are within the limits, use only its features and don't contradict one another, some checklist within the limits passes.
- "Examples needed" counts each load in the versions before the first pass once, and no others.
- When a rule is found to be never reached, an earlier rule does match all its loads.
- No call can break these: only a manager changes an exercise or its loads, and the loads and features only in a draft; an exercise that's been started is never a draft again; a trainee saves only their own next version, in an open exercise; and no version is changed or removed.
- What a trainee is sent for an exercise's screen, and the figures on their first screen, don't depend on the table of loads. The function that reads versions refuses all but their author and the managers. The compiler checks that only it, two others in src/access.stet and the store's rules can look inside a saved load or version.

Two rules are checked on every save, and not proved: that an exercise which is opened meets the conditions for being passed, and that a version holds a most urgent mistake, or none just when it passes.

## What's only tested

Everything that the page draws, and all of accounts and roles. That a run is given the right loads as already seen, and that ties go to the oldest. That a trainee is sent nothing else of a hidden load or of another trainee's work: each is played in two worlds, and every reply is compared. The manager's results, the wording of refusals, stale screens, races, lost replies, crashes and restarts. test/largest.py runs the largest allowed exercise through the built server.

## Where things are

- share/ has the rules of the game, which both sides use. Start at gate.stet and judging.stet.
- src/ is the server. state.stet has the saved data and its rules, and access.stet says who may see what. The tests of the screens are here too, since they run against the real server.
- site/ is the page, which starts in site/src/app.stet.

The page uses Stet's look, data tables, sortable list, multi-select, tabs, menus, dialogs and toasts. It leaves out extra/diff_view, which repeated a version's rules and called them paragraphs, so changes are marked in the list itself. It leaves out extra/undo, since any version can be put back in the editor. People is the starter's own list.

## Putting it online
Stet's pages are experimental, and `stet doc KNOWN.pages` lists their known bugs.

For a hosting service, run `stet release --verify --target x86_64-linux-gnu` and then `stet deploy docker`, which adds a Dockerfile and out/backup. Ship everything in out/, and give it these settings. `stet doc DEPLOY BACKUPS` has the rest.
- HOST=0.0.0.0 serves other machines, and PORT is 8080 by default. HOSTS lists the names that people call it by, separated by commas, such as notes.example.com or a router's nas.lan or nas.fritz.box. The server refuses any other, apart from an address or a local name such as localhost.
- STET_BEHIND_PROXY=https says that a proxy in front of it handles TLS. With no proxy, as on a local network, set it to `none`. Passwords and cookies then travel unencrypted.
- DATA is the folder that it saves in, which has to be on a disk that lasts. After the first start, set DATA_THERE=1, so that it won't start empty if that disk is missing. Back it up with `out/backup --from FOLDER --to NEW_FOLDER`, and never with cp.
- ADMIN_EMAIL and ADMIN_PASSWORD add an admin. Use an address that's yours, since its mail can reset the password. If no admin can sign in, a new address adds another.
- SMTP is the mail relay's HOST:PORT, and SMTP_LOGIN is user:password@HOST if it needs a login. MAIL_FROM is the sender's address, and SITE_URL is where a mail's links lead.
