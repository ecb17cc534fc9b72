# Write the Gate Rules

A web app for a rubble crushing yard. The manager describes practice loads, and gives each a private verdict: accept, sort or refuse. Each trainee writes an ordered checklist for the gate and runs it, and is shown one load that it gets wrong, until there are none. The manager sees every version, and how many examples each trainee needed.

A checklist can pass and still be wrong about a mix of features that no load has. So the manager can save the yard's own rules, see those gaps in each pass, add them as loads, and start a new round with them. A round that was started by mistake can be taken back, from the exercise's **More** menu, until a trainee runs a checklist in it. NOTES.md has the rules.

## Starting it

    ADMIN_EMAIL=you@example.com ADMIN_PASSWORD=a-long-password \
      SMTP=log SITE_URL=http://127.0.0.1:8081 stet run --watch

Open http://127.0.0.1:8081, sign in with those, press **Add the sample**, and open it to trainees. People come in by invitation alone, so to add a trainee:

1. Under **People**, enter their name and email address, and press **Invite**.
2. No mail is set up, so `SMTP=log` prints the invitation in the terminal. Copy the link that has `/reset#` in it, without its quotes.
3. Open that link in another browser, choose a password, and sign in with it.

The server also starts with no settings, but then has no manager, and nobody can be invited.

An admin makes other people managers, under People. Any admin can demote or disable another. `stet test` runs the tests. It and `stet run --watch` need Node 22.15 or later.

## When a sign-in ends

Opening a page is use, and so is a key press, click or touch in any of the app's tabs in that browser. Scrolling and moving the pointer aren't.

| After the last use | |
|-|-|
| 24 minutes | The sign-in lasts at least this long. |
| About 25 minutes | The server ends it, if its tabs were closed at once. |
| About 35 minutes | The server ends it, if a tab stayed open. Open screens are hidden, and ask for a sign-in. |
| 40 minutes | A screen that hasn't heard that, because it's offline or behind another tab, hides itself. |

The server waits 25 minutes from the last report of use, and a tab repeats its report every minute for 10. So a sign-in can end sooner if no report gets through, as in a long outage, or if the server crashes within a minute of a closed tab's last one. No sign-in lasts over 30 days. The times are in share/idle.stet.

## What's proved

These are proved of the rules and the server. That a screen hands them the right data, and shows their answers, is only tested.

**Judging** (share/gate.stet, judging.stet and passing.stet)
- The first matching rule decides a load, and a load with no match is refused.
- The judge passes a checklist just when it gets every load right. Otherwise it picks a load that the checklist gets wrong, and a wrongly accepted one if there is any. Among those that are as urgent, it prefers one that's been seen, and then the first in its list. That the list is in the order of adding is only tested.
- A load is marked right just when the checklist gives the manager's verdict, and wrongly accepted just when the checklist accepts it and the manager doesn't. A version gets the mark of the load that it revealed.
- There's a checklist that a trainee may run and that passes, so long as the loads are within the limits, use only the exercise's features and don't contradict one another, and no two features have the same name. That their names differ, and don't read alike, is only tested.
- If the editor says that a rule is never reached, an earlier rule does match all its loads.

**Sending a checklist** (site/src/lines.stet). The function that makes a checklist from an editor's rules refuses just when one has words that aren't picked, and otherwise gives every rule as it's written. That Run and Save go through it, and that the refusal names the first such rule, is only tested.

**A trainee's figures** (share/progress.stet)
- The examples are the different loads that were revealed, in any round, before the first pass of the current one, or all of them until there is one. The status and the shortest pass go by the current round. The count of versions and "Passed round N" are right too.
- That the results and the cards work these out for the right trainee and round is only tested, as is the count of trainees who passed.

**Gaps** (share/gaps.stet)
- A checklist has no gaps just when it agrees with the yard's rules on every mix of the features. It has none wrongly accepted just when the yard accepts every mix that it does.
- The list has every mix on which they differ and no other, each with both verdicts, and wrongly accepted ones come first.
- The rest of the order, the counts above 0, and that the results use the latest pass are only tested.

**Saved data** (src/state.stet). No call can break these, and each is checked on every save as well:
- Only a manager changes an exercise, its loads or its yard's rules.
- Features change only in a draft. Once an exercise is opened, its loads in play change only when a round starts or is taken back, or it's put back to draft.
- An exercise in which anyone has run a checklist is never a draft again. Finding out whether anyone has is only tested.
- Rounds start one at a time, in an open exercise, and a load that comes into play is saved under its round. That a new round puts every waiting load in play, unchanged, is only tested, and so is looking up a load's round.
- Rounds are taken back one at a time, and never round 1 or one in which anyone has run a checklist. All of that round's loads then wait, unchanged, and no other load leaves play.
- The yard's rules get every load in play right, whenever an exercise is opened, a round starts, or they're saved in an opened exercise. Looking them up for that check is only tested.
- A trainee saves only their own next version, in an open exercise. No version is changed or removed.
- A version is of the current round, and reveals just the load that the judge picks from all the loads in play, given all that its trainee's earlier versions revealed.

**A run** (src/practice.stet) is accepted just when it comes from a trainee who has runs left in an open exercise, differs from their last or is in a later round, and has rules that ask only about the exercise's features, each at most once. It's then saved just as it was sent.

**Taking back a round** (src/stages.stet) goes back just one. It loses no load, leaves the earlier rounds' loads in play, and keeps the stage and the yard's rules. That it's accepted whenever it should be, that it's refused on a stale screen, and the order of the waiting loads are only tested.

**Joining** (src/account.stet and main.stet). A call to join is always refused, and never reaches the library's sign-up by a mailed code. The compiler checks that only one function calls the library's `invite`, and that takes a manager or an admin. That no other export adds an account is only tested.

**What a trainee is sent** (src/secrecy.stet and access.stet)
- Their first screen, an exercise's screen and a run's refusal hold no load but those in their own versions. They're the same whatever the other loads and the yard's rules are, and whatever other trainees have run.
- A run tells them only the load that it reveals, or that there's none. So it doesn't say how many loads there are, or how many were wrong. Waiting loads, the yard's rules and other trainees make no difference to it.
- When a round starts or is taken back, all that changes in what they're sent of the exercise is the round's number. Their status and figures follow from that.
- The functions that pick a trainee's exercises give every open and closed one, and no draft. The function that reads versions refuses all but their author and the managers.
- The compiler checks that only six functions in src/access.stet and the store's rules can look inside a saved load, a version or the yard's rules, and that only a run can call the judge.

Those claims compare the replies of `home.cards`, `practice.sheet` and `practice.run`, which are the only exports for trainees that read loads or versions. They say nothing of a call that panics, or of how long a reply takes, and a run does take a little longer with more loads. All the proofs take the server library's word for who is calling and for how rows are stored.

## What's checked on every save, and not proved

An exercise meets the conditions for being passed when it's opened, and when a round starts. Only a manager sets someone else's name.

## What's only tested

- **The whole game,** against a plain model in src/model.tests: which runs are accepted, which load each reveals, when a round may start or be taken back or the yard's rules be saved, and the manager's results, with loads that are entered twice.
- **That no other route leaks.** Scenes are played in two worlds that differ in a hidden load, the number of loads, the yard's rules, a waiting load, what a round added, a draft or another trainee's runs, and every reply is compared. Another test lists the exports that visitors and trainees can call.
- **Everything that the page draws.** That includes the manager's score for a version using its round's loads, Try it agreeing with a real run, features that change under an open form, presses that could lose someone's work, a second trainee signing in on the same browser, a screen that's left open for five days, and a session that ends under one.
- **The editor.** Drawn steps check that what's run or saved is what's on the screen. Which feature Enter picks, the mark on an unfinished rule, and a version's "New", "Moved" and "Removed" are tested too.
- **That unsaved work stays** through a mailed link, a copy, and another manager opening the draft. The compiler checks that only the layout, which has Sign out, calls the function that erases a trainee's edits.
- **When a sign-in ends:** each kind of use, what a page does by itself, outages, what's hidden, and whose edits come back. That a screen hides as soon as its computer wakes was only tried by hand.
- That a copy, or an exercise put back to draft, keeps every load and the yard's rules, and that those follow a renamed feature. That data from before there were rounds opens as round 1 was only tried by hand.
- Invitations and their withdrawal, accounts from when anyone could join, roles, the wording of refusals, stale screens, races, lost replies, crashes and restarts. test/largest.py runs the largest allowed exercise, with 60 rounds, through the built server, and takes them back down to round 1.

## Where things are

- share/ has the rules of the game, which both sides use. Start at gate.stet and judging.stet.
- src/ is the server. state.stet has the saved data and its rules, and access.stet says who may see what. The tests of the screens are here too, since they run against the real server.
- site/ is the page, which starts in site/src/app.stet.

The page uses Stet's look, data tables, sortable list, combobox, tabs, menus, dialogs and toasts. It leaves out the combobox's MultiSelect, which can't be given its text, so a rule's unpicked words couldn't be put back after a reload. site/src/condition_picker.stet draws the chips instead. It leaves out extra/diff_view, which repeated a version's rules and called them paragraphs, so changes are marked in the list itself. It leaves out extra/undo, since any version can be put back in the editor. People is the starter's own list.

## Putting it online
Stet's pages are experimental, and `stet doc KNOWN.pages` lists their known bugs.

For a hosting service, run `stet release --verify --target x86_64-linux-gnu` and then `stet deploy docker`, which adds a Dockerfile and out/backup. Ship everything in out/, and give it these settings. `stet doc DEPLOY BACKUPS` has the rest.
- HOST=0.0.0.0 serves other machines, and PORT is 8080 by default. HOSTS lists the names that people call it by, separated by commas, such as notes.example.com or a router's nas.lan or nas.fritz.box. The server refuses any other, apart from an address or a local name such as localhost.
- STET_BEHIND_PROXY=https says that a proxy in front of it handles TLS. With no proxy, as on a local network, set it to `none`. Passwords and cookies then travel unencrypted.
- DATA is the folder that it saves in, which has to be on a disk that lasts. After the first start, set DATA_THERE=1, so that it won't start empty if that disk is missing. Back it up with `out/backup --from FOLDER --to NEW_FOLDER`, and never with cp.
- ADMIN_EMAIL and ADMIN_PASSWORD add an admin. Use an address that's yours, since its mail can reset the password. If no admin can sign in, a new address adds another.
- SMTP is the mail relay's HOST:PORT, and SMTP_LOGIN is user:password@HOST if it needs a login. MAIL_FROM is the sender's address, and SITE_URL is where a mail's links lead. Nobody can be invited without mail, so set these.
