# Write the Gate Rules

This web app teaches trainees at a rubble crushing yard what to do with each load that comes to the gate. The manager describes practice loads by their features, such as wood or missing paperwork, and gives each a private verdict: accept, sort or refuse. Each trainee writes an ordered checklist of rules and runs it. The app shows them one load that it gets wrong, and they mend it and run it again, until it passes. The manager sees every version, and how many examples each trainee needed.

## A first exercise

You need Stet, and Node 22.15 or later. Start the server from this folder:

    ADMIN_EMAIL=you@example.com ADMIN_PASSWORD=a-long-password \
      SMTP=log SITE_URL=http://127.0.0.1:8081 stet run --watch

It saves its data in the folder data/. Without those settings it still starts, but has no manager, so nobody can be invited.

**As the manager, open an exercise and invite a trainee.**

1. Once the terminal says "Open http://127.0.0.1:8081", go there, and sign in as `you@example.com` with the password `a-long-password`.
2. Press **Add the sample**, which makes a draft with 18 loads. Press **Open to trainees**, and then **Open it**.
3. Under **People**, enter the name `Ann` and the email address `ann@example.com`, and press **Invite**.
4. `SMTP=log` prints the invitation in the terminal, in place of mailing it. Copy the link that has `/reset#` in it, without its quotes.

**As Ann, write a checklist.** Use another browser or a private window, so that the manager stays signed in.

5. Open the link, enter a password such as `a-long-password`, and press **Set password**. Press **Sign in with it**, and sign in as `ann@example.com`.
6. Choose **First week on the gate**, and press **Add a rule**. Leave its features empty, so that it matches any load, and change its verdict to **Accept**.
7. Press **Run the checklist**. Ann is shown **Loft conversion**, which was wrongly accepted by rule 1. The manager's verdict is Sort, because "Timber has to be picked out first."
8. Type `wood` in rule 1, press Enter, and change its verdict to **Sort**. Add a second rule that accepts any load, and run the checklist again.
9. Ann is now shown **Unmarked tipper**, which was wrongly accepted by rule 2. Under the loads that she's been shown, she reads "As it stands, the checklist gets 1 of 2 right."

**As the manager, read the results.**

10. Go to **Exercises**, and choose **First week on the gate**. Under **Trainees**, Ann is "Working on it", with 2 examples so far and 2 versions. Choose her name to read each version, with every load that it got wrong.

## How the game goes on

The first rule that matches a load decides it, and a load with no match is refused. A load is *wrongly accepted* if the checklist accepts it and the manager would sort or refuse it, and such a load is revealed ahead of other mistakes. Among mistakes that are as urgent, one that the trainee has seen in any round comes first, and then the one that was added first. Each run is saved as a *version*, but the same checklist can't be run twice in a row in one round.

A checklist can pass and still be wrong about a mix of features that no load has. So the manager can save the *yard's rules*, see those *gaps* in each pass, add them as loads, and start a new *round* with them. A round that was started by mistake can be taken back from the exercise's **More** menu, until a trainee runs a checklist in it.

"Passed" and "Shortest pass" go by the current round. "Examples needed" counts the different loads that a trainee was shown, in any round, before their first pass of the current one. NOTES.md has the rest of the rules.

## Accounts and sign-ins

People come in by invitation alone. An admin makes other people managers, under **People**, and any admin can demote or disable another.

A sign-in ends when it's left unused. Opening a page is use, and so is a key press, click or touch in any of the app's tabs in that browser. Scrolling and moving the pointer aren't.

| After the last use | |
|-|-|
| 24 minutes | The sign-in lasts at least this long. |
| About 25 minutes | The server ends it, if its tabs were closed at once. |
| About 35 minutes | The server ends it, if a tab stayed open. Open screens are hidden, and ask for a sign-in. |
| 40 minutes | A screen that hasn't heard that, because it's offline or behind another tab, hides itself. |

The server waits 25 minutes from the last report of use, and a tab repeats its report every minute for 10. So a sign-in can end sooner if no report gets through, as in a long outage, or if the server crashes within a minute of a closed tab's last one. No sign-in lasts over 30 days. The times are in share/idle.stet.

## What's proved, and what's only tested

`stet prove` checks the proofs, which cover every input. `stet test` runs the tests, which cover the inputs that they try. `sh .ci/run` does both in full, and takes about ten minutes.

In short, the judging, a trainee's figures, the gaps, most rules about saved data, and what a trainee is sent are proved, with the exceptions below. Everything that the page draws is only tested, and so is whether a screen hands those functions the right data. All the proofs take the server library's word for who is calling and for how rows are stored, and they say nothing of a call that panics.

### Judging

These are proved in share/gate.stet, judging.stet, passing.stet and progress.stet:
- The first matching rule decides a load, and a load with no match is refused.
- A checklist passes just when it gets every load right. Otherwise the judge picks a load that it gets wrong, and a wrongly accepted one if there is any. Among those that are as urgent, it prefers one that's been seen, and then the first in its list.
- A load is marked right just when the checklist gives the manager's verdict, and wrongly accepted just when the checklist accepts it and the manager doesn't. A version gets the mark of the load that it revealed.
- Some checklist that a trainee may run passes, so long as the loads are within the limits, use only the exercise's features and don't contradict one another, and no two features have the same name.
- A rule that's found to be never reached does have an earlier one that matches all its loads.

It's only tested that the judge's list is in the order of adding, and that features' names differ and don't read alike.

### Figures and gaps

These are proved in share/progress.stet and gaps.stet:
- A trainee's status, count of versions, shortest pass and "Passed round N" are right. So is their count of examples, which until they pass the round is all the different loads that they've been shown.
- A checklist has no gaps just when it agrees with the yard's rules on every mix of the features. It has none wrongly accepted just when the yard accepts every mix that it does.
- The list of gaps has every mix on which the two differ and no other, each with both verdicts, and wrongly accepted ones come first.

It's only tested that the results and the cards use the right trainee, round and latest pass. So are the count of trainees who passed, any count of gaps above 0, and the rest of the gaps' order.

### Runs

These are proved in site/src/lines.stet, src/practice.stet and src/state/rules.stet:
- The function that makes a checklist from an editor refuses just when a rule has words that aren't picked. Otherwise it gives every rule as it's written.
- A run is accepted just when a trainee has runs left in an open exercise, it differs from their last or is in a later round, and each rule asks only about the exercise's features, each at most once. It's then saved just as it was sent.
- A trainee saves only their own next version, in an open exercise. No version is changed or removed.
- A version is of the current round. It reveals just the load that the judge picks from all the loads in play, given all that its trainee's earlier versions revealed.

It's only tested that Run and Save go through that first function, and that its refusal names the first unfinished rule.

### Exercises and rounds

These are proved in src/state/rules.stet and src/stages.stet:
- Only a manager changes an exercise, its loads or its yard's rules.
- Features change only in a draft. Once an exercise is opened, its loads in play change only when a round starts or is taken back, or it's put back to draft.
- An exercise in which anyone has run a checklist is never a draft again.
- Rounds start one at a time, in an open exercise, and a load that comes into play is saved under its round.
- Rounds are taken back one at a time, and never round 1 or one in which anyone has run a checklist. All of that round's loads then wait, unchanged. No load is lost, no other leaves play, and the stage and the yard's rules stay.
- The yard's rules get every load in play right, whenever an exercise is opened, a round starts, or they're saved in an opened exercise.

The rules in src/state/rules.stet are checked on every save as well. Two more are checked that way, and aren't proved: an exercise meets the conditions for being passed when it's opened or a round starts, and only a manager sets someone else's name.

Three lookups that those proofs rely on are only tested: whether anyone has started an exercise, a load's round, and the yard's rules. It's also only tested that a new round puts every waiting load in play unchanged, and that taking one back is accepted whenever it should be, is refused on a stale screen, and keeps the loads' order.

### What a trainee is sent, and who gets in

These are proved in src/secrecy.stet, access.stet and account.stet:
- A trainee's first screen, an exercise's screen and a run's refusal hold no load but those in their own versions. They're the same whatever the other loads and the yard's rules are, and whatever other trainees have run.
- A run tells them only the load that it reveals, or that there's none. So it doesn't say how many loads there are, or how many were wrong. Waiting loads, the yard's rules and other trainees make no difference to it.
- When a round starts or is taken back, all that changes in what they're sent of the exercise is the round's number. Their status and figures follow from that.
- The functions that pick a trainee's exercises give every open and closed one, and no draft. The function that reads versions refuses all but their author and the managers.
- A call to join is always refused, and never reaches the library's sign-up by a mailed code.

The compiler checks that only the store's rules and six functions in src/access.stet can look inside a saved load, a version or the yard's rules, and that only a run can call the judge. It also checks that only one function calls the library's `invite`, and that one takes a manager or an admin.

The proofs about secrets compare the replies of `home.cards`, `practice.sheet` and `practice.run`, which are the only exports for trainees that read loads or versions. They don't cover how long a reply takes, and a run does take a little longer with more loads.

It's only tested that no other route leaks, and that no other export adds an account. For that, scenes are played in two worlds that differ in one secret, and every reply is compared. Another test lists the exports that visitors and trainees can call.

### What else is only tested

- **The whole game** is played against a plain model in src/model.tests, which covers runs, reveals, rounds, the yard's rules and the manager's results.
- **Each screen** is tested against the real server, including the example above. That covers a version's score and marks, Try it agreeing with a real run, and features that change under an open form.
- **The editor** is given drawn steps, to check that what's run or saved is what's on the screen. Other tests cover what Enter picks, and the mark on an unfinished rule.
- **Unsaved work** is tested through stray presses, a mailed link, a copy, and another manager opening the draft. The compiler checks that only the layout, which has Sign out, calls the function that erases a trainee's edits.
- **The end of a sign-in** is tested with each kind of use, outages, shared browsers, and a screen that's left open for five days.
- **Copies and drafts** are tested to keep every load and the yard's rules, and to follow a renamed feature.
- **Accounts and mishaps** are tested too: invitations, roles, accounts from when anyone could join, the wording of refusals, stale screens, races, lost replies, crashes and restarts.
- **The largest allowed exercise** is run through the built server by test/largest.py, up to round 60 and back.

Two things were only tried by hand: that a screen hides as soon as its computer wakes, and that data from before there were rounds opens as round 1.

## Where things are

- share/ has the rules of the game, which both sides use. Start at gate.stet and judging.stet.
- src/ is the server. state.stet has the saved types, and state/ has the code that reads them, writes them and checks each change. access.stet says who may see what.
- site/ is the page, which starts in site/src/app.stet. A trainee works in practice_screen.stet, and a manager in manage_screen.stet.
- The tests of the screens are in src/, since they run against the real server. The helpers that they share are in src/helpers/.

The page uses Stet's look, data tables, sortable list, combobox, tabs, menus, dialogs and toasts. It leaves out the combobox's MultiSelect, which can't be given its text, so a rule's unpicked words couldn't be put back after a reload. site/src/condition_picker.stet draws the chips instead. It leaves out extra/diff_view, which repeated a version's rules and called them paragraphs, so changes are marked in the list itself. It leaves out extra/undo, since any version can be put back in the editor. People is the starter's own list.

## Putting it online
Stet's pages are experimental, and `stet doc KNOWN.pages` lists their known bugs.

For a hosting service, run `stet release --verify --target x86_64-linux-gnu` and then `stet deploy docker`, which adds a Dockerfile and out/backup. Ship everything in out/, and give it these settings. `stet doc DEPLOY BACKUPS` has the rest.
- HOST=0.0.0.0 serves other machines, and PORT is 8080 by default. HOSTS lists the names that people call it by, separated by commas, such as notes.example.com or a router's nas.lan or nas.fritz.box. The server refuses any other, apart from an address or a local name such as localhost.
- STET_BEHIND_PROXY=https says that a proxy in front of it handles TLS. With no proxy, as on a local network, set it to `none`. Passwords and cookies then travel unencrypted.
- DATA is the folder that it saves in, which has to be on a disk that lasts. After the first start, set DATA_THERE=1, so that it won't start empty if that disk is missing. Back it up with `out/backup --from FOLDER --to NEW_FOLDER`, and never with cp.
- ADMIN_EMAIL and ADMIN_PASSWORD add an admin. Use an address that's yours, since its mail can reset the password. If no admin can sign in, a new address adds another.
- SMTP is the mail relay's HOST:PORT, and SMTP_LOGIN is user:password@HOST if it needs a login. MAIL_FROM is the sender's address, and SITE_URL is where a mail's links lead. Nobody can be invited without mail, so set these.
