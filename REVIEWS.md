# Reviews

## 2027-01-09, at b6fe746

Two bugs, which each lose unsaved work with no warning. I saw both in Chromium, against the built server. I found no wrong verdict, reveal or figure, no leak, and no loss of saved data.

### Bugs

**1. Copying an exercise throws away unsaved yard's rules, without asking.**
- **Input.** A manager opens an exercise whose yard's rules are [plaster → refuse; wood → sort; any load → accept]. Under **Yard's rules** she adds [steel → accept], and doesn't save. She chooses **More**, and then **Copy to a new draft**.
- **Right answer.** She's asked first, and keeps her edits if she says no. NOTES.md says that managers are "asked before leaving the screen with such edits". A link, Back, a reload and Sign out all do ask.
- **What it did.** It went straight to the copy, which has only the three saved rules. So has the original, after Back. If none were saved yet, all that she wrote is gone.

**2. Accepting an invitation on a shared computer erases the unrun edits of the trainee who was there before.**
- **Input.** Ann adds [steel → sort] to her checklist, doesn't run it, and walks away without signing out. Her tab may be open or closed. Before her sign-in runs out, Cy opens his invitation link in that browser, sets a password, and presses **Sign in with it**. Later Ann signs in there again.
- **Right answer.** Her rule is still in her editor. NOTES.md says that unrun edits "stay in that browser until the trainee signs out", even if "others use it meanwhile", and Ann never signed out. They do stay if Cy comes after her sign-in has run out.
- **What it did.** Her edits were gone. Cy's screen didn't say that anyone was signed in, or that anything would be erased. Ann also loses them if she resets her own password by a mailed link while she's signed in, and presses that button.

### For the owner to decide
- **Should a round be taken back once a trainee has run in it?** NOTES.md asks this already. When I tried it, the chance could be gone in seconds: starting a round tells trainees to run again at once, and one press does that. The menu then still offers "Take back round 2" and says "1 load will wait again", and the refusal comes only after the manager confirms.
- **What should a trainee who has used all 200 runs be told in a new round?** One who had passed becomes "Working on it" for good, and reads "Run your checklist again". The button works, and the run is refused with "Talk it over with the manager", who can't give more. You've settled the limit, so this is only about what they're told.

### What I tried
- **The game,** against a model of my own: 24 random exercises with up to 12 features, 226 runs and 32 take-backs, with the server killed now and then. Every reveal, count of examples and order of loads agreed. So did the page's gaps and scores for 44 passes.
- **Strangers and races.** A visitor and a trainee each made six of the managers' calls. Two take-backs raced a run 60 times. A trainee's open screen was sent nothing as waiting loads were added. A manager tried to withdraw an accepted invitation, and to replace one for an equal.
- **Odd and large input.** Features such as `a, b`, `<b>x</b>`, `__proto__`, "no" and an emoji. The largest exercise, in Chinese characters and in emoji. 200 versions of about 60 rules, whose screens opened in under 2 seconds, and results for 61 trainees.
- **The page.** Double clicks, two tabs, reloads and Back in the middle of an edit, a run while the server was down, and another manager's changes under an open form or question.
- **Sign-ins, in real time.** Three open tabs were hidden after 35 minutes, though the server crashed in between. With the tab closed, the sign-in had ended by 27. The trainees' edits came back.
- **The proofs.** With four slips planted in a scratch copy, `stet prove` still passed, and the tests caught each one. A new round dropped a waiting load, a load's round was misread, one run didn't count as a start, and the yard's rules weren't found. README.md now says that those jobs are only tested.

## 2027-01-09, a second review, at a378f1f

Three more bugs, which I saw in Chromium against the built server. The first puts a wrong count of examples on a trainee's record for good, and the other two are small. I found no leak, and no loss of saved data. The code hasn't changed since the review above, so its two bugs are still open. Small is the ticket's exercise: Bricks (no features, accept), Fence (wood, sort) and Ceiling (plaster, refuse).

### Bugs

**1. A feature that's typed but not picked stays on the screen, and the rule is run without it.**
- **Input.** In Small, Ann writes [wood → sort] and adds a second rule. She types `no plaster` in its field, tabs on to the verdict, and chooses Accept. The rule now reads "For no plaster, Accept", with no warning. She presses **Run the checklist**.
- **Right answer.** The checklist on her screen gets all three loads right, so she passes with 0 examples. Or else the run is held until she picks the feature, or the field stops showing what isn't in the rule.
- **What it did.** It saved [wood → sort; any load → accept] as version 1, emptied the field, and showed her Ceiling, wrongly accepted. She then typed the same words, pressed Enter, and passed, with "Examples needed" at 1. A version is never changed, so that count stays.
- **Also seen** when she left the field by a click, and for a second feature beside one that was picked. The yard's rules lose it too: [steel + `missing paperwork`, typed → refuse] was saved as [steel → refuse], and gaps are counted from those rules.

**2. A manager's load form is closed under her when another manager opens the draft.**
- **Input.** A manager goes to a draft from its card, and presses no tab. She presses **Add a load**, types a name and a reason, ticks wood, and chooses Sort. Another manager opens the exercise to trainees.
- **Right answer.** Her form stays, and the load waits once it's saved. That's what happens if she has pressed another tab and then **Loads** beforehand.
- **What it did.** Her screen jumped to **Trainees**, and the form was gone. A notice quoted the name and the reason, but her ticks and verdict were lost.

**3. A version's changes are marked wrongly when a rule is there twice.**
- **Input.** Ann runs [any load → accept; wood → sort], and is told that rule 2 is never reached. She writes it again at the top, and runs [wood → sort; any load → accept; wood → sort]. Then she removes the last rule, and runs that.
- **Right answer.** Version 2 marks one rule "New", and version 3 marks one "Removed". README.md says that changes are marked in the list.
- **What it did.** Version 2 marks the added rule "Moved", though nothing moved. Version 3 has no mark, as if it were the same as version 2. The manager's screen marks them in the same way.

### For the owner to decide
- **Should signing out in one tab ask about unsaved yard's rules in another?** It throws them away without asking. It does ask in the tab that has them.
- **Should People say when an invitation can't work?** It shows just "invited" when the mail relay refused the address, and when the person was disabled and enabled again. In the second case their link is dead, and "Get a new link" mailed nothing, even ten minutes later.
- **Should a load that's entered twice, exactly alike, be refused?** If Ann was shown Fence in round 1 and a second Fence comes in round 2, "Trainees shown it" is 1 for both, though she hasn't run since.
- **Should Enter pick the feature that was typed in full?** If "treated wood" comes before "wood" in the exercise, typing `wood` and Enter picks "treated wood". The rule does show what was picked.

### What I tried
- **The editor, by real keys and pointer.** Typing and picking features, dragging rules, moving them by keyboard, and a feature that's renamed under a trainee's edits. Edits outlasted a change of password, a slow first load and a killed browser.
- **The managers' screens.** An exercise with no features, bad addresses, sorting and paging the results, a phone's width, Escape and Back in a form, a load that goes into play while it's edited, and a 45-second outage under a save.
- **Accounts.** Odd and repeated addresses, a manager who's demoted or disabled with the loads on screen, two admins who demote each other at once 100 times, restarts with another ADMIN_EMAIL, calls from another site, and Back after an offline sign-out.
- **Mail,** through a relay on this machine that was down at first and refused one address, with the server killed in between. The good invitations arrived once each, and a withdrawn one wasn't sent.
- **Saved data.** Data from c26c2dd, before there were rounds, opened as round 1 with the same results. Going back to that build, a second server on the same folder, and a journal that was cut short were each refused, with the reason.
- **Years of use.** With 40 exercises, 30 trainees and 30,000 versions, a run, the results and the cards each took under 50 ms.
- **Not tried:** `out/backup`, since `stet deploy docker` needs a tool that this machine lacks.
