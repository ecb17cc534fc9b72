# Reviews

## 2027-01-09, at b6fe746

Two bugs, which each lose unsaved work with no warning. I saw both in Chromium, against the built server. I found no wrong verdict, reveal or figure, no leak, and no loss of saved data.

### Bugs

**1. Copying an exercise throws away unsaved yard's rules, without asking.**
- **Input.** A manager opens an exercise whose yard's rules are [plaster → refuse; wood → sort; any load → accept]. Under **Yard's rules** she adds [steel → accept], and doesn't save. She chooses **More**, and then **Copy to a new draft**.
- **Right answer.** She's asked first, and keeps her edits if she says no. NOTES.md says that managers are "asked before leaving the screen with such edits". A link, Back, a reload and Sign out all do ask.
- **What it did.** It went straight to the copy, which has only the three saved rules. So has the original, after Back. If none were saved yet, all that she wrote is gone.

**2. Accepting an invitation on a shared computer erases the unrun edits of the trainee who was there before.**
- **Input.** Ann adds [steel → sort] to her checklist, doesn't run it, and walks away without signing out. Her tab may be open or closed. Before her sign-in runs out, Cy opens his invitation link in that browser, sets a password, and presses **Sign in with it**. Later Ann signs in there again.
- **Right answer.** Her rule is still in her editor. NOTES.md says that unrun edits "stay in that browser until the trainee signs out", even if "others use it meanwhile", and Ann never signed out. They do stay if Cy comes after her sign-in has run out.
- **What it did.** Her edits were gone. Cy's screen didn't say that anyone was signed in, or that anything would be erased. Ann also loses them if she resets her own password by a mailed link while she's signed in, and presses that button.

### For the owner to decide
- **Should a round be taken back once a trainee has run in it?** NOTES.md asks this already. When I tried it, the chance could be gone in seconds: starting a round tells trainees to run again at once, and one press does that. The menu then still offers "Take back round 2" and says "1 load will wait again", and the refusal comes only after the manager confirms.
- **What should a trainee who has used all 200 runs be told in a new round?** One who had passed becomes "Working on it" for good, and reads "Run your checklist again". The button works, and the run is refused with "Talk it over with the manager", who can't give more. You've settled the limit, so this is only about what they're told.

### What I tried
- **The game,** against a model of my own: 24 random exercises with up to 12 features, 226 runs and 32 take-backs, with the server killed now and then. Every reveal, count of examples and order of loads agreed. So did the page's gaps and scores for 44 passes.
- **Strangers and races.** A visitor and a trainee each made six of the managers' calls. Two take-backs raced a run 60 times. A trainee's open screen was sent nothing as waiting loads were added. A manager tried to withdraw an accepted invitation, and to replace one for an equal.
- **Odd and large input.** Features such as `a, b`, `<b>x</b>`, `__proto__`, "no" and an emoji. The largest exercise, in Chinese characters and in emoji. 200 versions of about 60 rules, whose screens opened in under 2 seconds, and results for 61 trainees.
- **The page.** Double clicks, two tabs, reloads and Back in the middle of an edit, a run while the server was down, and another manager's changes under an open form or question.
- **Sign-ins, in real time.** Three open tabs were hidden after 35 minutes, though the server crashed in between. With the tab closed, the sign-in had ended by 27. The trainees' edits came back.
- **The proofs.** With four slips planted in a scratch copy, `stet prove` still passed, and the tests caught each one. A new round dropped a waiting load, a load's round was misread, one run didn't count as a start, and the yard's rules weren't found. README.md now says that those jobs are only tested.
