# Notes

## Open questions
None.

## Rules that always hold

### Who sees and does what
- Someone who isn't signed in sees nothing. Nobody gets an account unless a manager or an admin invited them, or the server's settings name them as an admin. A withdrawn invitation lets nobody in, and an account from when anyone could join works like any other.
- A **trainee** sees the title, briefing and features of each open or closed exercise, their own checklists, and the loads that were revealed to them. They aren't told how many loads there are, or how many they got wrong.
- Nothing that a trainee is sent depends on the yard's rules or a waiting load. Starting a round, or taking one back, tells them only the round's number.
- Only a trainee can save a version, only as themselves, and only in an open exercise.
- Only a **manager** can change an exercise, its loads or its yard's rules, or start or take back a round. Managers share all the exercises, and see every load, verdict, gap and version, and how many examples each trainee needed. They invite and disable trainees.
- An **admin** is a manager who also gives out roles.

### Sign-ins and unrun edits
- In every role, a sign-in and its screens' updates last at least 20 minutes after its last use, up to 30 days. Once a browser has gone unused for 45 minutes, it shows no load, verdict or checklist, and can fetch none, until someone signs in. A screen that updates by itself isn't use, and nor is work in another browser. README.md says what is.
- A trainee's **unrun edits** stay in their browser, where nobody else sees them, until they run them, discard them, agree to replace them with an old version, or choose Sign out. So they outlast a round that starts or is taken back, and a sign-in that ends in any other way.

### How a checklist is judged
- A checklist is never run or saved as anything other than what its editor shows.
- The first rule that matches a load decides it. A load that no rule matches is refused.
- A run tries the checklist on every load in play. It reveals exactly one load that the checklist gets wrong, which is a wrongly accepted one if there is any, or else says that it passed.
- The yard's rules judge no run. A waiting load judges nobody, even in Try it.

### The yard's rules and gaps
- An exercise may have one checklist as its **yard's rules**, within a trainee's limits. They get every load in play right.
- A **gap** is a mix of the exercise's features, from none to all, that a passing version and the present yard's rules decide differently. A pass has no gaps just when it agrees with them on every mix.

### What can be relied on afterward
- A version is never changed or removed, and a trainee's versions are numbered from 1 with no gaps.
- A version belongs to its round for good. All of a round's runs are judged and scored on that round's loads, so nothing later changes an outcome or a score.
- Opening an exercise puts its loads **in play**, as round 1. A load that's added while it's open or closed is **waiting**, until a manager starts the next round. That puts all the waiting loads in play, beside the earlier ones.
- **Taking back** the current round makes its loads wait again, loses none, and leaves the earlier rounds' in play. Every screen and figure then goes by the round before, and the next round reuses the number. It changes neither the stage nor the yard's rules. Round 1 is never taken back, nor is a round in which anyone has run a checklist.
- Otherwise, features and loads in play change only in a draft, and an exercise can't go back to being one once anyone has run a checklist.
- No exercise is opened, and no round is started, that can't be passed.

## Other rules that you'd notice

### Exercises, features and loads
- An exercise has up to 12 features and 60 loads, waiting ones included, and needs one load to be opened. A checklist has up to 60 rules. A trainee has up to 200 versions in an exercise, over all its rounds, and can't be given more.
- The title and briefing can be edited at any stage, but only a draft can be deleted. A closed exercise can be read and reopened, which starts no round.
- A feature's name can't read as another's, or as "no" and another's. Capitals, spacing and invisible characters don't make a name different. Look-alike letters from another alphabet do.
- A feature can't be removed while a load has it or the yard's rules ask about it. Renaming one renames it in both. A load's form that had it ticked keeps the old name, marked as gone, and can be saved once that's unticked.
- Two loads with the same features must have the same verdict, even if one is waiting. Of two that are exactly alike, only the first is ever revealed, so "Trainees shown it" is 0 for the other.
- A waiting load can be edited or removed. A manager's card counts waiting loads apart, and the Loads tab lists them first. Each group is in the order of adding, unless the manager sorts the table.
- A **copy** is a new draft that counts from nothing, so it's the way to correct a load that a run was judged on. Its title ends in " (copy)" if there's room. Like an exercise that's put back to draft, it has the saved yard's rules, and every load, waiting ones too, for its round 1.

### Rounds
- Starting a round needs an open exercise and a waiting load. A round can be taken back in an open or a closed one, and the menu offers that from round 2, even if a trainee's run means that it will be refused.
- Both ask first, and say how many loads will move. Both are refused if anything about the exercise has changed since the manager looked, even if a round was only taken back and started again.
- From round 2, both roles see the round on the exercise, its card and each version. A trainee whose last run was in an earlier round is told to run again, unless the exercise is closed.
- Exercises and versions from before there were rounds are round 1, with no yard's rules.

### Writing a checklist
- A rule asks that a load has some features and lacks others, and matches if all of that is so. A rule that asks nothing matches every load. An empty checklist refuses everything, and can be run, or saved as the yard's rules.
- A rule is **unfinished** while its field holds words that aren't picked, other than spaces, and is marked once the field is left. Running or saving is then refused, naming the first such rule. Try it and the loads under an editor give no result, and no rule is said to be hidden by that one. The words are edits like any other, and are kept, discarded and asked about with the rest.
- In a rule's field, Enter picks a name that's typed in full, whatever its capitals and spacing, or nothing if the rule already asks about that feature. Otherwise it picks the first that has the words.
- While a rule is lifted to be moved, a press on Run or Save only puts it back.
- A checklist that asks about a feature that's been renamed or removed isn't judged or saved, for either role, until that's taken out.
- A manager can try a checklist on any exercise. That saves nothing, and isn't in the results.

### Results
- A trainee who has passed may look for a shorter checklist, which changes neither the pass nor "Examples needed" until the next round. The pass's message warns that the loads they're shown will count then.
- The count of trainees who passed goes by the current round. Someone who only passed earlier is "Working on it", with "Passed round N" for their latest.
- A version is marked with how it differs from the one before, for both roles. Each extra copy of a rule is "New", each copy fewer is "Removed", and one that only changed its place is "Moved".
- The results list everyone who has started, even if they've since left or become a manager, and every other trainee who can sign in, including a former manager. If that's nobody, they point the manager to People.

### The yard's rules and gaps
- A manager can save, replace or clear the yard's rules at any stage, and the sample comes with some. Once the exercise is opened, rules that get a load in play wrong are refused, naming one.
- A draft's load or a waiting one may disagree with the yard's rules. It's marked, and blocks opening or the next round, but not closing or reopening.
- For each passing version, managers see how many gaps it has, how many it wrongly accepts, and the first five. Wrongly accepted ones come first, then fewer features, then the exercise's order of features, as in a dictionary.
- The results give both counts for each trainee's latest pass, even if that was in an earlier round. With no yard's rules they give none, and say how to get them.
- "Add as a load" opens the load form with a gap's features and the yard's verdict. Where a load has that mix, waiting or not, the oldest one's name shows instead.

### A manager's unsaved work
- Unsaved yard's rules aren't kept through a reload, so a manager is asked before leaving the screen with them, or copying the exercise. Saying no makes no copy, and editing them while the copy is made keeps the manager where they are. Signing out in another tab loses them without asking.
- If the yard's rules change under such edits, the manager is shown the new ones and chooses which to keep.
- When another manager opens a draft, a manager's tab and form stay, and a new load waits once it's saved. The one who opens it goes on to Trainees, unless they chose their tab or have a form open.
- If anything has been entered in a dialog, Escape or a click outside it asks before closing it. Cancel doesn't.

### Accounts
- When a sign-in ends, every open screen is hidden, with any dialog or menu, stops updating, and asks for a sign-in. It comes back with its edits for the same person, but a manager's typing may be lost if someone else signs in there first. Someone who works through a long outage is asked only when it's over, and a sign-in from before the idle limit may keep its 30 days.
- After an invitation or a reset, "Sign in with it" ends the sign-in of whoever is in that browser.
- People says "invited" even if the mail failed, or the person was disabled meanwhile. The cure is to invite them again.
