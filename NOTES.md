# Notes

## Open questions
None.

## Rules that always hold

### Who sees and does what
- A **trainee** sees the open and closed exercises: each one's title, briefing and features. They run checklists in the open ones.
- A trainee sees only their own checklists, and only the loads that were revealed to them. They aren't told how many loads there are, or how many they got wrong.
- Nothing that a trainee is sent depends on the yard's rules or a waiting load. Starting a round, or taking one back, tells them only the round's number.
- A **manager** writes the exercises, sees every load and verdict, the yard's rules and the gaps, and sees each trainee's versions and how many examples they needed. Managers share all the exercises. They invite and disable trainees.
- An **admin** is a manager who also gives out roles.
- Only a manager can change an exercise, its loads or its yard's rules, or start or take back a round. Only a trainee can save a version, and only as themselves.
- Someone who isn't signed in sees nothing.
- Apart from an admin whom the server's settings name, nobody gets an account unless a manager or an admin invited them. A withdrawn invitation lets nobody in. Those who joined by themselves, when that was possible, keep their accounts and their work.

### A sign-in that's left
- Use means opening a page of the app, or a key press, click or touch in any of its tabs in that browser. A screen that updates by itself isn't use, and use in one browser keeps no other signed in.
- A sign-in lasts at least 20 minutes after its last use, and its screens go on updating for that long. That's so for every role, up to the limit of 30 days.
- Once a browser has gone unused for 45 minutes, it shows no load, verdict or checklist, and can fetch none, until someone signs in.
- A trainee's unrun edits stay in that browser until they choose Sign out, and nobody else sees them. So a sign-in that runs out costs them none.

### How a checklist is judged
- A checklist is never run or saved as anything other than what its editor shows.
- The first rule that matches a load decides it. A load that no rule matches is refused.
- A run tries the checklist on every load in play, and belongs to that round for good. It reveals exactly one load that the checklist gets wrong, or says that it passed if there's none.
- If any load is wrongly accepted, the one that's revealed is wrongly accepted.
- The yard's rules judge no run. A waiting load judges nobody, even in Try it.

### The yard's rules and gaps
- An exercise may have one checklist as its **yard's rules**, within a trainee's limits. They get every load in play right.
- A **gap** is a mix of the exercise's features, from none to all, that a passing version and the present yard's rules decide differently. A pass has no gaps just when it agrees with them on every mix.

### What can be relied on afterward
- A version is never changed or removed, and a trainee's versions are numbered from 1 with no gaps.
- All runs in a round are judged on the same loads, and nothing later changes a version's outcome or score. The manager's score for a version uses its round's loads.
- Opening an exercise puts its loads **in play**, as round 1. A load that's added while it's open or closed is **waiting**, until a manager starts the next round. That puts all the waiting loads in play, beside the earlier ones.
- **Taking back** the current round makes the loads that it put in play wait again. It loses no load, and leaves the earlier rounds' loads in play. A round in which anyone has run a checklist is never taken back.
- Apart from that, features and loads in play change only in a draft, and an exercise can't go back to being one once anyone has run a checklist. So to correct a load that a run was judged on, a manager makes a copy, which is a new exercise and counts from nothing.
- No exercise is opened, and no round is started, that can't be passed.
- Nothing is run in an exercise that isn't open.

## Other rules that you'd notice
- A rule asks that a load has some features and lacks others, and matches if all of that is so. A rule that asks nothing matches every load. An empty checklist can be run, and refuses everything.
- A rule is **unfinished** while its field holds words that aren't picked, and spaces alone don't count. Running the checklist or saving the yard's rules is then refused, naming the first such rule, and the words stay. The rule is marked once its field is left, in Try it too.
- Those words are edits like any other, so they're kept, discarded and asked about with the rest. While there are any, Try it and the loads under an editor give no result.
- In a rule's field, Enter picks a name that's typed in full, whatever its capitals and spacing, or nothing if the rule already asks about that feature. Otherwise it picks the first that has the words.
- While a rule is lifted to be moved, a press on Run or Save only puts it back.
- "Wrongly accepted" means that the checklist accepts a load that the manager would sort or refuse.
- Among equally urgent mistakes, a load that the trainee has already seen, in any round, is revealed again before a new one. After that, the load that was added first is.
- "Examples needed" counts the different loads that were revealed to a trainee, in any round, before their first pass of the current one. They may go on to look for a shorter checklist, which changes neither that count nor the pass until the next round. The pass's message warns that the loads they're shown will count then.
- "Passed", "Shortest pass" and the count of trainees who passed go by the current round. Someone who only passed earlier is "Working on it", with "Passed round N" for their latest.
- A version is marked with how it differs from the one before, for both roles. Each extra copy of a rule is "New", each copy fewer is "Removed", and one that only changed its place is "Moved".
- Running the same checklist twice in a row in one round is refused, and makes no version.
- Two loads with the same features must have the same verdict, since no checklist could tell them apart. That goes for waiting loads too.
- A load may be entered twice, exactly alike. Only the one that was added first is ever revealed, so "Trainees shown it" is 0 for the other.
- A manager can save, replace or clear the yard's rules at any stage. Once the exercise is opened, rules that get a load in play wrong are refused, naming one. An empty checklist counts as rules, which refuse everything.
- A draft's load or a waiting one may disagree with the yard's rules. It's marked, and blocks opening or the next round, but not closing or reopening.
- If the yard's rules change under a manager's unsaved edits, they're shown the new ones and choose which to keep. They're asked before leaving the screen with such edits, which aren't kept through a reload.
- Copying an exercise asks about such edits too. No makes no copy, and yes goes to a copy that has the saved rules. A manager who edits them while the copy is being made stays where they are.
- Signing out in one tab doesn't ask about unsaved yard's rules in another, and they're lost.
- For each passing version, managers see how many gaps it has, how many it wrongly accepts, and the first five. Wrongly accepted ones come first, then fewer features, then the exercise's order of features, as in a dictionary.
- The results give both counts for each trainee's latest pass, even if that was in an earlier round. With no yard's rules they give none, and say how to get them.
- "Add as a load" opens the load form with a gap's features and the yard's verdict. Where a load has that mix, waiting or not, the oldest one's name shows instead.
- A manager's card counts waiting loads apart from those in play.
- A waiting load can be edited or removed. Starting a round asks first, and needs an open exercise and a waiting load. It's refused if the loads, the yard's rules or anything else about the exercise changed since the manager looked. Reopening starts no round.
- From round 2, a manager can take back the current round of an open or closed exercise, and then the one before, down to round 1. They're asked first, and told how many loads will wait again. It's refused if the exercise changed since they looked, even if the round was only taken back and started again. If a trainee has run in it, the menu still offers it, and the refusal says why.
- After that, every screen and figure goes by the round before, and the next round has the number of the one that was taken back. The stage, the yard's rules and trainees' unrun edits stay.
- When another manager opens a draft, a manager's tab and form stay, and a new load waits once it's saved. The one who opens it goes on to Trainees, unless they chose their tab or have a form open.
- The Loads tab lists waiting loads first, and then those in play, each in the order that they were added, unless the manager sorts it.
- From round 2, both roles see the round on the exercise, its card and each version. A trainee whose last run was in an earlier round is told to run again, unless the exercise is closed. Their unrun edits stay.
- A copy, or an unstarted exercise that's put back to draft, keeps the yard's rules and every load, waiting ones too, for its round 1.
- A newly added sample comes with yard's rules. Exercises and versions from before there were rounds are round 1, with no yard's rules.
- A feature's name can't read as another's, or as "no" and another's. Capitals, spacing and invisible characters don't make a name different. Look-alike letters from another alphabet do.
- A feature can't be removed while a load has it or the yard's rules ask about it. Renaming one renames it in both. A load's form that had it ticked keeps the old name, marked as gone, and can be saved once that's unticked.
- An exercise needs at least one load to be opened. Its title and briefing can be edited at any stage.
- A manager can try a checklist on any exercise. That saves nothing, and isn't in the results. A checklist that asks about a feature that's been renamed or removed isn't judged, for them or for a trainee, until that's taken out.
- The results list everyone who has started, even if they've since left, and every other trainee who can sign in. If that's nobody, they point the manager to People.
- People says "invited" even if the mail failed, or the person was disabled meanwhile. The cure is to invite them again.
- A former manager counts as a trainee, with no mark.
- A run's timing isn't hidden, though it takes a little longer with more loads.
- Only a draft can be deleted. A closed exercise can still be read, and can be opened again.
- An exercise has up to 12 features and 60 loads, waiting ones included. A checklist has up to 60 rules, and a trainee has up to 200 versions in an exercise, over all its rounds. One who has used them all can't be given more.
- If anything has been entered in a dialog, Escape or a click outside it asks before closing it. Cancel doesn't.
- A trainee is asked before an old version replaces their unrun edits.
- After an invitation or a reset, "Sign in with it" ends the sign-in of whoever is in that browser, and keeps their unrun edits.
- Use keeps a sign-in only once the server hears of it. Someone who works on through a long outage keeps their screen, and is asked to sign in when it's over.
- A sign-in from before the idle limit may keep its 30 days, until that browser signs out.
- A sign-in that ends isn't a sign-out. Every open screen is hidden, with any dialog or menu, stops updating, and asks for a sign-in. It comes back with its edits when the same person signs in. What a manager had typed in a form may be lost if someone else signs in there first.
