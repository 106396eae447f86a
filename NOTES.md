# Notes

## Open questions
README.md's build job waits for the quarantined run, so a test that hangs there can still use up the build's own time limit (rule 25). The ticket gives no limit, so the job has none, and README.md leaves that to the runner. Should the job stop that run after a set time?

## Rules that always hold
Who may see and do what:
- A **visitor** can only sign in, join, or reset a password.
- A **newcomer** has joined, and can't see or change the register until a quality lead lets them in.
- A **developer** sees the whole register, and what the test runner has reported. They add and edit behaviors and tests, quarantine, restore, link, unlink, merge and delete tests, move return dates that haven't passed, write notes, and withdraw their own requests.
- A **quality lead** also approves and declines requests, moves overdue dates, deletes behaviors, manages and renames people, and creates and revokes keys. Only leads see email addresses and the list of keys.
- A **key** reads the skip list and sends reports, and nothing else. Those two routes take nothing but a key, which works until it's revoked, even if its lead has left.

The register:
1. A behavior is unguarded exactly when all its tests are in quarantine.
2. A behavior never loses its last guard unless someone asked, and a lead approved just what they asked for.
3. If two developers quarantine a behavior's last two tests at once, the second waits for the lead. A test keeps guarding while it waits.
4. A test stays in quarantine, however overdue, until someone restores it. Until then it can't be deleted or unlinked.
5. Every quarantine has a reason and a return date, which hasn't passed when it's promised or approved, and is at most 90 days from the day that it's promised.
6. While a behavior is unguarded, only a lead can put off the return of its tests.
7. Only a lead, or the person who asked, can end a request.
8. A lead's approval only counts for the behaviors that they were shown would be left unguarded.
9. Only a lead can delete a behavior, and only one that has no tests.
10. Every change to a test or a behavior goes in the history as what it was, and the history is never rewritten. Nobody acts in someone else's name.
11. A quarantine's owner is whoever asked for it. While it runs, only its return date can change, and not its owner, reason, start or first promised date.
12. An overdue test stays overdue until someone restores it or a lead moves its date.
13. No developer puts off a return beyond 90 days after the day that the quarantine began.

People:

14. People choose a name on joining, or are given one when invited. After that only a lead changes it, and the history records who did, the old name and the new.
15. No change gives two people on the team the same name, counting those who are invited or disabled.

The test runner:

16. No report or key adds, deletes, links, unlinks, quarantines or restores a test, or changes a request or a date.
17. A report counts whole and once, or not at all.
18. Marks are advice. They change no count of guards, nor who has to ask the lead.
19. A key's secret is shown once, and can't be read from what's saved. The history has who created or revoked each key, under its label.
20. An entry that shows a failure, or that it wasn't run, never gives the result passed.

Merging:

21. A merge happens whole or not at all.
22. A merge changes no test but the duplicate and the one that's kept.

Forms:

23. No form merges into or links a test that the search in its field rules out.
24. No form silently drops a behavior that was typed.

README.md's build job:

25. Nothing in the quarantined run can fail the job.
26. It never sends a report that this build didn't write.

## Other rules that you'd notice
- A behavior with no tests is unguarded.
- Deleting a last guard, or unlinking it, waits for the lead just as quarantining it does. Merging it into a test that's out of quarantine doesn't, since that one takes over.
- A lead may approve their own request. It's still a request first, and the history shows both steps.
- Anyone may create an account. A newcomer can be disabled but not removed, and no account's calls are limited.
- The app doesn't switch a test off in the test runner. The runner fetches the skip list, or someone copies it from the Quarantine screen.
- The register takes developers' word for which tests exist and what they guard. No lead confirms a new guard, and a quarantined test can be renamed, since the skip list has to follow a real renaming.
- A quarantine is overdue from the day after its return date. Days are those of the server's time zone, so the whole team agrees. A made-up zone that's beyond UTC−12 or UTC+14 counts as the nearer of those.
- Moving a return date takes a reason, and the date that was first promised stays on show. Anyone on the team can bring forward one that hasn't passed, even to a day that's beyond a developer's limit.
- A quarantine that waited for the lead begins when it's approved. Restoring a test and quarantining it again begins a new one.
- A test can guard any number of behaviors, or none.
- While "Behaviors that it guards" holds anything but spaces that hasn't been picked, its form saves nothing, stays as it was filled in, and asks for a behavior to be picked or the text cleared.
- A test has at most one request at a time, and can't be quarantined, unlinked or deleted while that waits.
- A request never goes through by itself. If another guard turns up, it says so, and its author can withdraw it and act without the lead.
- A request whose return date has passed can only be declined or withdrawn.
- Unlinking, deleting and declining each take a reason.
- A new name, reason or note on a test can't be invisible, even on joining. One in older data stays until it's changed, and doesn't stop other edits.
- The history gives tests and behaviors the names that they had at the time, and whoever acted the name that they have now.
- No two behaviors have the same name, and no two tests have the same line in the skip list, which is `suite > name`. Capitals, and spaces at either end, don't count. The skip list leaves those spaces out, and has a space for a line break.
- People's names are compared as behaviors' are, so an invisible character makes two names differ. Joining is never refused for a clash, and a newcomer's name blocks nobody. It's tested when they're let in, and not when they're renamed.
- Inviting someone again under another name renames them.
- If older data has two people with one name, they work and are managed as usual. Either can only be renamed to a name that's free.
- A change of role is refused if another lead has changed that role since it was shown.
- Each row's buttons are in view in any window from 390 pixels wide. A narrow table's rows become cards.
- People have to sign in again every 30 days.

Merging a duplicate:
- The duplicate is deleted at once, with its results, and its line is unlisted when it's next reported. The kept test gains the duplicate's behaviors, each once, and is otherwise as it was. Its page then opens.
- The history has the linking, if there was any, and then the deletion, whose reason is "Merged into " and the kept test's skip-list line.
- The kept test may be in quarantine, or have a request waiting. That request then covers the behaviors that it gains, as after any linking.
- A merge is refused, saying why, if the duplicate is in quarantine or has a request waiting, or if it's a behavior's last guard and the kept test is in quarantine. None of those goes to the lead.
- A test can't be merged into itself. A merge is refused if either test is gone, or its name, suite or behaviors differ from what the dialog showed. A behavior that has been renamed counts as different.

Finding a test, in Merge into… and in Link a test:
- Each dialog finds the tests whose line has every word that's typed, whatever its capitals and accents. It offers the first 50 in order of their lines, except that one whose whole line is typed comes first.
- Merge into… leaves out the duplicate, and offers nothing until its search has answered. If the chosen test is renamed so that the search rules it out, the dialog says so, and Merge is disabled.
- Link a test leaves out those that are already linked to the behavior. It links the test whose whole line is in the field, whatever its capitals. Choosing one puts its line there, so the list then has only what matches that line.

Keys and reports:
- A key's label is held to the rules for a name, but two keys may share one.
- A report is in UTF-8, in UTF-16 with a byte order mark, or in ISO-8859-1 if it declares that. A DOCTYPE is skipped, so a report that uses an entity of its own counts as broken XML.
- A `testcase` matches a listed test by its skip-list line. If older data has two tests with one line, both get its result, and the reply counts one.
- An unmatched `testcase` is ignored if the register would refuse its name or suite, or if it has no name. A report that has only those is still accepted.
- README.md says how each entry is read. A test's entries give it one result: passed, failed, or flaky if they did both. Skipped entries give none.
- An accepted RUN is remembered for good, and its capitals count. Other bytes under it get 409, even if they aren't a valid report.
- A test keeps its last 20 results in order of arrival, also when it's renamed, and loses them when it's deleted. They aren't in the history.

Marks:
- **Flaky:** it's out of quarantine, and its kept results since any latest restore include a flaky one, or switch between passed and failed at least three times.
- **Ready to return:** it's in quarantine, and has 10 or more results since that began, of which the last 10 passed.
- **Not running:** it's out of quarantine, and more than 168 hours have passed since the latest of its last result, its adding, its last restore and the register's first report. Before any report, no test has this mark.
- A test that's waiting for the lead is out of quarantine.
- A guarded behavior whose guards are all Not running says "No guard is running", and the overview counts those.
- In a behavior's bar, a guard that's Not running is gray, and comes after the green ones. It still counts as working.

Unlisted tests:
- The Runner screen offers a test for 168 hours after its latest report, if it was unlisted then and still is. So a test that's deleted, merged or renamed is only offered under its old name once it's reported again, unless no report has had it since it was added.
- Those that are added together each go in the history, and start without results. One that was listed meanwhile is left as it is.
