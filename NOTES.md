# Notes

## Rules that always hold
To find a rule's check, look for its number in src/state/rules.stet.

Who may see and do what:

1. A **visitor** can only sign in, join, or reset a password.
2. A **newcomer** has joined, and can't see or change the register until a quality lead lets them in.
3. A **developer** sees the whole register, and what the test runner has reported. They add and edit behaviors and tests, quarantine, restore, link, unlink, merge and delete tests, move return dates, and write notes.
4. Only a **quality lead** approves and declines requests, manages people, creates and revokes keys, and sees email addresses and the list of keys. Only a lead deletes a behavior, and only one that has no tests.
5. A **key** reads the skip list and sends reports, and nothing else. Those two routes take nothing but a key, which works until it's revoked, even if its lead has left. Its secret is shown once, and can't be read from what's saved.

Names:

6. People choose a name on joining, or are given one when invited. After that only a lead changes it.
7. No change gives two people on the team the same name, counting those who are invited or disabled.
8. A new name, reason or note on a test can't be invisible, even on joining.

Guards:

9. A behavior is unguarded exactly when all its tests are in quarantine, and so also when it has none.
10. A behavior never loses its last guard unless someone asked, and a lead who was shown that it would be left unguarded approved just what they asked for. So if two developers quarantine its last two tests at once, the second waits for the lead.

Quarantines:

11. A test stays in quarantine until someone restores it, and until then it can't be deleted or unlinked. Once it's overdue, it stays overdue until it's restored or a lead moves its date.
12. Every quarantine has a reason and a return date, which hasn't passed when it's promised or approved, and is at most 90 days from the day that it's promised.
13. Only a lead can put off a test's return while one of its behaviors is unguarded, or beyond 90 days after the day that the quarantine began.
14. A quarantine's owner is whoever asked for it. While it runs, only its return date can change, and not its owner, reason, start or first promised date.

Requests:

15. Nobody asks in someone else's name. Only a lead, or the person who asked, can end a request.
16. A test keeps guarding while it waits. Its request never goes through by itself, even if another guard turns up.

The history:

17. Every change to a test or a behavior goes in the history as what it was, under whoever made it. So does each renaming of a person, with the old name and the new, and each key's creating and revoking, under its label.
18. The history is never rewritten.

Reports:

19. No report or key adds, deletes, links, unlinks, quarantines or restores a test, or changes a request or a date.
20. A report counts whole and once, or not at all.
21. An entry that shows a failure, or that it wasn't run, never gives the result passed.
22. Marks are advice. They change no count of guards, nor who has to ask the lead.

Merging:

23. A merge happens whole or not at all, and changes no test but the duplicate and the one that's kept.

Forms:

24. No form merges into or links a test that the search in its field rules out.
25. No form silently drops a behavior that was typed. While "Behaviors that it guards" holds anything but spaces that hasn't been picked, its form saves nothing, stays as it was filled in, and asks for a behavior to be picked or the text cleared.

README.md's build job:

26. Nothing in the quarantined run can fail the job.
27. It never sends a report that this build didn't write.

## Other rules that you'd notice
Tests and behaviors:
- A test can guard any number of behaviors, or none.
- When two behaviors' names or two tests' skip-list lines are compared, capitals and spaces at either end don't count. The skip list leaves those spaces out, and has a space for a line break.
- An invisible name or reason in older data stays until it's changed, and doesn't stop other edits.
- The history gives tests and behaviors the names that they had at the time, and whoever acted the name that they have now.
- Each row's buttons are in view in any window from 390 pixels wide. A narrow table's rows become cards.

Quarantines and requests:
- Unlinking, deleting, declining and moving a return date each take a reason. The date that was first promised stays on show.
- A quarantine that waited for the lead begins when it's approved.
- A test has at most one request at a time, and can't be quarantined, unlinked or deleted while that waits.
- If another guard turns up, the request says so, and its author can withdraw it and act without the lead.
- A request whose return date has passed can only be declined or withdrawn.
- A made-up time zone that's beyond UTC−12 or UTC+14 counts as the nearer of those.

People:
- Joining is never refused for a clash of names, and a newcomer's name blocks nobody. It's tested when they're let in, and not when they're renamed.
- A newcomer can be disabled, but not removed.
- Inviting someone again under another name renames them.
- If older data has two people with one name, they work and are managed as usual. Either can only be renamed to a name that's free.
- A change of role is refused if another lead has changed that role since it was shown.
- People have to sign in again every 30 days.

Merging a duplicate:
- The kept test's page opens afterwards, and the duplicate's line is unlisted when it's next reported.
- In the history the linking comes before the deletion, whose reason is "Merged into " and the kept test's skip-list line.
- The kept test may be in quarantine, or have a request waiting.
- A merge never goes to the lead. It's refused, saying why, if the duplicate is in quarantine or has a request waiting, or if it's a behavior's last guard and the kept test is in quarantine.
- It's also refused if either test is gone, or if one of their behaviors has been renamed since the dialog showed it.

Finding a test, in Merge into… and in Link a test:
- Each dialog finds the tests whose line has every word that's typed, whatever its capitals and accents. It offers the first 50 in order of their lines, except that one whose whole line is typed comes first.
- Merge into… leaves out the duplicate, and offers nothing until its search has answered. If the chosen test is renamed so that the search rules it out, the dialog says so, and Merge is disabled.
- Link a test leaves out those that are already linked to the behavior. It links the test whose whole line is in the field, whatever its capitals. Choosing one puts its line there, so the list then has only what matches that line.

Keys and reports:
- A key's label is held to the rules for a name, but two keys may share one.
- A report is in UTF-8, in UTF-16 with a byte order mark, or in ISO-8859-1 if it declares that. A DOCTYPE is skipped, so a report that uses an entity of its own counts as broken XML.
- A `testcase` matches a listed test by its skip-list line, compared as above. If older data has two tests with one line, both get its result, and the reply counts one.
- An unmatched `testcase` is ignored if the register would refuse its name or suite, or if it has no name. A report that has only those is still accepted.
- A RUN's capitals count. Other bytes under an accepted RUN get 409, even if they aren't a valid report.
- A test's results are in order of arrival, and stay with it when it's renamed. They aren't in the history.

Marks:
- **Flaky:** it's out of quarantine, and its kept results since any latest restore include a flaky one, or switch between passed and failed at least three times.
- **Ready to return:** it's in quarantine, and has 10 or more results since that began, of which the last 10 passed.
- **Not running:** it's out of quarantine, and more than 168 hours have passed since the latest of its last result, its adding, its last restore and the register's first report. Before any report, no test has this mark.
- A guarded behavior whose guards are all Not running says "No guard is running", and the overview counts those.
- In a behavior's bar, a guard that's Not running is gray, and comes after the green ones.

Unlisted tests:
- The Runner screen offers a test for 168 hours after its latest report, if it was unlisted then and still is. So a test that's deleted, merged or renamed is only offered under its old name once it's reported again, unless no report has had it since it was added.
