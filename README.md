# Flaky Test Quarantine

A register of unreliable tests that have been switched off, which shows the product behaviors that are left with nothing guarding them. Developers list the tests that guard each behavior, and quarantine one that fails at random, with a promised return date. Removing a behavior's last guard becomes a request for the quality lead. A build job fetches the skip list and reports its results, which mark tests as Flaky, Ready to return or Not running. A test that's listed twice can be merged into the entry that's kept. Every screen follows other people's changes as they happen. [NOTES.md](NOTES.md) has the rules.

## Starting it
This needs Node 22.15 or later.

    ADMIN_EMAIL=you@example.com ADMIN_PASSWORD=a-long-password stet run --watch

Open http://127.0.0.1:8081 and sign in with those, as the quality lead. Invite developers from the People screen, or let them in there once they've joined. `stet run` prints the mail that it would send. The server also starts with no settings, but then has no lead to let anyone in. Any lead can demote or disable any other, and rename anyone.

## Connecting the test runner
A lead creates a key on the Runner screen, which shows it once. Put it among the build job's secrets, as KEY. In this job, REGISTER is the app's address, and `run-tests` stands for your own runner.

```sh
set -eu
register() { curl --silent --show-error --fail-with-body --retry 3 -H "Authorization: Bearer $KEY" "$@"; }

register --output skip-list.txt "$REGISTER/runner/skip-list"

# These tests decide whether the build passes. They're reported either way.
# The folder may be kept between builds, so each run's old report is removed first.
status=0
rm -f main.xml
run-tests --except-from skip-list.txt --junit main.xml || status=$?
register --upload-file main.xml "$REGISTER/runner/runs/build-$BUILD_NUMBER"

# The quarantined ones can't fail it. They have to run too, to become Ready to return.
if [ -s skip-list.txt ]; then
  (
    rm -f quarantined.xml || exit
    run-tests --only-from skip-list.txt --junit quarantined.xml || true
    register --upload-file quarantined.xml "$REGISTER/runner/runs/build-$BUILD_NUMBER-quarantined"
  ) || echo "Warning: the quarantined run's report is missing, or wasn't accepted." >&2
fi

exit $status
```

The job also fails if it can't fetch the skip list, or send the main report. It waits for both runs, so have your runner stop a test that hangs.

- `GET /runner/skip-list` is plain text, with a line of `suite > name` for each test in quarantine, or just the name if it has no suite.
- `PUT /runner/runs/RUN` takes a JUnit XML report, which may cover only some tests. A `testcase`'s `classname` is its suite. RUN is 1 to 100 ASCII letters, digits, hyphens or underscores, so give each shard or second attempt its own.

| Reply | When |
|-|-|
| 200 | It's accepted, or these same bytes already were. `{"matched":2,"unlisted":1}` counts its distinct tests, skipped ones too |
| 400 | RUN is bad, the XML is broken, or it has no `testcase`. `{"error":"…"}` says why |
| 401 | There's no working key. The skip list answers this too |
| 409 | Other bytes have been accepted under this RUN |
| 413 | It's over 10,000,000 bytes |

The first of these that fits a `testcase` decides how it went. Only these forms are read, so any other way of writing a failure, a retry or a disabled test counts as a pass.
1. With a `failure` or `error` child, it failed.
2. With a `flakyFailure` or `flakyError` child, it both failed and passed, so the test's result is flaky.
3. With a `skipped` child, or a `status` of exactly `notrun` or `disabled`, it was skipped.
4. Otherwise it passed.

A refused report saves nothing. The Runner screen offers the tests that a report has and the register doesn't, which is the quick way to list them.

## Limits
- A disabled lead's invitations work until they're withdrawn or expire, which takes a week. So when you disable a lead, look on the People screen for anyone who is still marked Invited.
- The skip list has the register's capitals, so a runner that minds capitals may not skip a test whose results do match. List each test as your runner spells it.
- Anyone may create an account, and nothing limits how many calls an account makes.

## What's proved
`stet prove --thorough` proves the rules below. They're all about the server. What the page shows, and that it sends what you chose, is only tested. "The team" is the developers and the leads.

### Of every change
The server also checks these each time that it saves.

Guards and requests:
- A behavior that has a guard is only left with none when a lead approves a waiting request, just as it was asked.
- A waiting test keeps guarding all its behaviors until a lead approves, even if another guard has turned up.
- Nobody makes a request or starts a quarantine in the name of someone who didn't ask for it. Only its author or a lead ends a request.
- Only the team changes the register. Only a lead deletes a behavior, and never one that has tests.

Quarantines:
- A test only leaves quarantine when someone restores it, and the history records that. Until then it isn't deleted or unlinked.
- A quarantine records when it really began, and the date that was first promised. Those never change, and nor do its owner and its reason.
- While a behavior is unguarded, only a lead can put off the return of its tests.
- A new return date hasn't passed, and is within 90 days. Only a lead moves a date that has passed, or puts one off beyond 90 days after the quarantine began. Here "today" may be that of any time zone. The exact day is in the next list.

The history:
- Each change to a test or a behavior, and each renaming of a person, goes in the history under whoever made it. No event is ever edited or removed.
- Such an event truly says what kind of change was made, and to what. A note can't stand for a change, and no such change is recorded that didn't happen.
- An event is filed under each behavior that it costs a guard, and an approval names each that it leaves unguarded.
- A request, or a quarantine that needs no approval, is recorded with its own reason. A renaming has the true old name and new one.
- Only a lead is recorded as creating or revoking a key.
- The rest of the history is only tested: other reasons and notes, which other behaviors an event names, that each key's creating and revoking is recorded, and reading the history back.

Names:
- Only a lead changes a person's name once it's set, or sets someone else's.
- Nobody on the team is given a name that someone else on it has.
- A new name of a test, a behavior or a person is visible. That means it has something besides white space, control characters, Unicode's default-ignorable characters and U+2800, even if a font draws nothing for it. The list of those characters is only tested.

Reports:
- A report changes no test, behavior or event, and so no link, quarantine, request or date.
- An accepted report is never replaced or forgotten.
- A test's results only change with a new report, and are only removed with the test.

### Of each action, whatever a caller sends
"Today" is that of the server's time zone. The compiler checks that each of approving, restoring, moving a date, merging, sending a report, and creating or revoking a key has just one route.
- **Quarantining:** anyone on the team can ask to quarantine a working test that has no request, until any day from today to 90 days ahead, and no other. The reason and the date are saved as sent.
- **Done or waiting:** the reply to quarantining, unlinking or deleting truly says which it is.
- **Approving:** a lead whose screen is up to date can approve a request, unless its date has passed. That carries out just the request that they sent, and changes no other test. It leaves no behavior unguarded but those that they agreed to.
- **Restoring:** anyone on the team whose screen is up to date can restore a test. It then guards all its behaviors again. No other test changes, and no behavior becomes unguarded.
- **Moving a date:** it takes an up-to-date screen, and a new date from today to 90 days ahead. A lead can then move any date. A developer can't move one that has passed, and can bring any other forward. They can put it off just when all the test's behaviors are guarded, and the new date is at most 90 days after the quarantine began.
- **Merging:** only the team can merge, and only two different tests whose names, suites and behaviors are as they sent. The duplicate is deleted, no third test changes, and a refused merge changes no test. A working test with no request can always be merged into one that's out of quarantine. That it can be merged into a quarantined one, if it isn't a last guard, is only tested.
- **Letting someone in:** a change of role never lets in a newcomer whose name someone on the team has. It's only tested that a free name is accepted, and that inviting a newcomer again with a higher role is held to this rule.

### Of the functions that decide
For all of these, it's only tested that the server gives the function the right input, and passes on its answer.
- A behavior's guards are its tests that are out of quarantine. It's unguarded exactly when it has none, and has "one guard left" exactly when it has one.
- Quarantining, unlinking or deleting a test goes to the lead exactly when it would take a behavior's only guard. Asking never leaves a behavior unguarded.
- A quarantine is overdue exactly when today is after its return date.
- The team can read the register, and no newcomer can.
- A report gives a test the result flaky exactly when it both passed and failed there, and no result exactly when it did neither. It only gives the result passed if the test ran and never failed there, even before a retry. Reading the XML and how each `testcase` went, telling which test a `testcase` means, and the reply's counts are only tested.
- Each listed test that a report has a result for gains just that one, and keeps its last 20. No other listed test's results change.
- A report whose RUN has already been accepted changes nothing. Choosing between the first reply and 409 is only tested.
- A test has each mark exactly when NOTES.md says, given its recent results and how long it has been silent. If those all passed, or all failed, it isn't Flaky. Finding those results and that time is only tested, and so are "No guard is running" and which guards are gray.
- Adding tests from the Runner screen changes no test that was already listed, and gives none a result.
- A merge happens whole or not at all. The duplicate and its results go, and the kept test has the behaviors that either had, each once. Nothing else about any test or its results changes, and no behavior becomes unguarded. The history gains the deletion, and the linking if there was any.

### Where the proofs stop
- They're about the register, and not the tests that really run. So a developer can switch off a real last guard without the lead: by adding a made-up guard, by merging the real one into any other working test, or by giving its name and suite to a quarantined test. The history has each step, but a change of suite only shows as "edited the test".
- The skip list, which is what really switches a test off, is only tested.
- A developer can restore an overdue test and quarantine it again, which begins a new 90 days.
- A request is about a test, so it also covers behaviors that the test gains while it waits.
- Two people's names count as one only if they differ in capitals, in spaces at either end, or in how an accent was typed. Others may still look alike, and a name that someone has given up can go to someone else.
- They're about the changes that this version makes. In data that another version saved, the server only checks that each link leads to a behavior that exists.
- They take on trust the machine's clock, and Stet's sign-in, keys, time zones and store, including that the store makes changes one at a time.

## What's only checked at run time
A new reason has something visible in it, as a name does. No text is too long, no two behaviors have the same name, and no test is given another's line in the skip list. Two tests that an earlier version saved may share a line, and two people a name, until one is renamed.

## What's only tested
`stet test --thorough --scripts` tests everything that the page shows, that the queries send what the mutations count as up to date, that the other mutations accept valid calls and do what was sent, that TZ sets the time zone, accounts and mail, that outsiders learn nothing, that a key opens just its two routes, the skip list, which unlisted tests are offered, finding a test to merge into or to link, and that no form drops a behavior that's typed but not picked. It also tries people who act at once, screens that are out of date (such as an approval whose cost has grown), lost replies, crashes and restarts. src/model.tests and src/runner_model.tests compare the server with plain models of the rules, and test/large_register.py, which needs Python 3, races eight callers over 2,000 tests. test/large_reports.py sends 25 reports of 10,000 listed tests, and the largest that are allowed. test/large_merge.py searches 10,000 tests with the longest names, and merges two that have 1,500 behaviors each. test/build_job.py, which needs curl, runs the build job above with runs that pass, fail, crash or leave a bad report. test/older_data.py opens data that has namesakes and invisible names, and test/before_reports.py data from before there were reports. Tests that measure a layout need Chromium, and so do some others that use a table.

## Finding your way
- **src/** is the server. Start with rows.stet for the data, rules.stet for the rules, and transitions.stet for a test's way through quarantine. A merge comes in at merges.stet, and is made by merging.stet. What each rule asks is in conditions.stet and true_events.stet. The register's tables are private, and access.stet says who may read them. A report comes in at runner.stet, is read by junit.stet and results.stet, and is saved by reporting.stet. marks.stet decides the marks.
- **site/src/** is the page, with a file for each screen.
- **share/** is for both, and has the search for a test, in test_search.stet.
- **src/shop.tests** sets up a realistic register. For a picture of it, give `open_shop().lead.open_tab("/").screenshot("overview")` to `stet eval src/main.stet`.

The page uses Stet's look, extra/data_table, icons, avatars and relative times, and the dialog, toast, menu, tooltip and combobox widgets. The unlisted tests are ticked through extra/data_table/selection, and not the table's own checkboxes, which lose their ticks at another page or search when the server does the paging. Link a test uses a plain Combobox, since SearchableSelect offers every test again once one is chosen, and keeps a choice that's been renamed. The keys are a plain list, since each is just a label and a button. The guard bars, the strip of results and the timeline are drawn by hand, since Stet has no part for those.

## Putting it online
Stet's pages are experimental.

For a hosting service, run `stet release --verify --target x86_64-linux-gnu` and then `stet deploy docker`, which adds a Dockerfile and out/backup. Ship everything in out/, and give it these settings. `stet doc DEPLOY BACKUPS` has the rest.
- HOST=0.0.0.0 serves other machines, and PORT is 8080 by default. HOSTS lists the names that people call it by, separated by commas, such as notes.example.com or a router's nas.lan or nas.fritz.box. The server refuses any other, apart from an address or a local name such as localhost.
- STET_BEHIND_PROXY=https says that a proxy in front of it handles TLS. With no proxy, as on a local network, set it to `none`. Passwords, cookies and keys then travel unencrypted. A proxy has to let through a report's 10,000,000 bytes.
- DATA is the folder that it saves in, which has to be on a disk that lasts. After the first start, set DATA_THERE=1, so that it won't start empty if that disk is missing. Back it up with `out/backup --from FOLDER --to NEW_FOLDER`, and never with cp. Once a lead has renamed someone or created a key, a version that can't record that won't open the data.
- ADMIN_EMAIL and ADMIN_PASSWORD add the first quality lead. Use an address that's yours, since its mail can reset the password. If no lead can sign in, a new address adds another, under the first free name of "Quality Lead", "Quality Lead 2" and so on.
- SMTP is the mail relay's HOST:PORT, and SMTP_LOGIN is user:password@HOST if it needs a login. MAIL_FROM is the sender's address, and SITE_URL is where a mail's links lead.
- TZ is the team's time zone, such as Europe/Berlin, which decides when a quarantine becomes overdue. It's the machine's by default.
