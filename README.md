# Flaky Test Quarantine

A register of unreliable tests that have been switched off, which shows the product behaviors that are left with nothing guarding them. Developers list the tests that guard each behavior, and quarantine one that fails at random, with a promised return date. Removing a behavior's last guard becomes a request for the quality lead. A build job fetches the skip list and reports its results, which mark tests as Flaky, Ready to return or Not running. A test that's listed twice can be merged into the entry that's kept. Every screen follows other people's changes as they happen. [NOTES.md](NOTES.md) has the rules.

## Starting it
This needs Node 22.15 or later.

    ADMIN_EMAIL=you@example.com ADMIN_PASSWORD=a-long-password stet run --watch

Open http://127.0.0.1:8081 and sign in with those, as the quality lead. Invite developers from the People screen, or let them in there once they've joined. `stet run` prints the mail that it would send. The server also starts with no settings, but then has no lead to let anyone in. Any lead can demote or disable any other, and rename anyone.

## Connecting the test runner
A lead creates a key on the Runner screen, which shows it once. Put it among the build job's secrets, as KEY. In this job, REGISTER is the app's address, and `run-tests` stands for your own runner.

```sh
set -eu
register() { curl --silent --show-error --fail-with-body --retry 3 -H "Authorization: Bearer $KEY" "$@"; }

register --output skip-list.txt "$REGISTER/runner/skip-list"

# These tests decide whether the build passes. They're reported either way.
status=0
run-tests --except-from skip-list.txt --junit main.xml || status=$?
register --upload-file main.xml "$REGISTER/runner/runs/build-$BUILD_NUMBER"

# The quarantined ones can't fail it. They have to run too, to become Ready to return.
if [ -s skip-list.txt ]; then
  run-tests --only-from skip-list.txt --junit quarantined.xml || true
  register --upload-file quarantined.xml "$REGISTER/runner/runs/build-$BUILD_NUMBER-quarantined"
fi

exit $status
```

- `GET /runner/skip-list` is plain text, with a line of `suite > name` for each test in quarantine, or just the name if it has no suite.
- `PUT /runner/runs/RUN` takes a JUnit XML report, which may cover only some tests. A `testcase`'s `classname` is its suite. RUN is 1 to 100 ASCII letters, digits, hyphens or underscores, so give each shard or second attempt its own.

| Reply | When |
|-|-|
| 200 | It's accepted, or these same bytes already were. `{"matched":2,"unlisted":1}` counts its distinct tests, skipped ones too |
| 400 | RUN is bad, the XML is broken, or it has no `testcase`. `{"error":"…"}` says why |
| 401 | There's no working key. The skip list answers this too |
| 409 | Other bytes have been accepted under this RUN |
| 413 | It's over 10,000,000 bytes |

A refused report saves nothing. The Runner screen offers the tests that a report has and the register doesn't, which is the quick way to list them.

## What's proved
`stet prove --thorough` proves these of every mutation, and the server checks them again at each change:
- A behavior only loses its last guard when a lead carries out a request that was waiting, just as it was asked.
- A test only leaves quarantine by a restore that the history records. Until then it isn't deleted or unlinked. The compiler also checks that no route but Restore calls the function that does so.
- While a behavior is unguarded, only a lead can put off the return of its tests.
- Only developers and leads change the register. Only a lead deletes a behavior, and never one that has tests.
- Nobody makes a request or starts a quarantine in the name of someone who didn't ask for it. Only its author or a lead ends a request.
- A waiting test keeps guarding all its behaviors until a lead approves, even if another guard has turned up.
- A quarantine begins with its true start and first promised date. After that only its return date changes, and never its owner or its reason.
- A return date, even in a request that's waiting, hasn't passed and is within 90 days when it's promised or moved. It still hasn't passed when it's approved. These rules can't see the server's time zone, so they allow for any: a day counts from 14 hours before it starts in UTC until 12 hours after it ends.
- Only a lead moves a date that has passed, or puts one off beyond 90 days after the quarantine began. These allow for any time zone too.
- Each change to a test or a behavior adds an event about it to the history, under the caller's account. No event is ever edited or removed.
- An event says just what was done. A note can't stand for a change, an approval can't be recorded as anything else, and no change is recorded that didn't happen. A request, or a removal that's made at once, is recorded with the reason that's saved. The words on other events are only tested.
- An event is filed under each behavior that it costs a guard, and an approval names each that it leaves unguarded. Which other behaviors an event mentions is only tested, and so is reading a behavior's history back.
- Only a lead changes a name once it's set, or sets someone else's. Each renaming adds an event under that lead's account, with the true old name and new one.
- Nobody on the team is given a name that someone else on it has. Letting someone in is in the next list.
- A new name of a test, a behavior or a person has something in it besides white space, control characters, Unicode's default-ignorable characters and U+2800. That's the limit of "visible" here, so any other character is accepted, even if a font draws nothing for it. Which characters are in that list is only tested, on every one.
- A change that saves a report changes no test, behavior or event, and so no link, quarantine, request or date. An accepted report is never replaced or forgotten. A test's results only change along with a new report, and are only removed along with the test.
- Only a lead is recorded as creating or revoking a key. The compiler checks that no other route adds or revokes one. That each of those is recorded, under the right label, is only tested.

It proves these of the mutations themselves, for anything that a caller can send:
- An approval leaves no behavior unguarded beyond the list that the lead sent, and carries out just the request that they sent. It changes no other test. That the page sends what it showed is only tested.
- Anyone on the team can put up a working test for quarantine with a valid date, if it has no request. The reason and the date are saved as sent, and the reply truly says whether it's in quarantine or waiting.
- The reply to an unlinking or a deletion truly says whether it's done or waiting.
- Anyone on the team can restore a quarantined test, and a lead can approve a request whose date hasn't passed, as long as what they send is up to date.
- A restored test guards all its behaviors again. A restore changes no other test, and leaves no behavior unguarded that had a guard.
- A date is only promised or moved if it's from today to 90 days ahead, and only approved if it hasn't passed. Here there's no slack, and today is that of the server's time zone.
- Within those days, a lead whose screen is up to date can move any return date. A developer can only move one that hasn't passed. They can always bring it forward, and can put it off exactly when the test's behaviors are guarded and the new date is at most 90 days after the quarantine's first day. Their move changes no overdue test. The compiler checks that no other route calls the function that moves a date.
- A change of role never lets in a newcomer whose name someone on the team has. The compiler checks that the only other code that sets a role is an invitation. That it makes the same test when it's sent again with a higher role is only tested, and so is that a free name is accepted.
- Only the team can merge, and only two different tests whose names, suites and behaviors are as they sent. The one that they called the duplicate is deleted, no third test changes, and a refused merge changes no test. With an up-to-date screen, anyone on the team can merge a working test into one that's out of quarantine. That a merge into a quarantined test is accepted when it takes no last guard is only tested. The compiler checks that no other route merges.

It proves these of the functions that decide them. That the queries and mutations give those the right arguments, and pass on their answers, is only tested.
- A behavior's guards are just its tests that are out of quarantine, and it's unguarded exactly when all its tests are in quarantine. It has "one guard left" exactly when one is counted.
- The lead is asked exactly when a removal would take a behavior's only guard, and asking never leaves a behavior unguarded.
- A quarantine is overdue exactly when today is after its return date.
- The register can be read by developers and leads, and by no newcomer.
- A report's entries give a test the result flaky exactly when they both passed and failed, and no result exactly when they did neither. Reading the XML is only tested, and so are the reply's counts.
- Accepting a report gives each listed test its one result, if it has one, and keeps that test's last 20. Every other listed test's results stay as they were. If its RUN has been accepted already, nothing changes at all. The compiler checks that only one route calls this. Choosing between the first reply and 409 is only tested.
- A test has each mark exactly when NOTES.md says, given its results since it was last quarantined or restored and how long it has been silent. Finding those is only tested, and so are "No guard is running" and which guards are drawn in gray. One that always passes, or always fails, is never Flaky.
- Adding ticked tests changes no test that was already listed, and gives none a result.
- A merge happens whole or not at all. The duplicate and its results go, and the kept test is linked to just the behaviors that either had, with no link added twice. Nothing else about the kept test changes, nor any other test or its results, and no behavior is left unguarded. The history gains the deletion, and the linking if there was any. The deletion's reason, and which behaviors the linking names, are only tested.

### Where the proofs stop
- Two people's names count as one only if they differ in capitals, in spaces at either end, or in how an accent was typed. Others may still look alike, and a name that someone has given up can go to someone else.
- They're about the register's rows, and not the tests that really run. A developer can add a made-up guard, or rename a quarantined test, and so switch off a real last guard without the lead. They can also restore an overdue test and quarantine it again, which begins a new 90 days. The history shows each step.
- They're about the changes that this version makes. Of the rows that another version saved, a start only checks that their links lead to behaviors that exist.
- They take Stet's store on trust, including that it makes changes one at a time, and also its sign-in and keys, its time zones and the machine's clock.

## What's only checked at run time
A new reason has something visible in it, as a name does. No text is too long, no two behaviors have the same name, and no test is given another's line in the skip list. Two tests that an earlier version saved may share a line, and two people a name, until one is renamed.

## What's only tested
`stet test --thorough --scripts` tests everything that the page shows, that the queries send what the mutations count as up to date, that the other mutations accept valid calls and do what was sent, that TZ sets the time zone, accounts and mail, that outsiders learn nothing, that a key opens just its two routes, the skip list, which unlisted tests are offered, and finding the test to keep in a merge. It also tries people who act at once, screens that are out of date (such as an approval whose cost has grown), lost replies, crashes and restarts. src/model.tests and src/runner_model.tests compare the server with plain models of the rules, and test/large_register.py, which needs Python 3, races eight callers over 2,000 tests. test/large_reports.py sends 25 reports of 10,000 listed tests, and the largest that are allowed. test/large_merge.py searches 10,000 tests with the longest names, and merges two that have 1,500 behaviors each. test/older_data.py opens data that has namesakes and invisible names, and test/before_reports.py data from before there were reports. Tests that measure a layout need Chromium, and so do some others that use a table.

## Finding your way
- **src/** is the server. Start with rows.stet for the data, rules.stet for the rules, and transitions.stet for a test's way through quarantine. A merge comes in at merges.stet, and is made by merging.stet. What each rule asks is in conditions.stet and true_events.stet. The register's tables are private, and access.stet says who may read them. A report comes in at runner.stet, is read by junit.stet and results.stet, and is saved by reporting.stet. marks.stet decides the marks.
- **site/src/** is the page, with a file for each screen.
- **src/shop.tests** sets up a realistic register. For a picture of it, give `open_shop().lead.open_tab("/").screenshot("overview")` to `stet eval src/main.stet`.

The page uses Stet's look, extra/data_table, icons, avatars and relative times, and the dialog, toast, menu, tooltip and combobox widgets. The unlisted tests are ticked through extra/data_table/selection, and not the table's own checkboxes, which lose their ticks at another page or search when the server does the paging. The keys are a plain list, since each is just a label and a button. The guard bars, the strip of results and the timeline are drawn by hand, since Stet has no part for those.

## Putting it online
Stet's pages are experimental.

For a hosting service, run `stet release --verify --target x86_64-linux-gnu` and then `stet deploy docker`, which adds a Dockerfile and out/backup. Ship everything in out/, and give it these settings. `stet doc DEPLOY BACKUPS` has the rest.
- HOST=0.0.0.0 serves other machines, and PORT is 8080 by default. HOSTS lists the names that people call it by, separated by commas, such as notes.example.com or a router's nas.lan or nas.fritz.box. The server refuses any other, apart from an address or a local name such as localhost.
- STET_BEHIND_PROXY=https says that a proxy in front of it handles TLS. With no proxy, as on a local network, set it to `none`. Passwords, cookies and keys then travel unencrypted. A proxy has to let through a report's 10,000,000 bytes.
- DATA is the folder that it saves in, which has to be on a disk that lasts. After the first start, set DATA_THERE=1, so that it won't start empty if that disk is missing. Back it up with `out/backup --from FOLDER --to NEW_FOLDER`, and never with cp. Once a lead has renamed someone or created a key, a version that can't record that won't open the data.
- ADMIN_EMAIL and ADMIN_PASSWORD add the first quality lead. Use an address that's yours, since its mail can reset the password. If no lead can sign in, a new address adds another, under the first free name of "Quality Lead", "Quality Lead 2" and so on.
- SMTP is the mail relay's HOST:PORT, and SMTP_LOGIN is user:password@HOST if it needs a login. MAIL_FROM is the sender's address, and SITE_URL is where a mail's links lead.
- TZ is the team's time zone, such as Europe/Berlin, which decides when a quarantine becomes overdue. It's the machine's by default.
