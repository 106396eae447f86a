# Flaky Test Quarantine

A flaky test is one that fails at random. Teams switch such tests off so that their builds can pass, and it's easy to lose track of what then goes untested. This web app keeps a register of those tests, and shows which of the product's behaviors have nothing left guarding them.

Developers list the important *behaviors*, such as signing in or paying, and the tests that *guard* each one. When a test turns flaky, a developer puts it in *quarantine*, and promises a date for its return. If it's a behavior's last guard, that becomes a request, which waits for the *quality lead*. Every screen follows other people's changes as they happen.

The app doesn't run or switch off any test itself. Your build job fetches the *skip list* of the tests in quarantine, and reports its results, which mark tests as Flaky, Ready to return or Not running.

This page tells you how to [start it](#starting-it), [quarantine a test](#quarantining-your-first-tests), [connect your test runner](#connecting-the-test-runner) and [put it online](#putting-it-online). It also gives its [limits](#limits), [what's proved](#whats-proved) and [what's only tested](#whats-only-tested). [NOTES.md](NOTES.md) has the rules.

## Starting it
You need Stet, and Node 22.15 or later. Run this in the project's folder:

    ADMIN_EMAIL=you@example.com ADMIN_PASSWORD=a-long-password stet run --watch

Open http://127.0.0.1:8081, and sign in with that address and password. You're now the quality lead. The server also starts without those two settings, but then has no lead to let anyone in.

## Quarantining your first tests
This example starts from the empty register, and you can do all of it by yourself.

1. Click **Add a behavior**, type `Paying` as its name, and click **Add behavior**. Its screen opens, and says "Unguarded", since it has no tests.
2. Click **Add a test**, type `card` as its name and `pay` as its suite, and click **Add test**. Add `wallet` in the same way. Paying now says "Guarded", with "2 of 2 tests working".
3. In the row of card, click **Quarantine**. Type `Times out` under "How does it fail?", leave the date as it is, and click **Switch it off**. The test goes into quarantine at once, and Paying says "One guard left".
4. Click **Quarantine** in the row of wallet. The dialog warns that this is the last guard of Paying. Type `Times out` again, and click **Ask the lead**. This second quarantine has to wait, even though a lead asked for it. The row says "Waiting for the lead", and Paying still has "1 of 2 tests working".
5. Open **Requests**, which says "This would leave Paying unguarded." A lead may approve their own request, so click **Approve** and then **Approve it**. The history has both the asking and the approval.
6. Open **Quarantine**, and click **Copy the skip list**. Your clipboard now has the lines `pay > card` and `pay > wallet`.
7. In the row of card, click **Restore** and then **Switch it on**. Open **Behaviors**, where Paying has one guard again.

A test that isn't restored by its date becomes overdue, and stays in quarantine. If a test is listed twice, open the duplicate, and click **Merge into…**.

To bring in your team, invite them from the People screen, or let them in there once they've joined. `stet run` prints the mail that it would send. Any lead can demote or disable any other, and rename anyone.

## Connecting the test runner
A lead creates a key on the Runner screen, which shows it once. Put it among the build job's secrets, as KEY. In this job, REGISTER is the app's address, and `run-tests` stands for your own runner.

```sh
set -eu
register() { curl --silent --show-error --fail-with-body --retry 3 -H "Authorization: Bearer $KEY" "$@"; }

register --output skip-list.txt "$REGISTER/runner/skip-list"

# These tests decide whether the build passes. They're reported either way.
# The folder may be kept between builds, so each run's old report is removed first.
status=0
rm -f main.xml
run-tests --except-from skip-list.txt --junit main.xml || status=$?
register --upload-file main.xml "$REGISTER/runner/runs/build-$BUILD_NUMBER"

# The quarantined ones can't fail it. They have to run too, to become Ready to return.
if [ -s skip-list.txt ]; then
  (
    rm -f quarantined.xml || exit
    run-tests --only-from skip-list.txt --junit quarantined.xml || true
    register --upload-file quarantined.xml "$REGISTER/runner/runs/build-$BUILD_NUMBER-quarantined"
  ) || echo "Warning: the quarantined run's report is missing, or wasn't accepted." >&2
fi

exit $status
```

The job also fails if it can't fetch the skip list, or send the main report. It waits for both runs, so have your runner stop a test that hangs.

- `GET /runner/skip-list` is plain text, with a line of `suite > name` for each test in quarantine, or just the name if it has no suite.
- `PUT /runner/runs/RUN` takes a JUnit XML report, which may cover only some tests. A `testcase`'s `classname` is its suite. RUN is 1 to 100 ASCII letters, digits, hyphens or underscores, so give each shard or second attempt its own.

| Reply | When |
|-|-|
| 200 | It's accepted, or these same bytes already were. `{"matched":2,"unlisted":1}` counts its distinct tests, skipped ones too |
| 400 | RUN is bad, the XML is broken, or it has no `testcase`. `{"error":"…"}` says why |
| 401 | There's no working key. The skip list answers this too |
| 409 | Other bytes have been accepted under this RUN |
| 413 | It's over 10,000,000 bytes |

The first of these that fits a `testcase` decides how it went. Only these forms are read, so any other way of writing a failure, a retry or a disabled test counts as a pass.
1. With a `failure` or `error` child, it failed.
2. With a `flakyFailure` or `flakyError` child, it both failed and passed, so the test's result is flaky.
3. With a `skipped` child, or a `status` of exactly `notrun` or `disabled`, it was skipped.
4. Otherwise it passed.

A refused report saves nothing. The Runner screen offers the tests that a report has and the register doesn't, which is the quick way to list them.

## Limits
- A disabled lead's invitations work until they're withdrawn or expire, which takes a week. So when you disable a lead, look on the People screen for anyone who is still marked Invited.
- The skip list has the register's capitals, so a runner that minds capitals may not skip a test whose results do match. List each test as your runner spells it.
- The register takes developers' word for which tests exist and what they guard. No lead confirms a new guard, and a test in quarantine can be renamed, since the skip list has to follow a real renaming.
- Anyone may create an account, and nothing limits how many calls an account makes.

## What's proved
A proved rule holds for every input, and not just for those that a test tried. Above all, no behavior loses its last guard without a lead's approval, and no test leaves quarantine until someone restores it.

`stet prove --thorough` proves the rules below. They're all about the server, and [What's only tested](#whats-only-tested) has the parts of each job that they leave out. "The team" is the developers and the leads.

### Of every change
The server also checks these each time that it saves.

Guards and requests:
- A behavior that has a guard is only left with none when a lead approves a waiting request, just as it was asked.
- A waiting test keeps guarding all its behaviors until a lead approves, even if another guard has turned up.
- Nobody makes a request or starts a quarantine in the name of someone who didn't ask for it. Only its author or a lead ends a request.
- Only the team changes the register. Only a lead deletes a behavior, and never one that has tests.

Quarantines:
- A test only leaves quarantine when someone restores it, and the history records that. Until then it isn't deleted or unlinked.
- A quarantine records when it really began, and the date that was first promised. Those never change, and nor do its owner and its reason.
- While a behavior is unguarded, only a lead can put off the return of its tests.
- A new return date hasn't passed, and is within 90 days. Only a lead moves a date that has passed, or puts one off beyond 90 days after the quarantine began. Here "today" may be that of any time zone. The exact day is in the next list.

The history:
- Each change to a test or a behavior, and each renaming of a person, goes in the history under whoever made it. No event is ever edited or removed.
- Such an event truly says what kind of change was made, and to what. A note can't stand for a change, and no such change is recorded that didn't happen.
- An event is filed under each behavior that it costs a guard, and an approval names each that it leaves unguarded.
- A request, or a quarantine that needs no approval, is recorded with its own reason. A renaming has the true old name and new one.
- Only a lead is recorded as creating or revoking a key.

Names:
- Only a lead changes a person's name once it's set, or sets someone else's.
- Nobody on the team is given a name that someone else on it has.
- A new name of a test, a behavior or a person is visible. That means it has something besides white space, control characters, Unicode's default-ignorable characters and U+2800, even if a font draws nothing for it.

Reports:
- A report changes no test, behavior or event, and so no link, quarantine, request or date.
- An accepted report is never replaced or forgotten.
- A test's results only change with a new report, and are only removed with the test.

### Of each action, whatever a caller sends
"Today" is that of the server's time zone. The compiler checks that each of approving, restoring, moving a date, merging, sending a report, and creating or revoking a key has just one route.
- **Quarantining:** anyone on the team can ask to quarantine a working test that has no request, until any day from today to 90 days ahead, and no other. The reason and the date are saved as sent.
- **Done or waiting:** the reply to quarantining, unlinking or deleting truly says which it is.
- **Approving:** a lead whose screen is up to date can approve a request, unless its date has passed. That carries out just the request that they sent, and changes no other test. It leaves no behavior unguarded but those that they agreed to.
- **Restoring:** anyone on the team whose screen is up to date can restore a test. It then guards all its behaviors again. No other test changes, and no behavior becomes unguarded.
- **Moving a date:** it takes an up-to-date screen, and a new date from today to 90 days ahead. A lead can then move any date. A developer can't move one that has passed, and can bring any other forward. They can put it off just when all the test's behaviors are guarded, and the new date is at most 90 days after the quarantine began.
- **Merging:** only the team can merge, and only two different tests whose names, suites and behaviors are as they sent. The duplicate is deleted, no third test changes, and a refused merge changes no test. A working test with no request can always be merged into one that's out of quarantine.
- **Letting someone in:** changing someone's role on the People screen never lets in a newcomer whose name someone on the team has.

### Of the functions that decide
Each of these is proved of one function, for whatever it's given, and not of the code that calls it.
- A behavior's guards are its tests that are out of quarantine. It's unguarded exactly when it has none, and has "one guard left" exactly when it has one.
- Quarantining, unlinking or deleting a test goes to the lead exactly when it would take a behavior's only guard. Asking never leaves a behavior unguarded.
- A quarantine is overdue exactly when today is after its return date.
- The team can read the register, and no newcomer can.
- Given how each of its entries went, a report gives a test the result flaky exactly when it both passed and failed there, and no result exactly when it did neither. It only gives the result passed if the test ran and never failed there, even before a retry.
- Each listed test that a report has a result for gains just that one, and keeps its last 20. No other listed test's results change.
- A report whose RUN has already been accepted changes nothing.
- A test has each mark exactly when NOTES.md says, given its recent results and how long it has been silent. If those all passed, or all failed, it isn't Flaky.
- Adding tests from the Runner screen changes no test that was already listed, and gives none a result.
- A merge happens whole or not at all. The duplicate and its results go, and the kept test has the behaviors that either had, each once. Nothing else about any test or its results changes, and no behavior becomes unguarded. The history gains the deletion, and the linking if there was any.

### Where the proofs stop
- They're about the register, and not the tests that really run. So a developer can switch off a real last guard without the lead: by adding a made-up guard, by merging the real one into any other working test, or by giving its name and suite to a quarantined test. The history has each step, but a change of suite only shows as "edited the test".
- A developer can restore an overdue test and quarantine it again, which begins a new 90 days.
- A request is about a test, so it also covers behaviors that the test gains while it waits.
- Two people's names count as one only if they differ in capitals, in spaces at either end, or in how an accent was typed. Others may still look alike, and a name that someone has given up can go to someone else.
- They're about the changes that this version makes. In data that another version saved, the server only checks that each link leads to a behavior that exists.
- They take on trust the machine's clock, and Stet's sign-in, keys, time zones and store, including that the store makes changes one at a time.

## What's only checked at run time
A new reason has something visible in it, as a name does. No text is too long, no two behaviors have the same name, and no test is given another's line in the skip list. Two tests that an earlier version saved may share a line, and two people a name, until one is renamed.

## What's only tested
Nothing in this section is proved. `stet test --thorough --scripts` tests it with examples, and with inputs drawn at random.

The page:
- All that the page shows is only tested, and so is that it sends what you chose.
- So are finding a test to merge into or to link, and that no form drops a behavior that's typed but not picked.

The test runner:
- The skip list is only tested, though it's what really switches a test off.
- So are reading a report's XML, deciding how each `testcase` went and which test it means, and the counts in the reply.
- So is choosing between the first reply and 409 when a RUN is sent again.
- So is finding the results and the length of silence that a mark goes by, along with "No guard is running" and which guards are gray.
- So are which unlisted tests are offered, and that a key opens just its two routes.

The register:
- It's only tested that the server gives each of the [functions that decide](#of-the-functions-that-decide) the right input, and passes on its answer.
- It's only tested that the queries send what the mutations count as up to date, and that the actions which aren't listed above accept valid calls and do what was sent.
- It's only tested that a test which isn't a last guard can be merged into one that's in quarantine.
- It's only tested that TZ sets the time zone, and that the list of invisible characters is right.

The history:
- Reasons and notes are only tested, apart from the reason for a request or for a quarantine that needs no approval.
- So are which behaviors an event names besides those that it costs a guard, that each key's creating and revoking is recorded, and reading the history back.

People:
- Accounts and mail are only tested, and so is that outsiders learn nothing.
- It's only tested that a newcomer whose name is free is let in, and that inviting a newcomer again with a higher role is held to the rule about names.

### How it's tested
The tests try people who act at once, screens that are out of date, lost replies, crashes and restarts. src/model.tests and src/runner_model.tests compare the server with plain models of the rules, and src/first_steps.tests follows the example above. Tests that measure a layout need Chromium, and so do some others that use a table.

The scripts in test/ run the built server, and these need Python 3:
- large_register.py races eight callers over 2,000 tests.
- large_reports.py sends 25 reports of 10,000 listed tests, and then the largest that are allowed.
- large_merge.py searches 10,000 tests with the longest names, and merges two that have 1,500 behaviors each.
- build_job.py runs the build job above, with runs that pass, fail, crash or leave a bad report. It also needs curl.
- older_data.py opens data that has namesakes and invisible names, and before_reports.py opens data from before there were reports.

## Finding your way
- **src/** is the server. Start with rows.stet for the data, and routes.stet for the files that have routes.
- **src/state/** has all the code that can touch the register's tables, and no routes. There, rules.stet has the rules, access.stet says who may do what, and transitions.stet takes a test through quarantine.
- A report comes in at src/runner.stet, is read by junit.stet and results.stet, and is saved by state/accepting_reports.stet. A merge comes in at src/merges.stet, and is made by state/merging.stet.
- **site/src/** is the page, with a file for each screen.
- **share/** is for both, and has a test's skip-list line, its match key, and the search for a test.
- **src/shop.tests** sets up a realistic register. For a picture of it, give `open_shop().lead.open_tab("/").screenshot("overview")` to `stet eval src/main.stet`.

[AGENTS.md](AGENTS.md) says how to change the app, and where a new test goes.

The page uses Stet's look, extra/data_table, icons, avatars and relative times, and the dialog, toast, menu, tooltip and combobox widgets. The unlisted tests are ticked through extra/data_table/selection, and not the table's own checkboxes, which lose their ticks at another page or search when the server does the paging. Link a test uses a plain Combobox, since SearchableSelect offers every test again once one is chosen, and keeps a choice that's been renamed. The keys are a plain list, since each is just a label and a button. The guard bars, the strip of results and the timeline are drawn by hand, since Stet has no part for those.

## Putting it online
Stet's pages are experimental.

For a hosting service, run `stet release --verify --target x86_64-linux-gnu` and then `stet deploy docker`, which adds a Dockerfile and out/backup. Ship everything in out/, and give it these settings. `stet doc DEPLOY BACKUPS` has the rest.
- HOST=0.0.0.0 serves other machines, and PORT is 8080 by default. HOSTS lists the names that people call it by, separated by commas, such as notes.example.com or a router's nas.lan or nas.fritz.box. The server refuses any other, apart from an address or a local name such as localhost.
- STET_BEHIND_PROXY=https says that a proxy in front of it handles TLS. With no proxy, as on a local network, set it to `none`. Passwords, cookies and keys then travel unencrypted. A proxy has to let through a report's 10,000,000 bytes.
- DATA is the folder that it saves in, which has to be on a disk that lasts. After the first start, set DATA_THERE=1, so that it won't start empty if that disk is missing. Back it up with `out/backup --from FOLDER --to NEW_FOLDER`, and never with cp. Once a lead has renamed someone or created a key, a version that can't record that won't open the data.
- ADMIN_EMAIL and ADMIN_PASSWORD add the first quality lead. Use an address that's yours, since its mail can reset the password. If no lead can sign in, a new address adds another, under the first free name of "Quality Lead", "Quality Lead 2" and so on.
- SMTP is the mail relay's HOST:PORT, and SMTP_LOGIN is user:password@HOST if it needs a login. MAIL_FROM is the sender's address, and SITE_URL is where a mail's links lead.
- TZ is the team's time zone, such as Europe/Berlin, which decides when a quarantine becomes overdue. It's the machine's by default.
