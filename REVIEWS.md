# Reviews

## 8 January 2027, at f3c5dbb
I found two bugs, both in the page's searches for a test, and none in the server.

### What I tried
- **The built server:** visitors, newcomers and a disabled lead, 12,000 odd names and suites, odd XML and RUNs, reports of 120,000 listed tests (under a second each), and reports of nearly 10 MB. Eight callers merged, quarantined, restored and reported at once until the server was killed. After a restart, every merge and report that had been answered was there, whole, and no behavior was unguarded.
- **The page, in scenes and in Chromium:** merging with late and lost replies, a double click, and either test deleted meanwhile. Also screens left open past midnight or for a week, odd addresses, gray guards, nine tabs, and 10,000 tests.

### Bugs
**1. Typing a test's name and pressing Enter can choose another test to merge into.**
- Input: the suite "pay" has "amex", "card", "visa" and "wallet". All guard Paying, and "card" also guards Refunds. On the page of "card", open Merge into… and let its list load. With 300 ms of network latency, type "wallet" at 150 ms a letter, press Enter 250 ms later, wait two seconds, and click Merge.
- Right answer: "card" is merged into "wallet", or nothing is chosen yet. NOTES.md says that the dialog finds the tests that have every word typed, and "amex" has none.
- What it did: the field read "wallet", and the list had just "pay > wallet", highlighted. But "card" was merged into "amex", which became the only guard of Refunds. The only sign beforehand was the line under the list, "pay > amex gains Refunds." A merge can't be undone.
- I saw the wrong choice at 200 ms too, and with no added latency on 10,000 tests when Enter came at once. It took Chromium on the built server: a scene with `:late_reply` or `:late_request` chose the right test.

**2. "Link a test" can't find a test whose line is part of 50 older ones.**
- Input: in the suite "pay", add "refund case 0" to "refund case 49", and then "refund". On a behavior's screen, click Link a test, and type the whole line, "pay > refund".
- Right answer: "pay > refund" is offered, as Merge into… would offer it. There's nothing more to type that would narrow the search.
- What it did: it offered the other 50, with no sign that any were left out. Enter got "Choose one of the options.", and nothing was linked. The way round is to link it from the test's own page.

### For the owner to decide
I saw each of these happen. None breaks a written rule, but each could hurt someone.
1. **A merge can delete a behavior's only real guard without the lead.** A developer merged the last guard of Refunds into an unrelated test, which then counted as its guard. Merging a running test into one that's Not running also goes through, and the dialog shows neither one's marks. So a merge in the wrong direction loses the results and leaves "No guard is running". Should the dialog warn of that?
2. **A waiting request grows with a merge.** Bo asked to delete "old" as obsolete. Ann merged the last guard of Saving into "old", and the request then cost Saving too, still under Bo's name and reason. The lead is shown the larger cost, but not that it has grown since Bo asked. Should such a merge be refused?
3. **A quarantined duplicate can't be merged** (the open question in NOTES.md). Restoring it first works, but the kept test is then switched on, with no return date and no record of that quarantine on its page. So a flaky test that's renamed in the code drops out of quarantine.
4. **The history doesn't show a change of suite.** A developer quarantined "spare > login", moved the last guard "auth > login" to another suite, and moved the quarantined test to "auth". The skip list then had the real guard, and its behavior still counted one. You've allowed such renaming, but the history only says "edited the test login", twice. Should it give the old suite and the new?
5. **A disabled lead's invitations still work.** A lead invited a second address as a lead, and was then disabled. The link still made a working lead. Should disabling someone end their invitations?
6. **Some reports give a wrong mark, or none, without saying so.** "parses a" passing and "parses A" failing count as one test, which is marked Flaky. A test that passed on a retry, written as Maven's `<flakyFailure>`, counts as passed. A name of over 200 characters is dropped, and isn't in the reply's counts.
7. **Already settled, and still so:** a developer can clear "overdue" by restoring a test and quarantining it again, and can quarantine a behavior's only running guard without the lead while one that's Not running remains. "Ann" with a zero-width space can be invited beside "Ann".

## 8 January 2027, second review, at ea68f5f
I found two more bugs, one in README.md's build job and one in the page, and none in the server. The code hasn't changed since the review above, so its two bugs are still open.

### What I tried
- **README.md's build job,** run as written against the built server, with curl and a stand-in for `run-tests`. Also chunked reports, and 24 of over 9 MB at once.
- **Accounts and keys:** odd addresses, a disabled invitee's link, two leads demoting each other at once, and a tab that's open while its person is disabled or demoted. Also ADMIN_EMAIL set to someone who has an account, a mail relay that's down or refuses one address, and a key after a password reset or 800 days.
- **Running it:** a second server on the same data, a journal that's cut short, a clock that's set back, a misspelled TZ, plain http on a local network, and a restart with 60,000 tests of 20 results each. I didn't try the release or out/backup.
- **The page, in Chromium:** adding, editing and quarantining while someone else changes things or the server restarts. Also paging, searching, HTML in a name, 400 tests on one behavior, and a browser that's 25 hours behind the server.

### Bugs
**1. In README.md's build job, a quarantined test can fail the build.**
- Input: "card" and "wallet" in the suite "pay" guard Paying, and "card" is in quarantine. Run the job with "wallet" passing, in either of these cases:
  - "card" crashes the test runner, which writes no quarantined.xml.
  - "card" has been renamed "visa" in the code, so quarantined.xml has no `testcase`.
- Right answer: the job exits with 0. It says that the main tests decide whether the build passes, and that "The quarantined ones can't fail it". That's what a quarantine is for.
- What it did: it exited with 26 after the crash ("Can't open 'quarantined.xml'"), and with 22 after the renaming ("The report has no testcase."). Every test in the main run had passed.
- In a folder that's kept between builds, the crash gives a wrong mark instead. "card" passed once, and then crashed in nine builds. Each sent the first build's quarantined.xml under a new RUN, so "card" had 10 passes and was marked Ready to return.

**2. A behavior that's typed but not picked is dropped without a word.**
- Input: on the Runner screen, tick 25 unlisted tests and click Add the ticked tests. Type "Refunds", the whole name of a behavior, in "Behaviors that it guards", and click Add.
- Right answer: the tests are linked to Refunds, or the form says that nothing has been chosen, as "Link a test" does for text that isn't an option.
- What it did: it said "Added 25 tests.", and linked none of them. They're then no longer on offer, so each has to be linked by itself. Pressing Tab first makes no difference: the list closes, and the field still reads "Refunds", as if it were filled in. "Add a test" does the same.

### For the owner to decide
I saw each of these happen. None breaks a written rule.
1. **A test that's switched off in the code can count as passing.** An entry with `status="notrun"` and no `skipped` child, which is how GoogleTest writes a disabled test, got the result passed. Such a guard would never be marked Not running. Should that count as skipped?
2. **The skip list has the register's capitals, and not the runner's.** A test listed as "Pay > Card" matches the results of "pay > card", so it looks connected. But its line in the skip list is "Pay > Card", which a runner that minds capitals won't skip. Should the app warn when the two differ?
3. **A request doesn't give the test's suite.** Requests about "web > login" and "api > login" both read "asks to quarantine login". The lead has to tell them apart by their cost, or follow the link.
4. **Someone else's change can close a dialog.** Ann was typing a reason for the last row of the Tests screen's first page, when Bo quarantined a test on the second. Her row moved to the next page, and her dialog closed. A notice quoted her text, but she had to find the test and begin again.
5. **The Tests screen doesn't find a test by its skip-list line.** "pay > t01" finds nothing, though "t01 pay" finds it.
6. **Editing a name that has a line break joins two words.** A report's `parses&#10;two lnes` shows as "parses two lnes", but as "parsestwo lnes" in the Edit dialog. Mending the typo saved "parsestwo lines", which isn't the runner's name for it.
