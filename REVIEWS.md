# Reviews

## 8 January 2027, at f3c5dbb
I found two bugs, both in the page's searches for a test, and none in the server.

### What I tried
- **The built server:** visitors, newcomers and a disabled lead, 12,000 odd names and suites, odd XML and RUNs, reports of 120,000 listed tests (under a second each), and reports of nearly 10 MB. Eight callers merged, quarantined, restored and reported at once until the server was killed. After a restart, every merge and report that had been answered was there, whole, and no behavior was unguarded.
- **The page, in scenes and in Chromium:** merging with late and lost replies, a double click, and either test deleted meanwhile. Also screens left open past midnight or for a week, odd addresses, gray guards, nine tabs, and 10,000 tests.

### Bugs
**1. Typing a test's name and pressing Enter can choose another test to merge into.**
- Input: the suite "pay" has "amex", "card", "visa" and "wallet". All guard Paying, and "card" also guards Refunds. On the page of "card", open Merge into… and let its list load. With 300 ms of network latency, type "wallet" at 150 ms a letter, press Enter 250 ms later, wait two seconds, and click Merge.
- Right answer: "card" is merged into "wallet", or nothing is chosen yet. NOTES.md says that the dialog finds the tests that have every word typed, and "amex" has none.
- What it did: the field read "wallet", and the list had just "pay > wallet", highlighted. But "card" was merged into "amex", which became the only guard of Refunds. The only sign beforehand was the line under the list, "pay > amex gains Refunds." A merge can't be undone.
- I saw the wrong choice at 200 ms too, and with no added latency on 10,000 tests when Enter came at once. It took Chromium on the built server: a scene with `:late_reply` or `:late_request` chose the right test.

**2. "Link a test" can't find a test whose line is part of 50 older ones.**
- Input: in the suite "pay", add "refund case 0" to "refund case 49", and then "refund". On a behavior's screen, click Link a test, and type the whole line, "pay > refund".
- Right answer: "pay > refund" is offered, as Merge into… would offer it. There's nothing more to type that would narrow the search.
- What it did: it offered the other 50, with no sign that any were left out. Enter got "Choose one of the options.", and nothing was linked. The way round is to link it from the test's own page.

### For the owner to decide
I saw each of these happen. None breaks a written rule, but each could hurt someone.
1. **A merge can delete a behavior's only real guard without the lead.** A developer merged the last guard of Refunds into an unrelated test, which then counted as its guard. Merging a running test into one that's Not running also goes through, and the dialog shows neither one's marks. So a merge in the wrong direction loses the results and leaves "No guard is running". Should the dialog warn of that?
2. **A waiting request grows with a merge.** Bo asked to delete "old" as obsolete. Ann merged the last guard of Saving into "old", and the request then cost Saving too, still under Bo's name and reason. The lead is shown the larger cost, but not that it has grown since Bo asked. Should such a merge be refused?
3. **A quarantined duplicate can't be merged** (the open question in NOTES.md). Restoring it first works, but the kept test is then switched on, with no return date and no record of that quarantine on its page. So a flaky test that's renamed in the code drops out of quarantine.
4. **The history doesn't show a change of suite.** A developer quarantined "spare > login", moved the last guard "auth > login" to another suite, and moved the quarantined test to "auth". The skip list then had the real guard, and its behavior still counted one. You've allowed such renaming, but the history only says "edited the test login", twice. Should it give the old suite and the new?
5. **A disabled lead's invitations still work.** A lead invited a second address as a lead, and was then disabled. The link still made a working lead. Should disabling someone end their invitations?
6. **Some reports give a wrong mark, or none, without saying so.** "parses a" passing and "parses A" failing count as one test, which is marked Flaky. A test that passed on a retry, written as Maven's `<flakyFailure>`, counts as passed. A name of over 200 characters is dropped, and isn't in the reply's counts.
7. **Already settled, and still so:** a developer can clear "overdue" by restoring a test and quarantining it again, and can quarantine a behavior's only running guard without the lead while one that's Not running remains. "Ann" with a zero-width space can be invited beside "Ann".
