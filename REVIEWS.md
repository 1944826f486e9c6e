# Reviews

## 2027-01-08, of 82c4469

### Bugs
One was found, and it needs a large newsletter. No wrong winner, price or invoice was found.

**A heavy backlog of due issues takes minutes to close, and the server is idle for most of them.**
- **Input:** Approve 5,000 sponsors with 40-character names. Each sets a campaign with a price of 9, a budget of 100, a total budget of 1,000 and 50 competitors whose 40-character names nobody has. README.md says that this many campaigns work. Open 52 issues at 0.50 with the same deadline, stop the server until that has passed, and start it. Then send only `GET /issues/:id`, until each has closed.
- **Right answer:** They all close in about 14 s. An issue closes by itself at its deadline, and that's how long the same backlog took when one `POST /campaign/pause` was sent after the start.
- **What it did:** The last one closed after 194 s, of which the server worked for 22 s. It stopped for 3, 5, 8, 17, 33, 55 and 59 s between closings, and logged "closes is stuck … another issue has to close first". The rest stayed `open` past their deadline meanwhile. With the deadlines 10 ms apart, it took 132 s.
- **Smaller cases:** 26 issues took 25 s. With no downtime, 13 that shared a deadline took 20 s, of which 5 s was work. 52 issues took 5 s or less with 1,000 such campaigns, or with 5,000 that named 3 competitors each. README.md mentions the log line, but not the wait.

### For the owner to decide
These follow the rules as they're written, but could hurt someone. Each was seen in the built server.
1. **A raised reserve drops a bid without warning, and its sponsor's campaign with it** (NOTES.md's two questions). `a` had a campaign at 5.00, and bid 1.00 by hand. The reserve went from 0.50 to 1.50, and the issue closed with no slot sold. `a`'s bid had looked the same as ever. The ticket says that nobody has to bid again.
2. **A mistyped count can lose a campaign's payment.** A campaign with 100 in all won at 0.50. The writer uploaded 2 clicks for 200, and the next issue closed and held the other 99. Correcting the count to 200 then billed 1.00, where the right count would have billed 100.00. Sending 200 again, once 94 was available, changed nothing.
3. **Memory grows with every closing, since each campaign's bid is kept for good.** The 5,000 campaigns above add about 20 MB an issue, and the server used 1.1 GB after 52. With `STET_MEMORY=1G`, the 34th closing got 503. README.md's sizes don't mention this growth.
4. **Too many campaigns stop the writer from closing early.** With 50 competitors each, 15,000 worked, and 20,000 got 413. Taking approvals away mended that, as README.md says, and an issue with all 20,000 did close at its deadline.
5. **A sponsor can have the top slot almost for free.** A bid of 3.00 with a budget of 3.00 beat one of 2.00, and paid 2.00 for 1,000 clicks. A bid of 9.00 that named the bidders of 8.00 and 7.00 appeared alone, at 0.50.
6. **A misspelled competitor protects nobody.** `a` named `bb` for `b`, got 200, and appeared beside `b`.
7. **A stranger can take the name that's meant for a new writer.** After someone joined as `editor`, starting with `WRITER_NAME=editor` only logged a warning, and the old writer's token still worked.
8. **The writer can find a winner's budget.** Uploading 100,000,000 clicks showed a budget of 5,000 exactly.

### What was tried
- 30,000 random steps against a separate model that finds each price by trying every cent, with about 1,000 closings. They had ties, conflicts, changing reserves and approvals, campaigns that ran short, corrected counts, pages of invoices and `kill -9`. Every answer agreed.
- The limits and odd spellings of amounts, counts, deadlines, titles, names and page cursors, and repeated idempotency keys.
- Strangers and unapproved sponsors on the writer's routes, and replacing the writer several times among 5,000 accounts, with taken names and bad passwords.
- Bids, a new reserve, a pause and two closings racing with a deadline, and four uploads at once.
- Backlogs of up to 2,000 issues with five campaigns, which closed within 4 s.
- A second server on the same data, which was refused, and data reached through a link. A data file that was cut short is refused after a clean stop. After `kill -9`, the store takes the cut for a torn write, logs it, and starts without the changes that were cut off.

Setting the clock back, and measuring secrets by how long replies take, weren't tried.

## 2027-01-08, of b12d6b6
This looked where the review above didn't. The code is the same, so that review's bug and cases still stand.

### Bugs
No new kind of bug was found, and no wrong winner, price or invoice. But the one above doesn't need a large newsletter.

**After a full disk, even a tiny backlog of due issues takes minutes to close.**
- **Input:** Approve one sponsor, with a campaign at a price of 3, a budget of 100 and a total budget of 150. Open 13 issues at 0.50, with deadlines 10 s apart. Make the server's writes fail from before the first deadline until 100 s after the last, by ignoring SIGXFSZ and lowering its RLIMIT_FSIZE to 1 with `prlimit`. Writes then get 507 `full`. Lift the limit, open another issue to see that writes work, and then send only `GET /issues/:id`.
- **Right answer:** They all close as soon as the first does, since an issue closes by itself at its deadline and nothing is in their way. One `POST /campaign/pause` closed the same backlog in under 0.1 s.
- **What it did:** The first closed after 1 s, the second after 36 s, and the rest one every 10 s, so the last stayed `open` for 146 s. They did close in order.
- **Other cases:** 4 issues that were 20 s apart took 76 s, and 13 with one deadline took 34 s. In a scene with `set_disk_fault(:full)` for 600 s, 13 that were 20 s apart took over 4 minutes, so a test can show this without 5,000 campaigns.

### For the owner to decide
These follow the rules as they're written too. Each was seen in the built server, except 14, which was seen in a scene.

9. **The writer can find a campaign's exact price, and then charge it.** NOTES.md accepts that its terms can be narrowed down, but one issue is enough. The writer joined as a sponsor, approved that account, and bid 10,000. Its price of 7.44 showed the campaign's 7.43. With the next issue's reserve changed to 7.43, the campaign paid its whole bid.
10. **An issue that's opened by mistake can't be canceled, and campaigns win it.** One held all of a campaign's 100, so the next issue sold nothing. Uploading 0 clicks freed the money, but cut that sponsor's estimate from 200 to 50, and another's from 200 to 150. Raising the reserve to 10,000 only helps before closing.
11. **When the audience grows, early sponsors are ranked by their old counts.** `a` had 20 ads of 100 clicks, and `b` then had 20 of 1,000, all in the top slot. `a`'s bid of 5.00 came third, behind `b`'s 1.00 and a newcomer's 1.50.
12. **Competitors can meet though nobody misspelled a name.** `a`'s campaign named `b`. When `a` bid by hand and named nobody, it appeared beside `b`. When `b` joined again as `b2`, as a sponsor who is locked out has to, `a`'s campaign appeared beside `b2`.
13. **Any stranger can read the sponsors' names, and work out their clicks.** An account that was never approved got an estimate of 137 after `a`'s only ad had 137 clicks, and 274.5 after `b`'s had 412. Both issues had one winner, so those are the counts on their invoices.
14. **A clock that's briefly too fast closes every issue for good.** It was a year ahead for 5 s, and three weekly issues closed and held all of a campaign's 250. Once it was put right, a bid still got 409.
15. **Once memory runs short (case 3), a due issue stays open, and sponsors can't pause.** With `STET_MEMORY=512M` and the 5,000 campaigns, the 15th closing got 503. So did a pause, once an issue was due. After a restart with that limit, the issue was still open, and `close` still got 503.

README.md says that an earlier build won't start on upgraded data. The last one from before campaigns (3fe48a1) did start, until a campaign had been set. No harm came of that.

### What was tried
- In scenes, setting the clock back by 40 s and by days, and forward a year and back, with a power loss. Later issues closed on time, and no closed issue, old password or old token came back.
- Data written by the builds from before approvals and before campaigns, with 260 sponsors, 40 issues in every stage and one that came due while the server was down. The new build was killed 15 times as it started. Every issue, bid, result, invoice and estimate that was compared read as before.
- Holding back a request's last byte while its password was changed, its session ended, its approval was taken away, the reserve rose or the deadline passed. Each was refused.
- 6,000 damaged page cursors, and cursors from another sponsor or list. Look-alike names, odd ids, repeated JSON fields, deadlines in the year 10000, and idempotency keys on the account routes. The log showed no terms of a refused bid.
- With the 5,000 campaigns: closings while 200 sponsors kept writing, which took under 0.5 s each, a pause behind 150 due issues, which worked after 26 s, and 14 stops and kills among closings and uploads, which lost nothing that was acknowledged.
- A stranger asking for its estimate on 400 connections, after 3,650 issues. Bids and a deadline were held up by under 0.2 s.
- Reply times for an issue with 1,500 bids and one with none. Their medians differed by at most 17 µs, or 3%. Whether a patient caller could use that wasn't settled.
- README.md's examples, which gave the amounts that it says.

Restoring a backup, and running behind a proxy, weren't tried.
