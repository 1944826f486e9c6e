# Reviews

## 2027-01-08, of 82c4469

### Bugs
One was found, and it needs a large newsletter. No wrong winner, price or invoice was found.

**A heavy backlog of due issues takes minutes to close, and the server is idle for most of them.**
- **Input:** Approve 5,000 sponsors with 40-character names. Each sets a campaign with a price of 9, a budget of 100, a total budget of 1,000 and 50 competitors whose 40-character names nobody has. README.md says that this many campaigns work. Open 52 issues at 0.50 with the same deadline, stop the server until that has passed, and start it. Then send only `GET /issues/:id`, until each has closed.
- **Right answer:** They all close in about 14 s. An issue closes by itself at its deadline, and that's how long the same backlog took when one `POST /campaign/pause` was sent after the start.
- **What it did:** The last one closed after 194 s, of which the server worked for 22 s. It stopped for 3, 5, 8, 17, 33, 55 and 59 s between closings, and logged "closes is stuck … another issue has to close first". The rest stayed `open` past their deadline meanwhile. With the deadlines 10 ms apart, it took 132 s.
- **Smaller cases:** 26 issues took 25 s. With no downtime, 13 that shared a deadline took 20 s, of which 5 s was work. 52 issues took 5 s or less with 1,000 such campaigns, or with 5,000 that named 3 competitors each. README.md mentions the log line, but not the wait.

### For the owner to decide
These follow the rules as they're written, but could hurt someone. Each was seen in the built server.
1. **A raised reserve drops a bid without warning, and its sponsor's campaign with it** (NOTES.md's two questions). `a` had a campaign at 5.00, and bid 1.00 by hand. The reserve went from 0.50 to 1.50, and the issue closed with no slot sold. `a`'s bid had looked the same as ever. The ticket says that nobody has to bid again.
2. **A mistyped count can lose a campaign's payment.** A campaign with 100 in all won at 0.50. The writer uploaded 2 clicks for 200, and the next issue closed and held the other 99. Correcting the count to 200 then billed 1.00, where the right count would have billed 100.00. Sending 200 again, once 94 was available, changed nothing.
3. **Memory grows with every closing, since each campaign's bid is kept for good.** The 5,000 campaigns above add about 20 MB an issue, and the server used 1.1 GB after 52. With `STET_MEMORY=1G`, the 34th closing got 503. README.md's sizes don't mention this growth.
4. **Too many campaigns stop the writer from closing early.** With 50 competitors each, 15,000 worked, and 20,000 got 413. Taking approvals away mended that, as README.md says, and an issue with all 20,000 did close at its deadline.
5. **A sponsor can have the top slot almost for free.** A bid of 3.00 with a budget of 3.00 beat one of 2.00, and paid 2.00 for 1,000 clicks. A bid of 9.00 that named the bidders of 8.00 and 7.00 appeared alone, at 0.50.
6. **A misspelled competitor protects nobody.** `a` named `bb` for `b`, got 200, and appeared beside `b`.
7. **A stranger can take the name that's meant for a new writer.** After someone joined as `editor`, starting with `WRITER_NAME=editor` only logged a warning, and the old writer's token still worked.
8. **The writer can find a winner's budget.** Uploading 100,000,000 clicks showed a budget of 5,000 exactly.

### What was tried
- 30,000 random steps against a separate model that finds each price by trying every cent, with about 1,000 closings. They had ties, conflicts, changing reserves and approvals, campaigns that ran short, corrected counts, pages of invoices and `kill -9`. Every answer agreed.
- The limits and odd spellings of amounts, counts, deadlines, titles, names and page cursors, and repeated idempotency keys.
- Strangers and unapproved sponsors on the writer's routes, and replacing the writer several times among 5,000 accounts, with taken names and bad passwords.
- Bids, a new reserve, a pause and two closings racing with a deadline, and four uploads at once.
- Backlogs of up to 2,000 issues with five campaigns, which closed within 4 s.
- A second server on the same data, which was refused, and data reached through a link. A data file that was cut short is refused after a clean stop. After `kill -9`, the store takes the cut for a torn write, logs it, and starts without the changes that were cut off.

Setting the clock back, and measuring secrets by how long replies take, weren't tried.
