# Reviews

## 2027-01-07, of 6fc830b
I found four bugs, each where a `JOIN` meets another member's commit. None showed in a `JOIN` by itself.

### What I tried
All of it was over TCP, against the built server.
- `JOIN` at the edges of its rules, with pins, odd names, a guest saved under two spellings, and between a suggestion and its `ACCEPT`. About 20 cases by hand of a `JOIN` beside someone else's draft.
- About 3,700 random sessions of two members, following each guest, request and pin through `COMMIT` and `REBASE`. They reused no id, changed no name and dropped nothing, and found no fault.
- Strangers, ushers, repeats, cut and overlong lines, four connections joining at once, a kill and restart, a journal cut short, a linked data folder and a second server on one folder.
- 20,000 guests with 1,500 `JOIN`s in one draft, then `FILL`, `SUGGEST`, `COMMIT` and `REBASE`, and `SUGGEST` in a nearly full hall of 300 tables. No request that I timed took half a second.

### Bugs, worst first
Each case begins on a fresh server, where ada sends these lines. Every line below got `OK`, unless another reply is given.

    ADD TABLE t1 4
    ADD TABLE t2 4 bride=2
    ADD HOUSEHOLD ade bride: Adébáyọ̀, Ọlá; Adébáyọ̀, Fúnmi
    ADD HOUSEHOLD son bride: Adébáyọ̀, Túndé
    ADD HOUSEHOLD eze groom: Eze, Ngozi; Eze, Chidi
    ADD HOUSEHOLD obi groom: Obi, Ada
    ADD HOUSEHOLD musa bride: Musa, Sani; Musa, Amina; Musa, Bello
    SEAT ade t1
    SEAT son t2
    SEAT eze t2
    COMMIT

#### 1. If the newcomer's name was corrected, `REBASE` keeps half of a `JOIN`, and loses him or his request

    ada:  SET HOUSEHOLD son bride: Adébáyọ̀, Babátúndé
    ada:  JOIN ade son
    bola: SET HOUSEHOLD ade bride: Adébáyọ̀, Ọlá; Adébáyọ̀, Fúnmi; Adébáyọ̀, Bísí
    bola: COMMIT
    ada:  COMMIT    (clash household ade, ERR conflict)
    ada:  REBASE
    ada:  COMMIT

**Right answer:** the son is still at t2, under either name. Nobody dropped him. NOTES.md says that a `REBASE` that gives up a guest's move into one household also gives up the change that took them out of the other, and it does so if the name isn't corrected.

**What it did:** `REBASE` listed only `household ade …` as given up, and kept `household son dropped`. The commit was `OK 3`, and the ushers' list has neither Túndé nor Babátúndé. He's also lost if the name is corrected after the `JOIN`. A change of tone marks alone is safe.

A committed keep-apart request is lost in the same way:

    ada:  APART son obi
    ada:  COMMIT
    ada:  JOIN ade son
    ada:  SET HOUSEHOLD ade bride: Adébáyọ̀, Ọlá; Adébáyọ̀, Fúnmi; Adébáyọ̀, Dr Túndé
    bola: SEAT obi t1
    bola: COMMIT
    ada:  COMMIT    (apart ade obi t1, ERR conflict)
    ada:  REBASE
    ada:  COMMIT

**Right answer:** the son and obi stay apart (rule 3). NOTES.md says that a `REBASE` keeps or gives up a passed request and the guests' move together, and it does so without the `SET`.

**What it did:** `REBASE` gave up only `request ade obi apart`. The commit was `OK 4`, with Dr Túndé and Obi, Ada both at t1, and `REQUESTS` is empty.

#### 2. If the freed id is used again, two drafts seat a keep-apart pair at one table, and both commit

    ada:  JOIN ade son
    ada:  ADD HOUSEHOLD son groom: Okafor, Emeka
    bola: APART son obi
    bola: SEAT obi t1
    bola: COMMIT
    ada:  COMMIT

**Right answer:** the second `COMMIT` gets `ERR conflict`, as it does without the `ADD`. bola asked to keep Túndé from Obi, Ada, and SPEC.md says that two such drafts cannot both commit. The ticket's case 3 reuses an id in just this way.

**What it did:** `OK 2` and `OK 3`, in either order, with no warning. Túndé and Obi, Ada are both at t1, and `apart obi son` now binds Okafor, Emeka, whom bola has never seen.

A seat and a pin go to the stranger too. ada sends `JOIN ade obi` and `ADD HOUSEHOLD obi groom: Obi, Emeka`, and bola commits `SEAT obi t2` and `PIN obi`. ada's `COMMIT` is `OK 3`. Obi, Ada, whom bola pinned at t2, is at t1, and Emeka is pinned at t2. A `DROP HOUSEHOLD` in place of the `JOIN` also hands the seat and the pin to the new household.

#### 3. If both households had the same keep-apart request, dropping one loses the other, and the pair share a table

    ada:  APART ade obi
    ada:  APART son obi
    ada:  COMMIT
    ada:  JOIN ade son
    bola: DROP REQUEST ade obi
    bola: SEAT obi t1
    bola: COMMIT
    ada:  COMMIT

**Right answer:** ada's `COMMIT` gets `ERR conflict`. Nobody withdrew the son's request: just before it, bola's `REQUESTS` shows `apart obi son`, and ada's shows `apart ade obi`. NOTES.md mentions that the joined household ends with no request, but its rule 3 and SPEC.md both rule out this result.

**What it did:** `OK 4`, with no warning. Túndé and Obi, Ada are both at t1, and `REQUESTS` is empty. A `REBASE` first replies `OK 0`, and ends the same way.

#### 4. If the freed id is used again, a `REBASE` that gives up the `JOIN` brings the household back without its seat or group, and with a stranger's request

    ada:  GROUP choir son
    ada:  COMMIT
    ada:  JOIN ade son
    ada:  ADD HOUSEHOLD son groom: Okafor, Emeka
    ada:  TOGETHER son obi
    bola: SET HOUSEHOLD ade bride: Adébáyọ̀, Ọlá; Adébáyọ̀, Fúnmi; Adébáyọ̀, Bísí
    bola: COMMIT
    ada:  COMMIT    (clash household ade, ERR conflict)
    ada:  REBASE
    ada:  COMMIT

**Right answer:** Túndé is `son bride 1 at t2 group=choir`, with no request. NOTES.md says that if a `REBASE` gives up adding or dropping a household, the changes to its seat, requests and group go too.

**What it did:** `REBASE` listed only the two households. The commit was `OK 4`, and Túndé is `son bride 1 waiting`, in no group, with Okafor's request `together obi son`.

### For the owner to decide
README.md or NOTES.md allows each of these. I saw each one, and it could hurt someone.
- **A guest who was taken off the list stays on it.** ada commits `JOIN ade son`, and then bola commits a `DROP HOUSEHOLD son` from an older draft. bola gets `OK`, and Túndé is still at t1. Should that clash?
- **A withdrawn request comes back.** With `APART son obi` committed, ada sends `JOIN ade son`, and bola commits `DROP REQUEST son obi`. ada's `COMMIT` is `OK`, and the plan has `apart ade obi`. Should that clash?
- **A `REBASE` can leave a request that nobody made.** With `APART son obi` committed, ada sends `JOIN ade son`, and bola commits `JOIN eze son`. ada's `REBASE` gives up her `JOIN` but keeps `apart ade obi`, which now binds only the parents.
- **A guest who was saved under two spellings can be lost.** If bola's draft is older than the second spelling, and he and ada each drop a different one, both commits are `OK` and the guest is gone. This takes data from an early release.
- **One usher's token can lock the committee out.** With 512 MB, it took all 64 connections, and ada's `LOGIN` got `ERR busy`. Should some be kept for members?
- **One person can be listed twice** as `Eze, Ngozi` and `Ngozi Eze`, or as `Bǝla` (U+01DD) and `Bəla` (U+0259), which look the same. Is a warning wanted?

## 2027-01-07, of b0ca7f7
A second review of the same code, which looked where the first didn't. I found one bug, a relative of bug 1 above. Those four still stand, since no code has changed.

### What I tried
All of it was over TCP, against the built server.
- **Upgrades.** I built five earlier releases, and took random plans and drafts through 342 upgrades, with guests under two spellings. Nothing saved was lost or changed. About 90,000 random commands on that data, from three members, gave no panic and lost no guest who was in both a draft and the latest plan.
- **`SUGGEST`.** About 3,700 answers in small halls with shares, honor, pins, requests and reservations all matched my own brute force, in the chain's length too. It found a chain in each of 115 nearly full halls of 30 to 300 tables that I built to have one.
- **Storage.** 30 kills and `SIGTERM`s while four members were committing lost no confirmed commit. A file that couldn't grow gave `ERR down`, and a flipped bit in the journal gave exit code 4.
- **Scripts.** 12,000 lines sent without waiting loaded 20,000 guests into one draft in 30 s. Sending them again, or 10,000 `SHOW`s, held nobody else up. 400 commits at that size left memory and disk flat, and two clashing `FILL`s of 5,000 households were rebased in 0.3 s.
- Odd numbers, names and token settings, and about 15 cases of two drafts by hand.

### Bug
#### 5. If someone else corrects a newcomer's name, a `JOIN` gives him two places
Begin with the same lines as above. In bug 1 the member who joins corrects the name, and the guest is lost. Here another member does, and he's doubled.

    ada:  JOIN ade son
    bola: SET HOUSEHOLD son bride: Adébáyọ̀, Babátúndé
    bola: COMMIT
    ada:  COMMIT    (clash household son, ERR conflict)
    ada:  REBASE
    ada:  COMMIT

**Right answer:** `REBASE` gives up the whole `JOIN`, as in the ticket's case 6, and as it does if bola changes only tone marks. Then ade has two guests at t1, Babátúndé is at t2, and there are 9 guests. SPEC.md says that no guest has two places, and the ticket that a `JOIN` lists none twice. README.md warns that two names for one person go unnoticed, but nobody added a guest here.

**What it did:** `REBASE` gave up `household son dropped` and `seat son waiting`, but kept the son in ade. The commit was `OK 3`, and the ushers' list has 10 guests, with `t1 ade Adébáyọ̀, Túndé` and `t2 son Adébáyọ̀, Babátúndé`. The same happens to a guest who's moved by two `SET HOUSEHOLD`s.

It can also happen with no conflict and no `REBASE`:

    ada:  JOIN ade son
    bola: JOIN musa son
    bola: COMMIT
    bola: SET HOUSEHOLD musa bride: Musa, Sani; Musa, Amina; Musa, Bello; Adébáyọ̀, Babátúndé
    bola: SET TABLE t2 6
    bola: SEAT musa t2
    bola: COMMIT
    ada:  COMMIT

**Right answer:** ada's `COMMIT` gets `ERR conflict`, as it does before the name is corrected.

**What it did:** `OK 4`, with no warning. There are 10 guests, with Túndé at t1 and Babátúndé at t2.

### For the owner to decide
I saw each of these, and it could hurt someone, but none breaks a written rule.
- **A request or a pin can get `OK` and not be saved.** With `APART ade obi` committed, ada begins a draft with any edit. bola commits `DROP REQUEST ade obi` and `SEAT obi t1`. ada then sends `APART ade obi` and `COMMIT`, and both are `OK`, but the pair share t1 and there's no request. Her older draft still had it, so it was no change. A `PIN` goes the same way. Should the reply say that nothing changed?
- **What a `REBASE` gives up is only in its reply.** ada adds a household of 60, and bola commits one of those guests. Her `REBASE` gives up all 60. If her connection drops before the reply, a second `REBASE` is `OK 0`, and nothing shows what went. Should the last list be kept?
- **Open lists can stop the committee's work.** With 512 MB and 20,000 guests, one usher's token kept a cursor on each of about 100 versions, over 13 connections. ada's edits and commits then ended her connection with no reply, until the usher's were closed. Nothing saved was lost. Should old cursors expire?
- **A `REBASE` can seat people at a table that you didn't mean.** ada adds t3 as a table of honor and pins an elder there, while bola commits an ordinary t3. Her `REBASE` lists only the table as given up, and the elder is pinned at bola's. Should the seats go with the table?
- **Requests that can never be met are accepted.** While all three are waiting, `TOGETHER obi musa`, `TOGETHER musa son` and `APART obi son` commit. `FILL` then leaves them waiting and `SUGGEST` says `no_room`, even beside an empty table of 20. Only `SEAT` says why.
- **Replacing the data folder under a running server loses later commits.** They're confirmed, but aren't in the folder that a restart opens. README.md could say to stop the server before restoring a backup.
