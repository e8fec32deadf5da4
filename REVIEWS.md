# Reviews

## 2027-01-07, of 6fc830b
I found four bugs, each where a `JOIN` meets another member's commit. None showed in a `JOIN` by itself.

### What I tried
All of it was over TCP, against the built server.
- `JOIN` at the edges of its rules, with pins, odd names, a guest saved under two spellings, and between a suggestion and its `ACCEPT`. About 20 cases by hand of a `JOIN` beside someone else's draft.
- About 3,700 random sessions of two members, following each guest, request and pin through `COMMIT` and `REBASE`. They reused no id, changed no name and dropped nothing, and found no fault.
- Strangers, ushers, repeats, cut and overlong lines, four connections joining at once, a kill and restart, a journal cut short, a linked data folder and a second server on one folder.
- 20,000 guests with 1,500 `JOIN`s in one draft, then `FILL`, `SUGGEST`, `COMMIT` and `REBASE`, and `SUGGEST` in a nearly full hall of 300 tables. No request that I timed took half a second.

### Bugs, worst first
Each case begins on a fresh server, where ada sends these lines. Every line below got `OK`, unless another reply is given.

    ADD TABLE t1 4
    ADD TABLE t2 4 bride=2
    ADD HOUSEHOLD ade bride: Adébáyọ̀, Ọlá; Adébáyọ̀, Fúnmi
    ADD HOUSEHOLD son bride: Adébáyọ̀, Túndé
    ADD HOUSEHOLD eze groom: Eze, Ngozi; Eze, Chidi
    ADD HOUSEHOLD obi groom: Obi, Ada
    ADD HOUSEHOLD musa bride: Musa, Sani; Musa, Amina; Musa, Bello
    SEAT ade t1
    SEAT son t2
    SEAT eze t2
    COMMIT

#### 1. If the newcomer's name was corrected, `REBASE` keeps half of a `JOIN`, and loses him or his request

    ada:  SET HOUSEHOLD son bride: Adébáyọ̀, Babátúndé
    ada:  JOIN ade son
    bola: SET HOUSEHOLD ade bride: Adébáyọ̀, Ọlá; Adébáyọ̀, Fúnmi; Adébáyọ̀, Bísí
    bola: COMMIT
    ada:  COMMIT    (clash household ade, ERR conflict)
    ada:  REBASE
    ada:  COMMIT

**Right answer:** the son is still at t2, under either name. Nobody dropped him. NOTES.md says that a `REBASE` that gives up a guest's move into one household also gives up the change that took them out of the other, and it does so if the name isn't corrected.

**What it did:** `REBASE` listed only `household ade …` as given up, and kept `household son dropped`. The commit was `OK 3`, and the ushers' list has neither Túndé nor Babátúndé. He's also lost if the name is corrected after the `JOIN`. A change of tone marks alone is safe.

A committed keep-apart request is lost in the same way:

    ada:  APART son obi
    ada:  COMMIT
    ada:  JOIN ade son
    ada:  SET HOUSEHOLD ade bride: Adébáyọ̀, Ọlá; Adébáyọ̀, Fúnmi; Adébáyọ̀, Dr Túndé
    bola: SEAT obi t1
    bola: COMMIT
    ada:  COMMIT    (apart ade obi t1, ERR conflict)
    ada:  REBASE
    ada:  COMMIT

**Right answer:** the son and obi stay apart (rule 3). NOTES.md says that a `REBASE` keeps or gives up a passed request and the guests' move together, and it does so without the `SET`.

**What it did:** `REBASE` gave up only `request ade obi apart`. The commit was `OK 4`, with Dr Túndé and Obi, Ada both at t1, and `REQUESTS` is empty.

#### 2. If the freed id is used again, two drafts seat a keep-apart pair at one table, and both commit

    ada:  JOIN ade son
    ada:  ADD HOUSEHOLD son groom: Okafor, Emeka
    bola: APART son obi
    bola: SEAT obi t1
    bola: COMMIT
    ada:  COMMIT

**Right answer:** the second `COMMIT` gets `ERR conflict`, as it does without the `ADD`. bola asked to keep Túndé from Obi, Ada, and SPEC.md says that two such drafts cannot both commit. The ticket's case 3 reuses an id in just this way.

**What it did:** `OK 2` and `OK 3`, in either order, with no warning. Túndé and Obi, Ada are both at t1, and `apart obi son` now binds Okafor, Emeka, whom bola has never seen.

A seat and a pin go to the stranger too. ada sends `JOIN ade obi` and `ADD HOUSEHOLD obi groom: Obi, Emeka`, and bola commits `SEAT obi t2` and `PIN obi`. ada's `COMMIT` is `OK 3`. Obi, Ada, whom bola pinned at t2, is at t1, and Emeka is pinned at t2. A `DROP HOUSEHOLD` in place of the `JOIN` also hands the seat and the pin to the new household.

#### 3. If both households had the same keep-apart request, dropping one loses the other, and the pair share a table

    ada:  APART ade obi
    ada:  APART son obi
    ada:  COMMIT
    ada:  JOIN ade son
    bola: DROP REQUEST ade obi
    bola: SEAT obi t1
    bola: COMMIT
    ada:  COMMIT

**Right answer:** ada's `COMMIT` gets `ERR conflict`. Nobody withdrew the son's request: just before it, bola's `REQUESTS` shows `apart obi son`, and ada's shows `apart ade obi`. NOTES.md mentions that the joined household ends with no request, but its rule 3 and SPEC.md both rule out this result.

**What it did:** `OK 4`, with no warning. Túndé and Obi, Ada are both at t1, and `REQUESTS` is empty. A `REBASE` first replies `OK 0`, and ends the same way.

#### 4. If the freed id is used again, a `REBASE` that gives up the `JOIN` brings the household back without its seat or group, and with a stranger's request

    ada:  GROUP choir son
    ada:  COMMIT
    ada:  JOIN ade son
    ada:  ADD HOUSEHOLD son groom: Okafor, Emeka
    ada:  TOGETHER son obi
    bola: SET HOUSEHOLD ade bride: Adébáyọ̀, Ọlá; Adébáyọ̀, Fúnmi; Adébáyọ̀, Bísí
    bola: COMMIT
    ada:  COMMIT    (clash household ade, ERR conflict)
    ada:  REBASE
    ada:  COMMIT

**Right answer:** Túndé is `son bride 1 at t2 group=choir`, with no request. NOTES.md says that if a `REBASE` gives up adding or dropping a household, the changes to its seat, requests and group go too.

**What it did:** `REBASE` listed only the two households. The commit was `OK 4`, and Túndé is `son bride 1 waiting`, in no group, with Okafor's request `together obi son`.

### For the owner to decide
README.md or NOTES.md allows each of these. I saw each one, and it could hurt someone.
- **A guest who was taken off the list stays on it.** ada commits `JOIN ade son`, and then bola commits a `DROP HOUSEHOLD son` from an older draft. bola gets `OK`, and Túndé is still at t1. Should that clash?
- **A withdrawn request comes back.** With `APART son obi` committed, ada sends `JOIN ade son`, and bola commits `DROP REQUEST son obi`. ada's `COMMIT` is `OK`, and the plan has `apart ade obi`. Should that clash?
- **A `REBASE` can leave a request that nobody made.** With `APART son obi` committed, ada sends `JOIN ade son`, and bola commits `JOIN eze son`. ada's `REBASE` gives up her `JOIN` but keeps `apart ade obi`, which now binds only the parents.
- **A guest who was saved under two spellings can be lost.** If bola's draft is older than the second spelling, and he and ada each drop a different one, both commits are `OK` and the guest is gone. This takes data from an early release.
- **One usher's token can lock the committee out.** With 512 MB, it took all 64 connections, and ada's `LOGIN` got `ERR busy`. Should some be kept for members?
- **One person can be listed twice** as `Eze, Ngozi` and `Ngozi Eze`, or as `Bǝla` (U+01DD) and `Bəla` (U+0259), which look the same. Is a warning wanted?
