# Wedding table plan

A seating server for a wedding committee. Each member loads and rearranges households in a private draft. When one won't fit, the server suggests a short chain of moves. Associations can be put in groups, have tables kept for them, and be seated all at once. A commit merges the draft with everyone else's work, and ushers page through the result by name or by table. Plans and drafts are saved on disk.

## Running it

    stet build
    COMMITTEE=ada:replace-with-a-random-token tmp/main --listen 127.0.0.1:7000 --data data

`COMMITTEE` lists `name:token` pairs, separated by commas, and so does the optional `USHERS`. Make each token from 16 random bytes. Connections aren't encrypted, so reach the server from other machines through a tunnel.

Back up the data folder before you upgrade, since an earlier release may not start on what a later one has saved.

Connect with any line-based TCP client, such as `nc 127.0.0.1 7000`. Here `>` marks what you type.

    > LOGIN replace-with-a-random-token
    OK ada
    > ADD TABLE t1 4
    OK
    > ADD TABLE t2 2 groom=0
    OK
    > ADD HOUSEHOLD adebayo bride: Adébáyọ̀, Ọlá; Adébáyọ̀, Fúnmi
    OK
    > ADD HOUSEHOLD okafor groom: Okafor, Emeka; Okafor, Ngozi; Okafor, Chidi
    OK
    > SEAT adebayo t1
    OK
    > SEAT okafor t1
    ERR chairs t1 5/4
    > SUGGEST okafor
    * move okafor from - to t1
    * move adebayo from t1 to t2
    OK 2
    > ACCEPT
    OK
    > COMMIT
    OK 1
    > OPEN name
    OK 1 version=1 guests=5
    > FETCH 1 3
    * t2 adebayo Adébáyọ̀, Fúnmi
    * t2 adebayo Adébáyọ̀, Ọlá
    * t1 okafor Okafor, Chidi
    OK 3 left=2

## The protocol
A request is one line of UTF-8, and the first has to be `LOGIN token`, or the client gets `ERR login` or `ERR denied`. A reply is any number of rows that begin with `* `, and then a line that begins with `OK` or `ERR`. Commands and ids may be in either case. An id has up to 40 letters, digits and hyphens, and doesn't begin with a hyphen. Lists sort by a guest's name as it's written, so put the surname first.

| Command | What it does |
|-|-|
| `ADD TABLE id chairs [honor] [bride=N] [groom=N]` | Adds a table. `bride=` and `groom=` limit the chairs that each side fills |
| `ADD HOUSEHOLD id bride\|groom [honored]: guest; guest` | Adds a household. Only an honored one may sit at a table of honor |
| `SET TABLE …`, `SET HOUSEHOLD …` | Replaces all the details of one that exists |
| `DROP TABLE id`, `DROP HOUSEHOLD id` | Removes an empty table with its reservation, or a household with its seat, requests and group |
| `JOIN household other` | Adds the guests of `other` to `household`, which keeps its own side, honor, group, seat and pin, and removes `other`. The requests of `other` pass to `household`, but for one that the two sit together. It's refused if `other` is pinned, or a request would be broken |
| `TOGETHER a b`, `APART a b`, `DROP REQUEST a b` | Adds or removes a request about two households |
| `GROUP group household…`, `UNGROUP household` | Puts households in a group, such as an association, or takes one out. A group's name is an id |
| `RESERVE table group`, `RELEASE table` | Keeps a table for one group's households, or ends that |
| `SEAT household table`, `UNSEAT household` | Moves a household with its companions |
| `PIN household`, `UNPIN household` | Holds a household at its table, or lets it go |
| `SUGGEST household [table]`, `ACCEPT` | Finds moves that make room, and then makes them in your draft |
| `FILL [group]`, `ACCEPT` | Finds seats for every waiting household, or just that group's, without moving anyone. It lists the moves, then `waiting household` for each that it couldn't seat, and ends `OK moved left=N` |
| `TABLES`, `HOUSEHOLDS [table]`, `WAITING`, `SHOW household`, `REQUESTS` | Shows your draft, or the latest plan if you have none. A reserved table's row ends with `for=group`, and a grouped household's with `group=group` |
| `GROUPS` | Lists the groups in the same way, each as `group guests=N waiting=N tables=t1,t2`. Both numbers count guests, and the tables are those where they sit, or `-` |
| `STATUS`, `DIFF` | Shows the version that your draft began from, or its changes |
| `COMMIT` | Merges your draft into the latest plan, and returns the new version. Otherwise it lists the conflicts, and keeps your draft |
| `REBASE` | Moves your draft onto the latest plan, and lists the conflicting changes that it gave up |
| `DISCARD` | Throws your draft away |
| `OPEN name\|table`, `FETCH cursor count`, `CLOSE cursor` | Reads the committed plan, up to 1,000 guests at a time. A row is a table (`-` for none), a household and a name |
| `HELP`, `QUIT` | Lists the commands, or ends the connection |

Ushers may use only the last two rows. Your draft begins with your first edit, and lasts across connections and restarts.

`ERR` is followed by a reason, which src/rejection.stet explains, or by the rule that would be broken: `chairs`, `share`, `honor`, `apart`, `together`, `reserved`, `duplicate`, `stray_seat`, `stray_request`, `stray_group` or `stray_reserve`. A rejected request changes no plan or draft. After `ERR down` or no reply, a write may or may not have been saved, or may still be on its way to the disk, so reconnect, give it a moment and look. It's safe to repeat a `COMMIT`.

A plan holds up to 2,000 tables of 100 chairs, 10,000 households, 20,000 guests and 10,000 requests. An edit takes 1 or 2 ms with 3,000 guests, and about 15 to 20 ms at those limits, or up to 150 ms if every name is as slow to compare as a name can be. At those limits, `FILL` takes about half a second, and its `ACCEPT` about 80 ms. A `JOIN` that passes on nearly 10,000 requests takes about 150 ms, and one in a draft that already has 5,000 `JOIN`s about 30 ms.

The server lets in one connection for about every 8 MB of memory, and the next gets `ERR busy`. An open cursor also keeps its version of the plan in memory, which is about 7 MB at those limits, so close a list when you've read it.

## Who counts as one guest
Two names are the same guest exactly when they have the same letters and digits in the same order, whatever their case, accents, tone marks, hooks, punctuation or spacing. So `Abdulrahman, Musa` is a `duplicate` of `Abdul-Rahman, Musa`. If they're really two people, add something to tell them apart, as in `Abdulrahman, Musa (Kano)`. A title, a nickname or words in another order make a different name, so the server won't notice that `Eze, Dr Ngozi` or `Ngozi Eze` is `Eze, Ngozi`.

An earlier release may have saved one guest under two such spellings, in the plan or in a draft. **Both stay, with their seats, until a member drops either, and no commit that would keep both is accepted.** Meanwhile the lists show both, and drafts can be edited as usual, except that a household with either spelling can't be the second in a `JOIN`. `COMMIT` names each such guest in a `duplicate` row. `REBASE` first, so that your draft has both. Then use `DROP HOUSEHOLD` or `SET HOUSEHOLD` to drop one spelling or tell the two apart, and commit again. If two members each drop a different one, the second gets a `clash`, so that the guest isn't lost. That's so only if the second's draft began from, or was rebased onto, a plan that had both.

## When two members work at once
A `JOIN` is one change, even if names are corrected before or after it, and `REBASE` keeps it whole or gives it up whole. It clashes if someone else has meanwhile changed the second household, dropped it or joined it to a different one. Dropping a request clashes with someone else's `JOIN` that relies on it.

`SET` keeps a household the same one. One that's added under a freed id is new, unless it's added back just as your draft's base had it. A change for the old household then clashes with the new one, and `ACCEPT` gets `ERR stale` if none of the suggested guests is there.

There are two limits:
- **A guest who is moved by hand and also renamed** looks like two people. If two `SET`s move him, or a `DROP` and an `ADD`, a `REBASE` can lose him or list him under both names. Use `JOIN` where you can, or commit the move before you correct the name.
- **A `JOIN` or a reused id that an earlier release saved** is known only by its changes, which are merged one by one. It can still lose or double a renamed guest, or pass a request or a seat to the wrong household. So commit or discard drafts before you upgrade.

## What's proved
- **Every commit makes a plan that keeps the seating rules,** even when it combines two drafts. No table exceeds its chairs or a side's share, and no guest is listed twice. Every request in the new plan, to sit apart or together, is met. Only honored households sit at a table of honor, and only a group's households at its reserved table. The rules are checked on every commit, and the check is proved to accept exactly the plans that keep them.
- **Guests are compared by the names that you see.** Each name is saved with a plain form of itself for comparing, and no command saves the wrong one. Which spellings count as one guest is only tested.
- **`COMMIT` stores all of your draft, and overwrites nothing that was committed since it began.** It compares each table, household, seat, request, group and reservation by itself. It's refused when you and someone else changed one of those differently, or the result would break a rule or a quota. The only other refusals are for a clash over a `JOIN` or a reused id, or when each of you dropped a different spelling of one guest, and finding those is only tested.
- **No other command changes the committed plan, and none changes another member's draft.** A command that's refused changes no plan or draft.
- **A draft keeps the seating rules, and no edit, `ACCEPT` or `REBASE` lists a guest twice.** Two spellings can stay only if the draft already had both, or in a `REBASE` if the latest plan did. An edit's changes are checked, and are saved exactly when they keep the rules and the quotas. No edit moves, unseats or drops a household that's pinned in your draft. That an edit other than `JOIN` does what its words say is only tested.
- **In your draft, a `JOIN` loses no guest, lists none twice and changes no one's name.** The first household gets the second's guests after its own, and its requests with others. The second is gone, with its seat and its group, and nothing else changes. It's refused exactly when an id is unknown or repeated, there would be over 100 guests, the second is pinned, their requests contradict the join or each other, or the result would break a rule or a quota. Which `ERR` it gets is only tested.
- **`REBASE` keeps only your own changes, and none that would overwrite a commit.** It tells you each change that it gives up, unless that one is already committed. A guest whose name is in both your draft and the latest plan is still listed afterward, even if you were moving them to another household. It keeps or gives up together the two households that it has noted as joined and the requests that it has noted as passed on, apart from what's already committed. That those notes are right, that it gives up nothing from a draft that could be committed, and the order in which it gives things up, are only tested. It may give up more than it has to (see NOTES.md).
- **A `SUGGEST` seats the household where you asked,** or with no table named, at one where it isn't already. It keeps the seating rules and changes only seats. It never unseats anyone, moves a pinned household or takes one from a table of honor to an ordinary one. A household has just one seat, so it can't be split. Each suggestion is checked for all this before it's shown, and that check is proved. `ACCEPT` makes just the suggested moves, or none. That the search finds a chain when there is one is only tested.
- **`FILL` moves nobody who's seated, and breaks no seating rule.** Its moves are checked for this on every call before they're shown, and that check is proved. `ACCEPT` makes just those moves, or none. Whose turn it is, which table they get, and that a party is left waiting only if no table of its kind can take it are only tested.
- **An usher's list has each guest of one committed plan exactly once, at their table,** whatever the pages' sizes and whatever is sent or committed in between. `OPEN` takes the latest plan, and each page begins where the last one ended. A guest who was saved under two spellings is listed under both. The lists' order is only tested.
- **No reply to a query or a write depends on another member's draft,** and nor does a refusal. That's proved of one request at a time. No request, including `SUGGEST` and `FILL`, reads a draft but the sender's own, so an usher's reads none. Whole conversations are only tested, and nothing covers how long a reply takes.

### Where the proofs stop
- **They don't say that a guest, a request, a seat, a pin or a group stays with the same people when two drafts are combined,** or between a suggestion and its `ACCEPT`. That rests on what the server notes of each `JOIN` and each id that's used again, and on the clashes that it finds from those notes. Both are only tested.
- They take the store's word that it gives back the rows that were put in it. That a confirmed write survives a crash is only tested.
- They assume that what an earlier release saved is consistent, with the right plain form for each name. Every command is proved to keep that so.
- They cover each command's work, and say that a write is confirmed only once the store has taken it. That the code around a command adds no change or refusal of its own is only tested.
- They say nothing of a request that panics, which ends its connection and saves nothing.
- Signing in, parsing a line and passing a read's arguments to the code that answers it are only tested. So are the quotas' numbers, and the wording of most replies, including that `SUGGEST`, `FILL` and `REBASE` print every move or change that they came to.

## What's only tested or checked
- At run time, the store refuses a change that loses a plan that's in use, or adds a version with a guest twice. A saved plan is checked when it's read, for every rule but the one against listing a guest twice.
- Names are typed with random case, marks, punctuation and spacing, to test which are one guest and the order of the list by name. So is each Latin letter with a hook or a stroke in Unicode 14. Another test fails if any character's saved key changes.
- Saved guests with two spellings are tested by examples and random commands, and test/restart.sh opens data that the first release wrote.
- The search is compared with trying every seating in small halls, where it finds a shortest chain whenever there is one.
- `FILL` is compared with a plain model in random halls, and there each party that it leaves waiting is refused a `SEAT` at every table of its kind.
- Drafts, joins, commits, rebases and the lists' contents are compared with a plain model, on random commands from three members. The server may clash where the model doesn't once a joined household is dropped, or one with a reused id is joined. Random commands also test that a commit loses no guest who is in both the draft and the latest plan.
- Other random commands join, rename and drop households, reuse their ids and drop requests, while the tests follow each person. No commit or rebase may lose or double anyone, lose a keep-apart request that nobody dropped, leave one that nobody made, or give a household another's seat, pin or group. Nor may an `ACCEPT` seat a stranger.
- A member and an usher send the same random requests with and without someone else's draft, and have to get the same replies.
- Simulations cover commits that race each other or a list, crashes, power failures and a full disk.
- Examples cover parsing, sign-in, each edit, `GROUPS`, the lists' order and the quotas. test/largest.py runs 20,000 guests through the built server, with as many ushers as 512 MB allows, and test/rebase_time.py times the longest `REBASE` with each kind of name. test/fill_time.py times `FILL` and its `ACCEPT` with 2,000 tables and 20,000 guests, and slow/fill.sh does so at every quota. test/join_time.py times a `JOIN` that passes on about 1,000 requests, with its `REBASE` and `COMMIT`, and slow/join.sh does so with nearly 10,000. test/trail_time.py times a draft that makes 400 `JOIN`s and reuses each id, and slow/trail.sh one with 5,000.
