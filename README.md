# Wedding table plan

This is a seating server for the committee of a large wedding. Each member loads households and seats them in a private draft. When a household won't fit, the server suggests a short chain of moves that makes room. Associations can be put in groups, have tables kept for them, and be seated all at once. A commit merges a draft with everyone else's work, and ushers page through the result by name or by table. The plan and the drafts are saved on disk.

## Seating your first guests
Build the server and start it.

    stet build
    COMMITTEE=ada:replace-with-a-random-token tmp/main --listen 127.0.0.1:7000 --data data

`COMMITTEE` lists `name:token` pairs, separated by commas, and so does the optional `USHERS`. For a real wedding, make each token from 16 random bytes. Connections aren't encrypted, so reach the server from other machines through a tunnel.

Connect with any line-based TCP client, such as `nc 127.0.0.1 7000`. Here `>` marks what you type.

    > LOGIN replace-with-a-random-token
    OK ada
    > ADD TABLE t1 4
    OK
    > ADD TABLE t2 2 groom=0
    OK
    > ADD HOUSEHOLD adebayo bride: Adébáyọ̀, Ọlá; Adébáyọ̀, Fúnmi
    OK
    > ADD HOUSEHOLD okafor groom: Okafor, Emeka; Okafor, Ngozi; Okafor, Chidi
    OK
    > SEAT adebayo t1
    OK
    > SEAT okafor t1
    ERR chairs t1 5/4
    > SUGGEST okafor
    * move okafor from - to t1
    * move adebayo from t1 to t2
    OK 2
    > ACCEPT
    OK
    > COMMIT
    OK 1
    > OPEN name
    OK 1 version=1 guests=5
    > FETCH 1 3
    * t2 adebayo Adébáyọ̀, Fúnmi
    * t2 adebayo Adébáyọ̀, Ọlá
    * t1 okafor Okafor, Chidi
    OK 3 left=2

## Commands
A request is one line of UTF-8, and the first has to be `LOGIN token`. A reply is any number of rows that begin with `* `, and then a line that begins with `OK` or `ERR`. Commands and ids may be in either case. An id has up to 40 letters, digits and hyphens, and doesn't begin with a hyphen. Lists sort by a guest's name as it's written, so put the surname first.

| Command | What it does |
|-|-|
| `ADD TABLE id chairs [honor] [bride=N] [groom=N]` | Adds a table. `bride=` and `groom=` limit the chairs that each side fills |
| `ADD HOUSEHOLD id bride\|groom [honored]: guest; guest` | Adds a household. Only an honored one may sit at a table of honor |
| `SET TABLE …`, `SET HOUSEHOLD …` | Replaces all the details of one that exists |
| `DROP TABLE id`, `DROP HOUSEHOLD id` | Removes an empty table with its reservation, or a household with its seat, requests and group |
| `JOIN household other` | Adds the guests of `other` after those of `household`, which keeps its own side, honor, group, seat and pin, and removes `other`. The requests of `other` pass to `household`, but for one that the two sit together. It's refused if `other` is pinned, or a request would be broken |
| `TOGETHER a b`, `APART a b`, `DROP REQUEST a b` | Adds or removes a request about two households |
| `GROUP group household…`, `UNGROUP household` | Puts households in a group, such as an association, or takes one out. A group's name is an id |
| `RESERVE table group`, `RELEASE table` | Keeps a table for one group's households, or ends that |
| `SEAT household table`, `UNSEAT household` | Moves a household with its companions |
| `PIN household`, `UNPIN household` | Holds a household at its table, or lets it go. While it's pinned, it can't be moved, unseated, dropped or joined to another |
| `SUGGEST household [table]`, `ACCEPT` | Finds moves that make room, and then makes them in your draft |
| `FILL [group]`, `ACCEPT` | Finds seats for every waiting household, or just that group's, without moving anyone. It lists the moves, then `waiting household` for each that it couldn't seat, and ends `OK moved left=N` |
| `TABLES`, `HOUSEHOLDS [table]`, `WAITING`, `SHOW household`, `REQUESTS` | Shows your draft, or the latest plan if you have none. A reserved table's row ends with `for=group`, and a grouped household's with `group=group` |
| `GROUPS` | Lists the groups in the same way, each as `group guests=N waiting=N tables=t1,t2`. Both numbers count guests, and the tables are those where they sit, or `-` |
| `STATUS`, `DIFF` | Shows the version that your draft began from, or its changes |
| `COMMIT` | Merges your draft into the latest plan, and returns the new version. Otherwise it lists the conflicts, and keeps your draft |
| `REBASE` | Moves your draft onto the latest plan, and lists the conflicting changes that it gave up |
| `DISCARD` | Throws your draft away |
| `OPEN name\|table`, `FETCH cursor count`, `CLOSE cursor` | Reads the committed plan, up to 1,000 guests at a time. A row is a table (`-` for none), a household and a name |
| `HELP`, `QUIT` | Lists the commands, or ends the connection |

Ushers may use only the last two rows. Your draft begins with your first edit, and lasts across connections and restarts. NOTES.md has the finer rules, such as how `FILL` chooses a table.

## Errors
A request that's refused changes no plan or draft. These errors name the seating rule that it would break.

| `ERR …` | What it means |
|-|-|
| `chairs table guests/limit` | The table would have more guests than chairs |
| `share table side guests/limit` | One side would fill more than its share of the table |
| `honor household table` | A household that isn't honored would sit at a table of honor |
| `reserved household table` | A household would sit at a table that's kept for a group it isn't in |
| `apart a b table` | Two households that asked to be apart would share a table |
| `together a b` | Two companions would be parted |
| `duplicate a b name` | A guest would be listed twice, in those households |
| `stray_seat`, `stray_request`, `stray_group`, `stray_reserve` | A seat, request, group or reservation would be left for a household or a table that's gone |

These give other reasons.

| `ERR …` | What it means |
|-|-|
| `unknown`, `usage form` | There's no such command, or its words don't fit the form that's shown |
| `bad what` | That part of the request is malformed or out of range. `bad size` means over 100 guests in a household, and `bad pair` that one household was named twice |
| `exists id` | The id is taken. Use `SET` to change what it names |
| `no_table`, `no_household`, `no_group`, `no_request`, `no_cursor` | What you named doesn't exist |
| `contradicts a b` | The two households have already asked for the opposite, so drop that request first |
| `occupied table` | A table can't be dropped while anyone sits at it |
| `pinned household` | That household would have to move or go, and it's pinned |
| `unseated household` | A household can't be pinned until it has a table |
| `no_room`, `gave_up` | `SUGGEST` found that there's no short chain of moves, or stopped looking for one |
| `no_suggestion` | There's nothing to `ACCEPT` |
| `stale` | The suggested moves no longer apply, so ask for new ones |
| `conflict` | Your draft can't be merged with the latest plan, and the rows say why |
| `tangled` | The `REBASE` would take too long. Undo some of your moves, or `DISCARD` the draft |
| `full what` | There would be too many tables, households, guests, requests or cursors |
| `forbidden` | Ushers can't do that |
| `login`, `denied` | The first line wasn't a `LOGIN`, or its token is wrong |
| `too_long` | The line was too long, and the connection is closed |
| `busy` | The server is overloaded or stopping, or has no room for another connection |
| `down` | The server had trouble saving, and the connection is closed |

After `ERR down` or no reply, a write may or may not have been saved, or may still be on its way to the disk. Reconnect, give it a moment and look. It's safe to repeat a `COMMIT`.

## When two members work at once
`COMMIT` compares each table, household, seat, request, group and reservation by itself. If it's refused, it lists the first of these kinds of conflict that it finds:

1. A `clash` row names something that you and someone else changed differently, or a household whose guest you each dropped under a different spelling.
2. A row such as `chairs t1 5/4` names a rule that the two drafts break between them.
3. A `clash` row names something where you disagree about who is who, as the next two paragraphs explain.

Change your draft and commit again, or use `REBASE` to give up the changes that conflict.

A `JOIN` is one change, even if names are corrected before or after it, and `REBASE` keeps it whole or gives it up whole. It clashes if someone else has meanwhile changed the second household, dropped it or joined it to a different one. Dropping a request clashes with someone else's `JOIN` that relies on it.

`SET` keeps a household the same one, even if it corrects every name. One that's added under a freed id is new, unless it's added back just as your draft's base had it. A change for the old household then clashes with the new one, and `ACCEPT` gets `ERR stale` if none of the suggested guests is there.

## Who counts as one guest
Two names are the same guest exactly when they have the same letters and digits in the same order, whatever their case, accents, tone marks, hooks, punctuation or spacing. So `Abdulrahman, Musa` is a `duplicate` of `Abdul-Rahman, Musa`. If they're really two people, add something to tell them apart, as in `Abdulrahman, Musa (Kano)`.

## Limits
- **One person can be listed under two different names.** A title, a nickname or words in another order make a different name, so the server won't notice that `Eze, Dr Ngozi` or `Ngozi Eze` is `Eze, Ngozi`.
- **A guest who is moved by hand and also renamed looks like two people.** If two `SET`s move him, or a `DROP` and an `ADD`, a `REBASE` can lose him or list him under both names. Use `JOIN` where you can, or commit the move before you correct the name.
- **A request or a pin that your draft already has gets `OK` but is no change,** so it isn't saved if someone else has meanwhile removed it, unless you `REBASE` before you ask.
- **What a `REBASE` gives up is listed only in its reply,** so keep a copy of your `DIFF` in case the connection drops.
- **If a `REBASE` gives up your new table because someone else took its id,** your seats and pins there can stay, at their table.
- **Requests that can never all be met are accepted while the households are waiting,** and then `FILL` and `SUGGEST` find no room for them, and only `SEAT` says why.
- **Lists that are left open can use up the server's memory,** and then members' edits and commits end their connections with no reply until the lists are closed.

Data from earlier releases has two more limits, which are under "Backups and upgrades".

## What's proved
The compiler proves these for every input.

- **Every commit makes a plan that keeps the seating rules,** even when it combines two drafts. No table exceeds its chairs or a side's share, and no guest is listed twice. Every request in the new plan, to sit apart or together, is met. Only honored households sit at a table of honor, and only a group's households at its reserved table. The rules are checked on every commit, and the check is proved to accept exactly the plans that keep them.
- **Guests are compared by the names that you see.** Each name is saved with a plain form of itself for comparing, and no command saves the wrong one.
- **`COMMIT` stores all of your draft, and overwrites nothing that was committed since it began.** It's refused exactly when you and someone else changed one thing differently, the result would break a rule or a quota, or the server finds a clash over who is who or over a guest's two spellings.
- **No other command changes the committed plan, and none changes another member's draft.** A command that's refused changes no plan or draft.
- **A draft keeps the seating rules, and no edit, `ACCEPT` or `REBASE` lists a guest twice.** Two spellings can stay only if the draft already had both, or in a `REBASE` if the latest plan did. An edit's changes are saved exactly when they keep the rules and the quotas. No edit moves, unseats or drops a household that's pinned in your draft.
- **In your draft, a `JOIN` loses no guest, lists none twice and changes no one's name.** The first household gets the second's guests after its own, and its requests with others. The second is gone, with its seat and its group, and nothing else changes. It's refused exactly when an id is unknown or repeated, there would be over 100 guests, the second is pinned, their requests contradict the join or each other, or the result would break a rule or a quota.
- **`REBASE` keeps only your own changes, and none that would overwrite a commit.** It tells you each change that it gives up, unless that one is already committed. A guest whose name is in both your draft and the latest plan is still listed afterward. The households that the server noted as joined, and the requests that it noted as passed on, are kept or given up together, apart from what's already committed.
- **A `SUGGEST` seats the household where you asked,** or with no table named, at one where it isn't already. It keeps the seating rules and changes only seats, so it splits no household. It never unseats anyone, moves a pinned household or takes one from a table of honor to an ordinary one. Each suggestion is checked for all this before it's shown, and it's that check that is proved.
- **`FILL` moves nobody who's seated, and breaks no seating rule.** Its moves are checked for this on every call, in the same way.
- **`ACCEPT` makes just the moves of the last `SUGGEST` or `FILL`, or none.**
- **An usher's list has each guest of one committed plan exactly once, at their table,** whatever the pages' sizes and whatever is sent or committed in between. `OPEN` takes the latest plan, and each page begins where the last one ended. A guest who was saved under two spellings is listed under both.
- **No reply to a query or a write depends on another member's draft,** and nor does a refusal. That's proved of one request at a time. No request reads a draft but the sender's own, so an usher's reads none.

The proofs take the store's word that it gives back the rows that were put in it. They assume that what an earlier release saved is consistent, with the right plain form for each name, and every command is proved to keep that so. They say nothing of how long a reply takes, or of a request that panics, which ends its connection and saves nothing.

## What's only tested
- **That a guest, a request, a seat, a pin or a group stays with the same people is only tested,** both when two drafts are combined and between a suggestion and its `ACCEPT`. It rests on what the server notes of each `JOIN` and each id that's used again, and on the clashes that it finds from those notes. The tests follow each person through random joins, renames, drops and reused ids.
- **Drafts, joins, commits, rebases and the lists' contents are compared with a plain model,** on random commands from three members. That's how we know that a `REBASE` gives up nothing from a draft that could be committed. The server may clash where the model doesn't once a joined household is dropped, or one with a reused id is joined.
- **Which spellings count as one guest, and the lists' order, are tested** with random case, marks, punctuation and spacing, and with each Latin letter that has a hook or a stroke in Unicode 14. Another test fails if any character's plain form changes.
- **That `SUGGEST` finds a shortest chain whenever there is one is tested** by trying every seating in small halls.
- **Whose turn it is in a `FILL`, and which table they get, are compared with a plain model** in random halls. There, each party that it leaves waiting is refused a `SEAT` at every table of its kind.
- **That a confirmed write survives is tested** by simulating crashes, power failures, a full disk, and commits that race each other or a list. The proofs say only that a write is confirmed once the store has taken it, and not that the code around a command adds no change or refusal of its own.
- **That whole conversations keep drafts private is tested** by sending the same random requests with and without someone else's draft.
- **Data from earlier releases is tested** by opening folders that they wrote. Guests with two spellings, and the clash when two members each drop one, have examples and random commands too.
- **Examples cover the rest.** That's signing in, parsing a line, what each query shows, what each edit other than `JOIN` does, which `ERR` a request gets, the order in which `REBASE` gives things up, and the quotas' numbers. It's also the wording of most replies, including that `SUGGEST`, `FILL` and `REBASE` print every move or change that they came to.

At run time, the store also refuses a change that loses a plan that's in use, or adds a version with a guest twice. A saved plan is checked when it's read, for every rule but the one against listing a guest twice.

To run the proofs and the tests, use `stet prove --thorough` and `stet test --thorough --scripts`. AGENTS.md says where the code and its tests are.

## Backups and upgrades
The data folder holds the plan and every draft. **Stop the server before you restore a backup.** If the folder is replaced while the server is running, later commits are confirmed and then lost.

Back up the folder before you upgrade, since an earlier release may not start on what a later one has saved. Commit or discard the drafts too, because of the first of these two limits.

**A `JOIN` or a reused id that an earlier release saved may be known only by its changes,** which are merged one by one. It can still lose or double a renamed guest, or pass a request or a seat to the wrong household.

**An earlier release may have saved one guest under two spellings,** in the plan or in a draft. Both stay, with their seats, until a member drops either, and no commit that would keep both is accepted. Meanwhile the lists show both, and drafts can be edited as usual, except that a household with either spelling gets `ERR duplicate` as the second in a `JOIN`. `COMMIT` names each such guest in a `duplicate` row. To mend it:

1. `REBASE`, so that your draft has both spellings.
2. Use `DROP HOUSEHOLD` or `SET HOUSEHOLD` to drop one, or to tell the two apart.
3. `COMMIT` again.

If two members each drop a different spelling, the second gets a `clash`, so that the guest isn't lost. But a draft that's older than the second spelling can be committed without a `REBASE`. If it drops the one spelling that it has, after someone else has dropped the other, the guest is taken off the list.

## Size and speed
A plan holds up to 2,000 tables of 100 chairs, 10,000 households, 20,000 guests and 10,000 requests. With 3,000 guests, an edit takes 1 or 2 ms. These are rough times at the quotas.

| Request | Time |
|-|-|
| An edit | 15 to 20 ms, or up to 150 ms if every name is as slow to compare as a name can be |
| `FILL`, and then its `ACCEPT` | 500 ms, and then 80 ms |
| A `JOIN` that passes on nearly 10,000 requests | 150 ms |
| A `JOIN` in a draft that already has 5,000 | 30 ms |

The server lets in one connection for about every 8 MB of memory. An open cursor keeps its version of the plan in memory, which is about 7 MB at the quotas, so close a list when you've read it.

The Python scripts in test/ run 20,000 guests through the built server, with as many ushers as 512 MB allows, and time its slowest requests. slow/quotas.sh runs four of them at their largest, which takes several minutes.
