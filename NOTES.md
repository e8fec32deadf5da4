# Notes

## Rules that must always hold
1. No table has more guests than chairs, or more of one side than that side's share.
2. No guest has two places, however the name is punctuated or spaced, and no `JOIN`, commit or rebase loses a guest who is in both my draft and the latest plan. A `JOIN` changes no one's name, and keeps each of its guests once however two drafts meet, even if names are corrected. README.md gives the exceptions, which are a guest who is listed under two different names, one who is moved by hand and also renamed, and the two spellings or the `JOIN` that an earlier release saved.
3. Households that asked to be apart never share a table, even if two drafts each seat one of them, and companions always share one. A keep-apart request holds through a `JOIN` until a member drops it. README.md gives the exceptions, which are a `JOIN` that an earlier release saved, and a request that's repeated in an old draft after someone else has dropped it.
4. Only honored households sit at a table of honor, and only a group's households at a table that's reserved for it, even when two drafts are combined.
5. No seat, pin, request or group passes to another household because its id was used again, unless an earlier release saved that reuse.
6. A suggestion breaks no seating rule, and never splits a household, shifts a pinned elder, takes anyone's place of honor or unseats anyone. A `FILL` moves nobody who is seated, and leaves a party waiting only if no table of its kind can take it.
7. A commit saves all of my draft or none of it, never overwrites what someone else committed meanwhile, and isn't lost once it's confirmed, unless the data folder is replaced.
8. A command that's refused changes no plan or draft.
9. Nobody else sees my draft. An usher's list shows one committed plan, with each guest on it once, apart from rule 2's exceptions.
10. An upgrade loses no guest, seat or draft that an earlier release saved.

## Other rules

### Households and tables
- A side's share is set table by table, and there's none for the whole hall.
- A household is never split, even by hand. An association that needs several tables is loaded as several households, which a group can tie together.
- Companions of companions move as one party. Households can become companions only while they're at one table or both waiting.
- A pinned household holds its companions too. Any member may unpin it, change who is in it, or `JOIN` another household to it.
- A member may move an honored household to an ordinary table by hand.
- A guest's name has up to 120 bytes, with at least one letter or digit, and no semicolon or control character.

### Groups
- A household is in at most one group, and a table is reserved for at most one. A group's households may also sit at tables that aren't reserved. A group exists while a household or a reservation names it.
- `GROUP` changes all of its households or none. `GROUP` and `RESERVE` replace what was there, and it's `OK` to `UNGROUP` or `RELEASE` what has none.
- A household's group and a table's reservation are changes of their own, so a `SET` keeps them and doesn't clash with them.
- An edit that would put someone at another group's table gets `ERR reserved`, even if it would break another seating rule too.

### Joining households
- A `JOIN` gets `ERR pinned` if the second household is pinned, even when the two are at one table.
- The second household's companions don't move. The `JOIN` gets `ERR apart` or `ERR together` if a request that it passes on would be broken where the first household is, and `ERR contradicts` if the two asked to be apart, or asked opposite things of a third.

### Drafts and commits
- Every member may change every household and table, on either side. Each has one draft, which all their connections share.
- A draft doesn't see later commits until it's rebased. One whose changes are all undone ends, and its owner sees the latest plan again.
- Only a draft's net changes are merged, and a pin counts as a change to the seat. Two drafts that make the same change, or the same `JOIN`, agree.
- A `COMMIT` with no draft changes nothing, and returns the latest version.
- A `DROP HOUSEHOLD` that's committed after someone else's `JOIN` of that household agrees with it, and the guests stay in the joined household. Moving one of those guests by hand clashes with it.
- For each request of the second household, to sit apart or together, a `JOIN` relies on the first one's if it had the same, and otherwise on the second's own. Dropping that request clashes with someone else's `JOIN`, whichever is committed second.
- Using an id again clashes with someone else's change to the old household or to its seat, group or requests, whichever is committed second, unless both leave that seat, group or request empty.

### What a `REBASE` gives up
- What's committed wins. Where a rule is broken, a `REBASE` gives up a move before a request, a reservation, a group, a table or a household, and a reservation before a group.
- It gives up one change at a time, in the draft's order, and never takes one back. So it may give up more than it has to, though it lists them all.
- With adding, dropping or replacing a household go the changes to its seat, requests and group, and with adding or dropping a table goes the change to its reservation.
- With a `JOIN` go the requests that it passed on, and any `JOIN` that shares a household or one of those requests. A request that the draft made and then passed on is listed under the joined household's id.
- With a guest's move into one household goes the change that took them out of the other. Where a request of the latest plan went to another household with its guests, by hand, the new request and their move are kept or given up together.
- If it gives up a new household's seat, group or request, and the old household with that id had one there, it gives up the new household too, and any `JOIN` that freed the id.
- It keeps both spellings of a guest if the draft or the latest plan already has both. If each has one, the draft's is given up like any other duplicate.
- It gets `ERR tangled` if it would take more than a few seconds. That takes hundreds of moves that each rely on the last, or fewer in a huge plan of very long names.

### Suggestions
- A suggestion moves up to four other parties, each once. In a big hall, the chain may not be the shortest.
- With no table named, `SUGGEST` looks among the tables of honor for a party that's all honored, if the hall has any, and otherwise among the ordinary ones. For a household that's seated, it looks for a different table.
- In a `FILL`, waiting households take turns by group in id order, with the ungrouped last, then by most guests in the party, then by id. Each brings its companions, whatever their group, to a table that every rule allows after the turns so far. It looks among the same kind of tables as `SUGGEST`, and if none will do, the party stays waiting. So while the hall has a table of honor, a party that's all honored isn't put at an ordinary table, even one that's reserved for its group.
- `FILL` prefers a table that, in this order of importance: is reserved for the household's group; already seats someone of that group; seats nobody from the other side; is empty, if the household has a group. Ties go to the first in table order. The group and the side are those of the household whose turn it is.
- `ACCEPT` gets one try at the connection's last `SUGGEST` or `FILL`. One that's well formed but refused leaves nothing to accept.
- `ACCEPT` gets `ERR stale` if a household that it would move has none of the guests that it had, since its id may have been used again. Correcting a committed household's names in your own draft doesn't count.

### Lists
- The list by name goes word by word, so every Eze comes before any Ezeani. It ignores case, marks, hooks and apostrophes.
- Letters such as ɛ, ɔ and ŋ are letters of their own, and not e, o and n with a mark. In the list by name, they and ǝ come after z.
- Letters that only look alike are different letters. So `Bǝla` (U+01DD) and `Bəla` (U+0259) are two guests, as are names with `Ð` and `Đ`, or with a hooked letter that Unicode added after version 14 and its plain one.
- The lists include guests who have no table yet, last in the list by table. Tables, households and groups sort as people count, with t2 before t10 and 2b before 10a.

### Connections
- A connection has up to eight cursors, which end with it. It's closed after a bad `LOGIN`, a minute without one, an idle hour, `ERR down`, or a line that's over 16 KB or takes over a minute to arrive.
- A token may have any number of connections, since ushers may share one. So its holder can take them all, and others then get `ERR busy`.
