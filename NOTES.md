# Notes

## Open questions
- **Should a `DROP HOUSEHOLD` clash with a `JOIN` of that household that was committed first?** The ticket has them clash only when the `DROP` came first. So in the other order they still agree, and the guests stay in the joined household.
- **Which requests does a `JOIN` rely on?** The ticket's case is the first household's keep-apart request, when both had one. We also count a request that only the second had, which would otherwise come back after it was dropped, and we treat a request to sit together in the same way.

## Rules that must always hold
1. No table has more guests than chairs, or more of one side than that side's share.
2. No guest has two places, however the name is punctuated or spaced. The one exception is a guest who is already saved under two spellings, until a member drops one. Names that differ in a letter or a digit, once case and marks are set aside, are different guests.
3. Households that asked to be apart never share a table, even if two drafts each seat one of them. Companions always share one.
4. Only honored households sit at a table of honor.
5. A suggestion never splits a household, shifts a pinned elder, takes anyone's place of honor or unseats anyone.
6. A commit saves all of my draft or none of it, never overwrites what someone else committed meanwhile, and isn't lost once it's confirmed.
7. Nobody else sees my draft, and an usher's list shows one committed plan, with each guest on it once (but see rule 2).
8. Neither a commit nor a rebase removes a guest who is in both my draft and the latest plan.
9. No guest, seat or draft that an earlier release saved is lost.
10. Nobody sits at a table that's reserved for a group they aren't in, even when two drafts are combined.
11. `FILL` never moves anyone who is seated, breaks no seating rule, and leaves a party waiting only if no table of its kind can take it.
12. A `JOIN` loses no guest, lists none twice, and changes no one's name.
13. A `JOIN` that's refused changes nothing.
14. However two drafts meet, a `JOIN` loses no guest and gives none two places, even if names are corrected.
15. A keep-apart request holds through a `JOIN`, until a member drops it.
16. No seat, pin, request or group passes to another household because an id was used again.

## Other rules
- A side's share is set table by table, and there's none for the whole hall.
- A household is never split, even by hand. An association that needs several tables is loaded as several households, which a group can tie together.
- Every member may change every household and table, on either side. Each has one draft, which all their connections share.
- A draft doesn't see later commits until it's rebased. One whose changes are all undone ends, and its owner sees the latest plan again.
- Only a draft's net changes are merged. Two drafts that make the same change agree, and a pin counts as a change to the seat.
- A `JOIN` is one change, whatever names are corrected before or after it. A `REBASE` keeps it whole or gives it up whole, with the requests that it passed on, and with any `JOIN` that shares a household or one of those requests. A request that the draft made and then passed on is listed under the joined household's id.
- A `JOIN` clashes if someone else has meanwhile changed the second household, dropped it or joined it to a different one. Two drafts that make the same `JOIN` agree. Moving a guest by hand clashes if someone else has meanwhile joined that guest's household to another.
- For each request of the second household, a `JOIN` relies on the first one's if it had the same, and otherwise on the second's own. Dropping that request clashes with someone else's `JOIN`, whichever is committed second.
- A household that's added under a freed id is a new one, unless it's just as the draft's base had it. `SET` keeps a household the same one, even if it corrects every name. Using an id again clashes with someone else's change to the old household or to its seat, group or requests, whichever is committed second, unless both leave that seat, group or request empty.
- A `COMMIT` with no draft changes nothing, and returns the latest version.
- In a `REBASE`, what's committed wins. Where a rule is broken, it gives up a move before a request, a reservation, a group, a table or a household, and a reservation before a group. If it gives up adding, dropping or replacing a household, the changes to that household's seat, requests and group go too, and with a table goes the change to its reservation. If it gives up a guest's move into one household, it gives up the change that took them out of the other.
- If a `REBASE` gives up a new household's seat, group or request, and the old household with that id had one there, it gives up the new household too, and any `JOIN` that freed the id.
- Where a request of the latest plan went to another household with its guests, by hand, a `REBASE` keeps or gives up the new request and their move together.
- A `REBASE` gives up one change at a time, in the draft's order, and never takes one back. So it may give up more than it has to, though it lists them all.
- A draft that's older than a guest's second spelling can be committed without a `REBASE`. If it drops the one spelling that it has, after someone else has dropped the other, the guest is taken off the list.
- A `REBASE` keeps both spellings of a guest if the draft or the latest plan already has both. If each has one, the draft's is given up like any other duplicate.
- A `REBASE` that would take more than a few seconds gets `ERR tangled`, and changes nothing. That takes hundreds of moves that each rely on the last, or fewer in a huge plan of very long names.
- Companions of companions move as one party. Households can become companions only while they're at one table or both waiting.
- A pair's request has to be dropped before it can ask for the opposite.
- A pinned household can't be moved, unseated, dropped or joined to another, even by hand, and it holds its companions too. Any member may unpin it, change who is in it, or `JOIN` another household to it.
- A `JOIN` adds the second household's guests after the first's, and frees its id and its chairs. The joined household keeps the first one's id, side, honor, group, seat and pin, and has up to 100 guests. A request that the two sit together goes.
- A `JOIN` gets `ERR pinned` if the second household is pinned, even when the two are at one table.
- The second household's other requests pass to the joined one, and its companions don't move. The `JOIN` gets `ERR apart` or `ERR together` if one of those would be broken where the first household is, and `ERR contradicts` if the two asked to be apart, or asked opposite things of a third.
- A `JOIN` gets `ERR duplicate` if the second household has a guest who is saved under two spellings, until a member drops one.
- A member may move an honored household to an ordinary table by hand.
- A suggestion moves up to four other parties, each once. `ERR no_room` means that there's no such chain, and `ERR gave_up` that the search was cut short. In a big hall, the chain may not be the shortest.
- With no table named, `SUGGEST` looks among the tables of honor for a party that's all honored, if the hall has any, and otherwise among the ordinary ones. For a household that's seated, it looks for a different table.
- `ACCEPT` gets one try at the connection's last `SUGGEST` or `FILL`. One that's well formed but refused leaves nothing to accept.
- `ACCEPT` gets `ERR stale` if a household that it would move has none of the guests that it had, since its id may have been used again. Correcting a committed household's names in your own draft doesn't count.
- A household is in at most one group, and a table is reserved for at most one. A group exists while a household or a reservation names it. Its households may also sit at tables that aren't reserved.
- `GROUP` changes all of its households or none. `GROUP` and `RESERVE` replace what was there, and it's `OK` to `UNGROUP` or `RELEASE` what has none. `SET` keeps a group or a reservation, and `DROP` removes it.
- An edit that would put someone at another group's table gets `ERR reserved`, even if it would break another seating rule too. Honor and shares still apply at a reserved table.
- A household's group and a table's reservation are changes of their own, so neither clashes with a `SET`.
- In a `FILL`, waiting households take turns by group in id order, with the ungrouped last, then by most guests in the party, then by id. Each brings its companions, whatever their group, to a table that every rule allows after the turns so far. It looks among the same kind of tables as `SUGGEST`, and if none will do, the party stays waiting. So while the hall has a table of honor, a party that's all honored isn't put at an ordinary table, even one that's reserved for its group.
- `FILL` prefers a table that, in this order of importance: is reserved for the household's group; already seats someone of that group; seats nobody from the other side; is empty, if the household has a group. Ties go to the first in table order. The group and the side are those of the household whose turn it is.
- The list by name goes word by word, so every Eze comes before any Ezeani. It ignores case, marks, hooks and apostrophes.
- Letters such as ɛ, ɔ and ŋ are letters of their own, and not e, o and n with a mark. In the list by name, they and ǝ come after z.
- Letters that only look alike are different letters. So `Bǝla` (U+01DD) and `Bəla` (U+0259) are two guests, as are names with `Ð` and `Đ`, or with a hooked letter that Unicode added after version 14 and its plain one.
- The lists include guests who have no table yet, last in the list by table. Tables, households and groups sort as people count, with t2 before t10 and 2b before 10a.
- A connection has up to eight cursors, which end with it. It's closed after a bad `LOGIN`, a minute without one, an idle hour, `ERR down`, or a line that's over 16 KB or takes over a minute to arrive.
- A token may have any number of connections, since ushers may share one. So its holder can take them all, and others then get `ERR busy`, or can keep a cursor open on each version until memory runs short.
- A guest's name has up to 120 bytes, with at least one letter or digit, and no semicolon or control character.
