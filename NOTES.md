# Notes

## Open questions
SPEC.md is a brief, so these are our readings of it. The owner may want others.

- **What is "each side's share"?** We take it table by table: a table may limit how many of its chairs the bride's side and the groom's side each fill. There's no separate limit for the whole hall.
- **What is a place of honor?** We take it as a table that only honored households may sit at. Pinning is separate, and holds any household at its table.
- **Are requests to sit together wishes or rules?** We take them as rules, like requests to sit apart.
- **May a member split a household by hand?** No. An association that needs several tables is loaded as several households.
- **Should a guest who is already saved under two spellings hold up other work?** We take it that no new version may give a guest two places, so every commit waits until a member has dropped one.
- **Should a draft that's older than a guest's second spelling have to be rebased?** It needn't be. But if its owner drops the one spelling that they can see, after someone else has dropped the other, the guest is lost, since that looks just like taking them off the list. README.md says to `REBASE` first. The alternative is to refuse every such draft's commit until it's rebased, which takes a change to the saved data.
- **Are letters that only look alike one letter?** We take it that they aren't. So Kanuri's `Bǝla` (U+01DD) and `Bəla` (U+0259) are two guests, as are names with `Ð` and `Đ`, or with a hooked letter that Unicode added after version 14 and its plain one. Joining them would make new doubles in saved plans, and that release couldn't be rolled back.
- **Where do ɛ, ɔ, ŋ and ǝ go in the list by name?** They're after z. The alternative is to put each after the letter that it resembles.
- **Should `REBASE` give up as little as it can?** It gives up one change at a time, in the draft's order, and never takes one back. So if I seated households of one and three at a table that now has two chairs left, it may give up both. It lists them, and I can make them again. Trying each again would hold up other members for longer.
- **Should one token be limited in its connections?** It isn't, since ushers may share one. So someone with any token can take every connection, and members who aren't yet connected get `ERR busy`. Or they can keep a cursor open on each version, until memory runs short.

## Rules that must always hold
1. No table has more guests than chairs, or more of one side than that side's share.
2. No guest has two places, however the name is punctuated or spaced. The one exception is a guest who is already saved under two spellings, until a member drops one. Names that differ in a letter or a digit, once case and marks are set aside, are different guests.
3. Households that asked to be apart never share a table, even if two drafts each seat one of them. Companions always share one.
4. Only honored households sit at a table of honor.
5. A suggestion never splits a household, shifts a pinned elder, takes anyone's place of honor or leaves anyone without a seat.
6. A commit saves all of my draft or none of it, never overwrites what someone else committed meanwhile, and isn't lost once it's confirmed.
7. Nobody else sees my draft, and an usher's list shows one committed plan, with each guest on it once (but see rule 2).
8. Neither a commit nor a rebase removes a guest who is in both my draft and the latest plan.
9. No guest, seat or draft that an earlier release saved is lost.

## Other rules
- Every member may change every household and table, on either side. Each has one draft, which all their connections share.
- A draft doesn't see later commits until it's rebased. One whose changes are all undone ends, and its owner sees the latest plan again.
- Only a draft's net changes are merged. Two drafts that make the same change agree, and a pin counts as a change to the seat.
- A `COMMIT` with no draft changes nothing, and returns the latest version.
- In a `REBASE`, what's committed wins. Where a rule is broken, it gives up a move before a request, a table or a household. If it gives up adding or dropping a household, the changes to that household's seat and requests go too. If it gives up a guest's move into one household, it gives up the change that took them out of the other.
- A `REBASE` keeps both spellings of a guest if the draft or the latest plan already has both. If each has one, the draft's is given up like any other duplicate.
- A `REBASE` that would take more than a few seconds gets `ERR tangled`, and changes nothing. That takes hundreds of moves that each rely on the last, or fewer in a huge plan of very long names.
- Companions of companions move as one party. Households can become companions only while they're at one table or both waiting.
- A pair's request has to be dropped before it can ask for the opposite.
- A pinned household can't be moved, unseated or dropped, even by hand, and it holds its companions too. Any member may unpin it, or change who is in it.
- A member may move an honored household to an ordinary table by hand.
- A suggestion moves up to four other parties, each once. `ERR no_room` means that there's no such chain, and `ERR gave_up` that the search was cut short. In a big hall, the chain may not be the shortest.
- With no table named, `SUGGEST` looks among the tables of honor for a party that's all honored, if the hall has any, and otherwise among the ordinary ones. For a household that's seated, it looks for a different table.
- `ACCEPT` gets one try at the connection's last suggestion.
- The list by name goes word by word, so every Eze comes before any Ezeani. It ignores case, marks, hooks and apostrophes.
- Letters such as ɛ, ɔ and ŋ are letters of their own, and not e, o and n with a mark.
- The lists include guests who have no table yet, last in the list by table. Tables sort as people count, with t2 before t10 and 2b before 10a.
- A connection has up to eight cursors, which end with it. It's closed after a bad `LOGIN`, a minute without one, an idle hour, `ERR down`, or a line that's over 16 KB or takes over a minute to arrive.
- A guest's name has up to 120 bytes, with at least one letter or digit, and no semicolon or control character.
