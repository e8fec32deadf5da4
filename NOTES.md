# Notes

## Open questions
SPEC.md is a brief, so these are our readings of it. The owner may want others.

- **What is "each side's share"?** We take it table by table: a table may limit how many of its chairs the bride's side and the groom's side each fill. There's no separate limit for the whole hall.
- **What is a place of honor?** We take it as a table that only honored households may sit at. Pinning is separate, and holds any household at its table.
- **Are requests to sit together wishes or rules?** We take them as rules, like requests to sit apart.
- **May a member split a household by hand?** No. An association that needs several tables is loaded as several households.
- **When are two guests the same person?** When their names differ only in case, accents, tone marks, punctuation or spacing. Namesakes need something to tell them apart, such as a town. One person who is loaded under two different names isn't noticed.

## Rules that must always hold
1. No table has more guests than chairs, or more of one side than that side's share.
2. No guest has two places.
3. Households that asked to be apart never share a table, even if two drafts each seat one of them. Companions always share one.
4. Only honored households sit at a table of honor.
5. A suggestion never splits a household, shifts a pinned elder, takes anyone's place of honor or leaves anyone without a seat.
6. A commit saves all of my draft or none of it, never overwrites what someone else committed meanwhile, and isn't lost once it's confirmed.
7. Nobody else sees my draft, and an usher's list shows one committed plan, with each guest on it once.
