# Notes

## Open questions about the spec
- **Does a key exist before it's linked?** The spec speaks only of links, so the container holds only links. A key that has none is a chain of one, and a misspelled key is not an error.
- **What are a loop's first and last keys?** The spec doesn't say. A loop has neither, and none of its keys comes before another.
- **What is the distance to an earlier key?** The spec doesn't say. It's negative on an open chain. On a loop it's always counted forward.
- **Should memory be given back?** The spec doesn't say. The container never shrinks, and a short chain's room is only used again for a chain of about its length. So a million keys that were regrouped into chains of 2, 3, 5, 9, 17 and then 33 took 86 MB, where no one grouping took more than about 50 MB. To get the room back, link `successors()` into a new container. The alternative is a call that compacts it.

## Rules that must always hold
1. A key never has two successors or two predecessors.
2. A link that clashes is refused, the refusal names the link that's in its way, and a refused call changes nothing.
3. Every jump, distance and end is what I'd find by following the links one by one.
4. A chain is marked as a loop exactly when its links close, and if I asked for loops to be refused, there never is one.
5. Linking, cutting, splicing and reversing change the links that they say they do, and no others.
6. A call about one key stays quick however long its chain is, in whatever order the links arrived.

## Other rules
- If a new link clashes at both of its keys, the refusal names the link from `from`. A clash is reported ahead of a loop.
- A key that's linked to itself is a loop of one. So is what's left when all but one key is taken out of a loop.
- A run may be a whole loop. Splicing it anywhere, or out, opens it after `last`, and reversing it leaves it a loop.
- `all()` and `successors()` promise no order, and `all()` may start a loop at any of its keys.
- A key that loses its last link is dropped. The room that it and its chain took is used for later keys and chains, and the container never shrinks.
- At most 2^32 - 1 keys can have links at once, which is also a Map's limit. A call that would add one more panics, unless it has to be refused anyway. That includes a splice next to a new key that would then drop another.
- A failure's text puts a key in quotes unless it's a plain word, and cuts it off after 1,000 bytes. The failure itself holds the whole key.
