# Notes

## Open questions about the spec
- **Does a key exist before it's linked?** The spec speaks only of links, so the container holds only links. A key that has none is a chain of one, and a misspelled key is not an error.
- **What are a loop's first and last keys?** The spec doesn't say. A loop has neither, and none of its keys comes before another.
- **What is the distance to an earlier key?** The spec doesn't say. It's negative on an open chain. On a loop it's always counted forward.

## Rules that must always hold
1. A key never has two successors or two predecessors.
2. A link that clashes is refused, the refusal names the link that's in its way, and a refused call changes nothing.
3. Every jump, distance and end is what I'd find by following the links one by one.
4. A chain is marked as a loop exactly when its links close, and if I asked for loops to be refused, there never is one.
5. Linking, cutting, splicing and reversing change the links that they say they do, and no others.
6. A call about one key stays quick however long its chain is, in whatever order the links arrived.

## Other rules
- If a new link clashes at both of its keys, the refusal names the link from `from`. A clash is reported ahead of a loop.
- A key that's linked to itself is a loop of one. So is what's left when all but one key is taken out of a loop.
- A run may be a whole loop. Splicing it anywhere, or out, opens it after `last`, and reversing it leaves it a loop.
- `all()` and `successors()` promise no order, and `all()` may start a loop at any of its keys.
- A key that loses its last link is dropped. The room that it and its chain took is used for later keys and chains, and the container never shrinks.
- At most 2^32 - 1 keys can have links at once, which is also a Map's limit. A call that would add one more panics, unless it has to be refused anyway.
