# Notes

## Open questions about the spec
- **Does a key exist before it's linked?** The spec speaks only of links, so the container holds only links. A key that has none is a chain of one, and a misspelled key is not an error.
- **What are a loop's first and last keys?** The spec doesn't say. A loop has neither, and none of its keys comes before another.
- **What is the distance to an earlier key?** The spec doesn't say. It's negative on an open chain. On a loop it's always counted forward.

## Rules that must always hold
1. A key never has two successors or two predecessors.
2. A link that clashes is refused, the refusal names the link that's in its way, and a refused call changes nothing.
3. Every jump, distance and end is what I'd find by following the links one by one.
4. A chain is marked as a loop exactly when its links close, and if I asked for loops to be refused, there never is one.
5. Linking, cutting, splicing and reversing change the links that they say they do, and no others.
6. A call about one key stays quick however long its chain is, in whatever order the links arrived.
