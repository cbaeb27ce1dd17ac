# Notes

## Rules that must always hold
1. A key never has two successors or two predecessors.
2. A link that clashes is refused, and the refusal names the link that's in its way. A refused call changes nothing, so `add_all` takes in all of the links or none.
3. Every jump, distance, end, total, between and reach is what I'd find by following the links one by one and adding their weights, whatever changes came before.
4. A chain is marked as a loop exactly when its links close, and if I asked for loops to be refused, there never is one.
5. A call changes the links and the weights that it says it does, and no others. Cutting, removing, splicing and reversing never raise the sum of all weights.
6. No weight is negative, and all of a container's weights together never pass 10^18.
7. Once another container's links are taken in, this one has every link that either had, with its weight, and no other. The other container never changes.
8. A call about one key stays quick however long its chain is, in whatever order the links arrived, with or without weights, and however large its budget. So does taking in a few links, or refusing them, however large the container is.
9. A container that's never given a weight pays next to nothing for weights, in time or in memory.

## Other rules
- A link that both clashes and would close a loop is refused as a clash.
- A key that's linked to itself is a loop of one. So is what's left when all but one key is taken out of a loop.
- A run may be a whole loop. Splicing it anywhere, or out, opens it after `last`, which loses that link's weight. Reversing it leaves it a loop, and every link keeps its weight.
- Setting a weight replaces the old one, so only the difference counts toward the limit.
- A budget of 0 goes forward. A negative one goes backward even if whole laps of a loop use all of it, so it still follows the links behind that weigh 0.
- `all()` and `successors()` promise no order, and `all()` may start a loop at any of its keys.
- A failure's text puts a key in quotes unless it's a plain word, and cuts it off after 1,000 bytes, even in the middle of a character. The failure itself holds the whole key.
