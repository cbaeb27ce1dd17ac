# A map of the trees
This folder keeps the links between numbered keys. Users never import it: ../chains.stet gives each key an id, and calls links.stet with those.

The files here have the code that runs, with its claims and the steps that prove them. The files in proofs/ have the definitions and lemmas that those use, and none of them runs. Each layer below uses only those after it.

| Layer | What it does | Code | Proofs, in proofs/ |
|-|-|-|-|
| Links | Keeps each chain as a sequence of ids. A change *opens* a chain as a tree, splits and joins it, and *stores* the pieces. | links.stet | links_rules.stet says how rows and trees stand for the model. |
| | Gives each key the weight of the link from it. | links_weights.stet | links_measures.stet says where weights are kept, and links_sums.stet what they add up to. |
| The model | Gives each key a *seat*, which is its chain and its position there. Every change and answer is proved against it. | None | seating.stet has the seats, and seating_changes.stet what each change does to them. |
| Nodes | Keeps a chain of more than 32 keys as a B-tree. | nodes.stet | nodes_rules.stet says what a sound node is, nodes_lemmas.stet why a change keeps it so, and nodes_walks.stet why the walk up a tree finds a key's position. |
| | Splits and joins whole trees. | nodes_balance.stet | nodes_fullness.stet says why they stay balanced. |
| | Reads and changes a tree's marks. | nodes_marks.stet | nodes_frames.stet says why splits and joins change no mark. |
| Rows | Keeps a chain of up to 32 keys as a plain row. | rows.stet | rows_rules.stet says why no two rows overlap. |
| Marks | Stores *marks*, which are running sums of weights, and the *frames* that shift a whole tree's marks at once. | marks.stet | Its few lemmas are at its own end. |
| Places | Packs where a key is, in a row or a leaf, into eight bytes. | places.stet | Its few definitions and its lemma are at its own end. |

To follow the code, start with links.stet. To follow the proofs, start with proofs/seating.stet, and then read the three files that end in _rules.stet.

Each .tests file here tests the module of the same name.
