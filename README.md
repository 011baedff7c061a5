# rebalance

Animates insertions, deletions and searches in a B-tree. So far it only reads the list of them.
