# With capacity 2, this shows every kind of repair.
start 10 20 30 40 50 60
insert 70          # two splits, and the tree gets taller
insert 80 90
search 50
delete 10          # a merge, and then a borrow that hands over a branch
delete 50          # a borrow between leaves
delete 60          # the root's key is replaced, and the tree gets shorter
