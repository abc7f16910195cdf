# The meters allow for one liar, but two tell the same lie, so elm is fooled.
source depot
tolerate 1

link depot ash birch cedar
link elm ash birch cedar

liar ash alters free power
liar birch alters free power

at 0 order peak 31c
