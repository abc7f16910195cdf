# One meter alters the tariff, the radio loses a fifth of the messages, and a meter restarts.
# Gorse has only one neighbor, so it can never be sure of anything.
source depot
tolerate 1
loss 20

link depot ash birch cedar
link elm ash birch cedar
link fir ash cedar elm
link gorse fir

liar cedar alters peak 1c

at 0 order peak 31c
at 2 restart elm for 15
