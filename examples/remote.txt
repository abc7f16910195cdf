# Gorse and hazel have only one path to the source, so they make do with a single route. That gets
# them the real order, but it lets one liar fool them too.
source depot
tolerate 1
loss 20

link depot ash birch cedar
link elm ash birch cedar
link fir ash cedar elm
link gorse fir
link hazel gorse
tolerate 0 at gorse hazel

liar cedar alters peak 1c
at 0 order peak 31c
