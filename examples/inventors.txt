# Two meters invent the same order, and claim many routes for it. Two are tolerated, so it fails.
source depot
tolerate 2
loss 10

link depot ash birch cedar
link elm ash birch cedar
link fir ash birch elm
link gorse cedar elm fir

liar ash invents 2 free power
liar fir invents 2 free power

at 0 order peak 31c
at 40 order night 12c
