# Meters vouch, but routes of two relays are too short to meet round this ring. Try `vouch 3`.
# Gorse and hazel hang from cedar alone, so no limit would help them.
source depot
tolerate 1
vouch 2
loss 20

link depot ash
link ash birch
link birch cedar
link cedar elm
link elm fir
link fir oak
link oak depot
link cedar gorse
link gorse hazel

at 0 order peak
