frog
pond
lily
newt
heron
tadpole
reed
ripple
otter
dragonfly
