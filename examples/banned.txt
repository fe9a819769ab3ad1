hell
damn
poo
fat
dumb
stupid
