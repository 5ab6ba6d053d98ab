level: Thicket
winds: enNsnWNWsWwwn
panels: 2
oo.oo.oooooooooo
ooooo.oooooooooo
oooooooooooooooo
ooooooOooooooooo
.oooooooo.ooo..o
oooooo.Koooooooo
oooo.ooooo.ooooo
oooo.o.ooooooooo
.ooooooooo.ooooo
ooo...ooooo..ooo
