level: Slow
winds: SsEnsseesWesn
panels: 3
ooo.ooo!ooo.oooo
oooooooooooooooo
oooooooooooooooo
ooooooooo.oooooo
oooooooooooooooo
oooo.ooo.oooOooo
ooooooooooo.oooo
oooooooo.o.Koooo
.oooooo.oooooooo
ooooo.oooooooooo
