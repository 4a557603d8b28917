# The north wall of a cloister.
# C crack, G lost glaze, L loose, X beyond repair, M missing. A dot is a sound tile.

M:barra  M:barra  .  .   .           .
.        .        .  L   LC          .
CG       G        .  LG  LX:camelia  .
.        .        .  .   .           M:barra
