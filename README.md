# halftone

Chooses whole-number dot grids for several inks, and works out exactly where their overlap repeats or forms bands.
