# torus

Finds the cycles of cellular automata on a torus that's 128 columns wide.
