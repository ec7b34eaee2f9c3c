// Routes pasta from dryers into silos and on to packing machines, for a supervisor program in C.
