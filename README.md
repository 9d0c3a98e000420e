# sizeup
Estimates the size and cost of a search tree that's too large to explore, by sending random probes down it.
