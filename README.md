# Polar hot water drill

A TCP server that simulates a hot water drill, for control software to practice on.
