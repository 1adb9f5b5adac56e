# A towering cumulus, with a cave in its side and wisps blowing off it.

floor at 0

# The base.
puff at  0.0 0.4  0.0  radius 2.2 1.0 1.6
puff at -2.2 0.3  0.3  radius 1.2 0.8 1.0
puff at  2.3 0.3  0.2  radius 1.3 0.9 1.1
puff at -3.4 0.2  0.1  radius 0.7 0.45 0.6
puff at  3.6 0.15 0.5  radius 0.7 0.4 0.6
puff at  0.9 0.4  1.3  radius 0.8
puff at -1.0 0.3  1.4  radius 0.7

# The tower.
puff at -0.5 1.5  0.0  radius 1.25
puff at  1.0 1.4 -0.1  radius 1.05
puff at -1.6 1.2  0.3  radius 0.75
puff at  0.1 2.6 -0.1  radius 1.0  rough 0.75
puff at -0.7 2.5  0.4  radius 0.6
puff at  0.5 3.3  0.0  radius 0.6  rough 0.8
puff at  1.9 1.15 0.4  radius 0.55

hollow at 0.3 1.3 1.2  radius 0.6 0.5 0.8

wisp from  0.4 3.4 0.0  to  4.2 3.6 0.3  bend 0 0.3 0    radius 0.4
wisp from  1.2 2.4 0.0  to  4.4 2.7 0.5  bend 0 -0.2 0   radius 0.3
wisp from -4.4 1.7 0.5  to -1.0 2.0 0.4  bend 0 -0.2 0.2 radius 0.3
