# recurrence
A Stet package that finds the shortest linear recurrence behind a sequence modulo a prime, and jumps to terms at indexes hundreds of digits long.
