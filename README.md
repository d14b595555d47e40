# The Village That Isn't

A map-reading game for the terminal, in which a cartographer has planted a few false features in a
generated country.
