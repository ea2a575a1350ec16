# Sly Kingdom

A terminal puzzle: divide an imaginary kingdom into districts, and learn how sly your map is.
