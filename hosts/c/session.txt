# 100 g of ham and some cheddar, in one tub. "hold" keeps a weight for a second.
hold 0
hold 12
ham
target 100
hold 32
hold 53
hold 72
hold 92
bump 640
cheddar
hold 113
cheddar
hold 163
print
printed

# The customer wants a slice less, and the paper runs out on the new label.
hold 138
print
paper-out
paper-loaded
printed
hold 0

# Olives, in a tub that was filled first. The assistant leans on the scale while pressing print.
hold 215
olives
tare 15
bump 900
print
hold 215
printed

# The customer wants cheddar instead, and the ham comes out after the cheddar key.
hold 0
hold 12
ham
hold 112
cheddar
hold 12
hold 132
olives
ham
print
printed

# The olives come back with 50 g less. "confirm" is a recall whose number has been checked.
hold 0
hold 165
recall 2
confirm 2
print
printed

# The cheddar was left behind.
void 3
void 3

# Two packages are weighed with the paper out.
paper-out
hold 0
hold 12
ham
hold 112
print
hold 0
hold 12
cheddar
hold 92
print
hold 0
paper-loaded
hold 112
recall 5
printed
hold 0

# A slice comes out after the lid has gone on, and cancel is pressed as the scale is bumped.
hold 12
ham
hold 112
print
printed
container
hold 117
hold 102
ham
print
printed
bump 140
cancel
bump 105
hold 103
