# 100 g of ham and some cheddar, in one tub. "hold" keeps a weight for a second.
hold 0
  [#1, 0 g] Place a container
hold 12
  [#1, 0 g] Choose a product
ham
  [#1, 0 g] Add the product
target 100
  [#1, 0 g] Add 100 g
hold 32
  [#1, 20 g] Add 80 g
hold 53
  [#1, 41 g] Add 59 g
hold 72
  [#1, 60 g] Add 2 slices
hold 92
  [#1, 80 g] One more slice
bump 640
  [#1, 80 g] Wait
cheddar
  Refused: wait for the weight to settle
  [#1, 80 g] Wait
hold 113
  [#1, 101 g] Press print
cheddar
  [#1, 101 g] Add the product
hold 163
  [#1, 151 g] Press print
print
  LABEL #1, barcode 1.1: ham 101 g, cheddar 50 g, net 151 g, tare 12 g, $2.64
  [#1, 151 g] Printing
printed
  [#1, 151 g] Take the package

# The customer wants a slice less, and the paper runs out on the new label.
hold 138
  VOID barcode 1.1
  [#1, 126 g] Press print
print
  LABEL #1, barcode 1.2: ham 101 g, cheddar 25 g, net 126 g, tare 12 g, $2.27
  [#1, 126 g] Printing
paper-out
  VOID barcode 1.2
  [#1, 126 g] Load paper
paper-loaded
  LABEL #1, barcode 1.3: ham 101 g, cheddar 25 g, net 126 g, tare 12 g, $2.27
  [#1, 126 g] Printing
printed
  [#1, 126 g] Take the package
hold 0
  [#2, 0 g] Place a container

# Olives, in a tub that was filled first. The assistant leans on the scale while pressing print.
hold 215
  [#2, 0 g] Choose a product
olives
  [#2, 0 g] Add the product
tare 15
  [#2, 200 g] Press print
bump 900
  [#2, 200 g] Wait
print
  [#2, 200 g] Wait
hold 215
  LABEL #2, barcode 2.1: olives 200 g, net 200 g, tare 15 g, $2.40
  [#2, 200 g] Printing
printed
  [#2, 200 g] Take the package

# The customer wants cheddar instead, and the ham comes out after the cheddar key.
hold 0
  [#3, 0 g] Place a container
hold 12
  [#3, 0 g] Choose a product
ham
  [#3, 0 g] Add the product
hold 112
  [#3, 100 g] Press print
cheddar
  [#3, 100 g] Add the product
hold 12
  [#3, 100 g] Put back 100 g, or choose what was removed
hold 132
  [#3, 100 g] Choose what 100 g was removed from
olives
  Refused: it can't weigh that
  [#3, 100 g] Choose what 100 g was removed from
ham
  [#3, 120 g] Add the product
print
  LABEL #3, barcode 3.1: cheddar 120 g, net 120 g, tare 12 g, $1.74
  [#3, 120 g] Printing
printed
  [#3, 120 g] Take the package

# The olives come back with 50 g less. "confirm" is a recall whose number has been checked.
hold 0
  [#4, 0 g] Place a container
hold 165
  [#4, 0 g] Choose a product
recall 2
  Refused: check the number and confirm it, since that package weighed 215 g
  [#4, 0 g] Choose a product
confirm 2
  VOID barcode 2.1
  [#2, 150 g] Press print
print
  LABEL #2, barcode 2.2: olives 150 g, net 150 g, tare 15 g, $1.80
  [#2, 150 g] Printing
printed
  [#2, 150 g] Take the package

# The cheddar was left behind.
void 3
  VOID barcode 3.1
  [#2, 150 g] Take the package
void 3
  Refused: there's no label
  [#2, 150 g] Take the package

# Two packages are weighed with the paper out.
paper-out
  [#2, 150 g] Take the package
hold 0
  [#5, 0 g] Place a container
hold 12
  [#5, 0 g] Choose a product
ham
  [#5, 0 g] Add the product
hold 112
  [#5, 100 g] Press print
print
  [#5, 100 g] Load paper
hold 0
  [#6, 0 g] Put the package back for its label
  Owed: #5, ham 100 g, weighing 112 g
hold 12
  [#6, 0 g] Same package? Or choose a product
  Owed: #5, ham 100 g, weighing 112 g
cheddar
  [#6, 0 g] Add the product
  Owed: #5, ham 100 g, weighing 112 g
hold 92
  [#6, 80 g] Press print
  Owed: #5, ham 100 g, weighing 112 g
print
  [#6, 80 g] Load paper
  Owed: #5, ham 100 g, weighing 112 g
hold 0
  [#7, 0 g] Put the package back for its label
  Owed: #5, ham 100 g, weighing 112 g
  Owed: #6, cheddar 80 g, weighing 92 g
paper-loaded
  [#7, 0 g] Put the package back for its label
  Owed: #5, ham 100 g, weighing 112 g
  Owed: #6, cheddar 80 g, weighing 92 g
hold 112
  [#7, 0 g] Recall #5? Or choose a product
  Owed: #5, ham 100 g, weighing 112 g
  Owed: #6, cheddar 80 g, weighing 92 g
recall 5
  LABEL #5, barcode 5.1: ham 100 g, net 100 g, tare 12 g, $1.89
  [#5, 100 g] Printing
  Owed: #6, cheddar 80 g, weighing 92 g
printed
  [#5, 100 g] Take the package
  Owed: #6, cheddar 80 g, weighing 92 g
hold 0
  [#8, 0 g] Put the package back for its label
  Owed: #6, cheddar 80 g, weighing 92 g

# A slice comes out after the lid has gone on, and cancel is pressed as the scale is bumped.
hold 12
  [#8, 0 g] Choose a product
  Owed: #6, cheddar 80 g, weighing 92 g
ham
  [#8, 0 g] Add the product
  Owed: #6, cheddar 80 g, weighing 92 g
hold 112
  [#8, 100 g] Press print
  Owed: #6, cheddar 80 g, weighing 92 g
print
  LABEL #8, barcode 8.1: ham 100 g, net 100 g, tare 12 g, $1.89
  [#8, 100 g] Printing
  Owed: #6, cheddar 80 g, weighing 92 g
printed
  [#8, 100 g] Take the package
  Owed: #6, cheddar 80 g, weighing 92 g
container
  [#8, 100 g] Add containers, then choose a product or print
  Owed: #6, cheddar 80 g, weighing 92 g
hold 117
  [#8, 100 g] Add containers, then choose a product or print
  Owed: #6, cheddar 80 g, weighing 92 g
hold 102
  VOID barcode 8.1
  [#8, 100 g] Put back 15 g, or choose what was removed
  Owed: #6, cheddar 80 g, weighing 92 g
ham
  [#8, 85 g] Press print
  Owed: #6, cheddar 80 g, weighing 92 g
print
  LABEL #8, barcode 8.2: ham 85 g, net 85 g, tare 17 g, $1.61
  [#8, 85 g] Printing
  Owed: #6, cheddar 80 g, weighing 92 g
printed
  [#8, 85 g] Take the package
  Owed: #6, cheddar 80 g, weighing 92 g
bump 140
  [#8, 85 g] Wait
  Owed: #6, cheddar 80 g, weighing 92 g
cancel
  Refused: wait for the weight to settle
  [#8, 85 g] Wait
  Owed: #6, cheddar 80 g, weighing 92 g
bump 105
  [#8, 85 g] Wait
  Owed: #6, cheddar 80 g, weighing 92 g
hold 103
  [#8, 85 g] Take the package
  Owed: #6, cheddar 80 g, weighing 92 g
