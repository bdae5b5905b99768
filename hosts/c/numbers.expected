# Run with 250748 as the first package. The numbers go 998, 999 and 1, and the barcodes only grow.
hold 0
  [#998, 0 g] Place a container
hold 12
  [#998, 0 g] Choose a product
ham
  [#998, 0 g] Add the product
hold 112
  [#998, 100 g] Press print
print
  LABEL #998, barcode 250748.1: ham 100 g, net 100 g, tare 12 g, $1.89
  [#998, 100 g] Printing
printed
  [#998, 100 g] Take the package
hold 0
  [#999, 0 g] Place a container
paper-out
  [#999, 0 g] Place a container
hold 12
  [#999, 0 g] Choose a product
cheddar
  [#999, 0 g] Add the product
hold 92
  [#999, 80 g] Press print
print
  [#999, 80 g] Load paper
hold 0
  [#1, 0 g] Put the package back for its label
  Owed: #999, cheddar 80 g, weighing 92 g
hold 30
  [#1, 0 g] Same package? Or choose a product
  Owed: #999, cheddar 80 g, weighing 92 g
olives
  [#1, 0 g] Add the product
  Owed: #999, cheddar 80 g, weighing 92 g
hold 180
  [#1, 150 g] Press print
  Owed: #999, cheddar 80 g, weighing 92 g
print
  [#1, 150 g] Load paper
  Owed: #999, cheddar 80 g, weighing 92 g
hold 0
  [#2, 0 g] Put the package back for its label
  Owed: #999, cheddar 80 g, weighing 92 g
  Owed: #1, olives 150 g, weighing 180 g

# Canceling the next customer's key loses neither package.
ham
  [#2, 0 g] Place a container
  Owed: #999, cheddar 80 g, weighing 92 g
  Owed: #1, olives 150 g, weighing 180 g
cancel
  [#2, 0 g] Put the package back for its label
  Owed: #999, cheddar 80 g, weighing 92 g
  Owed: #1, olives 150 g, weighing 180 g
paper-loaded
  [#2, 0 g] Put the package back for its label
  Owed: #999, cheddar 80 g, weighing 92 g
  Owed: #1, olives 150 g, weighing 180 g

# The keys take the number on the tub, and not the one in the barcode.
hold 92
  [#2, 0 g] Recall #999? Or choose a product
  Owed: #999, cheddar 80 g, weighing 92 g
  Owed: #1, olives 150 g, weighing 180 g
recall 250749
  Refused: no kept package could be this one
  [#2, 0 g] Recall #999? Or choose a product
  Owed: #999, cheddar 80 g, weighing 92 g
  Owed: #1, olives 150 g, weighing 180 g
recall 999
  LABEL #999, barcode 250749.1: cheddar 80 g, net 80 g, tare 12 g, $1.16
  [#999, 80 g] Printing
  Owed: #1, olives 150 g, weighing 180 g
printed
  [#999, 80 g] Take the package
  Owed: #1, olives 150 g, weighing 180 g
hold 0
  [#3, 0 g] Put the package back for its label
  Owed: #1, olives 150 g, weighing 180 g
hold 180
  [#3, 0 g] Recall #1? Or choose a product
  Owed: #1, olives 150 g, weighing 180 g
recall 1
  LABEL #1, barcode 250750.1: olives 150 g, net 150 g, tare 30 g, $1.80
  [#1, 150 g] Printing
printed
  [#1, 150 g] Take the package
void 250748
  Refused: no kept package could be this one
  [#1, 150 g] Take the package
void 998
  VOID barcode 250748.1
  [#1, 150 g] Take the package
