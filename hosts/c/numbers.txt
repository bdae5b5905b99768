# Run with 250748 as the first package. The numbers go 998, 999 and 1, and the barcodes only grow.
hold 0
hold 12
ham
hold 112
print
printed
hold 0
paper-out
hold 12
cheddar
hold 92
print
hold 0
hold 30
olives
hold 180
print
hold 0

# Canceling the next customer's key loses neither package.
ham
cancel
paper-loaded

# The keys take the number on the tub, and not the one in the barcode.
hold 92
recall 250749
recall 999
printed
hold 0
hold 180
recall 1
printed
void 250748
void 998
