# Deli Scale Sequencer

A library for a C counter program. It works out from a scale's readings and an assistant's keys when
to subtract a container, suggest one more slice, print a label or void one.
