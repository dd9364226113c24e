# Atomic Section Checker

A package that catches supposedly indivisible operations being interleaved harmfully, even when
every individual access is properly locked.
