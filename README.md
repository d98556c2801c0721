# fusevm

A stack machine for integer and array programs, which fuses the instruction sequences that a workload runs most.
