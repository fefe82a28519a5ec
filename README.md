# electrons

A Stet package that stores arrangements of electrons in orbitals as bits.
