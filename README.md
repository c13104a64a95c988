# Type Switch Transposer

Turns repeated type switches in a Go package into methods on the types.
