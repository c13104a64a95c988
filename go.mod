module transposer

go 1.24
