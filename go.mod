module transposer

go 1.25
