module airline

go 1.22
