module bittrace

go 1.23
