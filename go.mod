module cards

go 1.23
