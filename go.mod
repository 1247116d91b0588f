module clearing

go 1.22
