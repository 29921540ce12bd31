module weekenddays

go 1.22

require courtcal v0.0.0

replace courtcal => ./courtcal
