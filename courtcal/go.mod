module courtcal

go 1.22
