CALLSIGN: G4AAA
2027-01-02 12:09, 40m, K1ABC, 599 001, 599 002
2027-01-02 12:14, 20m, W2XYZ, 599 002, 599 002
