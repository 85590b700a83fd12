CALLSIGN: W2XYZ
2027-01-02 12:02, 20m, K1ABD, 599 001, 599 001
2027-01-02 12:15, 20m, G4AAA, 599 002, 599 002
