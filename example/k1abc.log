CALLSIGN: K1ABC
# time, band, call, sent, received
2027-01-02 12:00, 20m, W2XYZ, 599 001, 599 001
2027-01-02 12:01, 20m, W2XYZ, 599 001, 599 001
2027-01-02 12:10, 40m, G4AAA, 599 002, 599 011
2027-01-02 12:20, 40m, W2XYZ, 599 003, 599 003
2027-01-02 12:30, 15m, JA1QQ, 599 004, 599 120
