Amended order PO-1041: de, Jonas Weber
Source revised on 2027-01-07. EUR 0.2100 a word
Passages: 3 unchanged, 1 moved, 1 edited, 1 new, 1 deleted

Old  New  Change              Done  Credited  Words by band
2    2    edited, 92% alike  14/14         0  14 at 30% (90%+ alike)
-    3a   new                    -         -  20 at the full rate
4    5    moved                9/9         0  9 carried over
3    -    deleted            10/10         0  -

                                  Words    EUR
Agreed fee                           63  13.23
Credit for work not done              0   0.00
New version, carried over            39   0.00
New version, at 30% (90%+ alike)     14   0.88
New version, at the full rate        20   4.20
Amended fee                              18.31

Deadline: 2027-01-13, was 2027-01-08 (2 working days more)

Amended order PO-1042: lv, Ilze Bērziņa
Source revised on 2027-01-07. EUR 0.1650 a word, from de, counted at 95% of the source's words
Passages: 3 unchanged, 1 moved, 1 edited, 1 new, 1 deleted

Old  New  Change             Done  Credited  Words by band
2    2    edited, 92% alike  7/14         7  7 at 40% (85%+ alike), 7 at the full rate
-    3a   new                   -         -  20 at the full rate
4    5    moved               0/9         0  9 carried over
3    -    deleted            0/10        10  -

                                  Words    EUR
Agreed fee                           63   9.88
Credit for work not done             17  -2.67
New version, carried over            39   0.00
New version, at 40% (85%+ alike)      7   0.44
New version, at the full rate        27   4.23
Amended fee                              11.88

Deadline: 2027-01-20, was 2027-01-15 (3 working days more, 2 of them for the relay)
