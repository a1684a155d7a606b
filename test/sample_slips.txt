Ada Okafor
Club Night, handed in at 4:10

7 of 8 words × 10          70
5 full minutes left × 25  125
1 letter error × 25       -25
No perfect-grid bonus       0
Total                     170

Place 4–5 of 11 marked so far.

At row 1, column 6: Z in place of S, which spoils 1-Across.

- - - - - - - - - - - - - - - - - - - - - - - - - - - - - - - - - - - -

Ben Ishikawa
Club Night, handed in at 4:45

8 of 8 words × 10          80
5 full minutes left × 25  125
0 letter errors × 25        0
Perfect grid              150
Total                     355

Place 1–2 of 11 marked so far.
First: possible, but in doubt.
Second: possible, but in doubt.

- - - - - - - - - - - - - - - - - - - - - - - - - - - - - - - - - - - -

Carys Pugh
Club Night, handed in at 3:50

6 of 8 words × 10          60
6 full minutes left × 25  150
1 letter error × 25       -25
No perfect-grid bonus       0
Total so far              185
At most, after rulings    380

Place 1–4 of 11 marked so far.
First: possible, but in doubt.
Second: possible, but in doubt.
Third: possible, but in doubt.

At row 3, column 3: hard to read. Until it's ruled on, it's an error that spoils 2-Down and 5-Across.

- - - - - - - - - - - - - - - - - - - - - - - - - - - - - - - - - - - -

Dev Rao
Club Night, handed in at 5:20

7 of 8 words × 10          70
4 full minutes left × 25  100
1 letter error × 25       -25
No perfect-grid bonus       0
Total                     145

Place 7 of 11 marked so far.

At row 1, column 6: Z in place of S, which spoils 1-Across.

- - - - - - - - - - - - - - - - - - - - - - - - - - - - - - - - - - - -

Elin Berg
Club Night, handed in at 4:55

7 of 8 words × 10          70
5 full minutes left × 25  125
2 letter errors × 25      -50
No perfect-grid bonus       0
Total                     145

Place 5–6 of 11 marked so far.

At row 7, column 2: E in place of I, which spoils 7-Across.
At row 7, column 4: P in place of B, which spoils 7-Across.

- - - - - - - - - - - - - - - - - - - - - - - - - - - - - - - - - - - -

Femi Cole
Club Night, handed in at 6:05

8 of 8 words × 10          80
3 full minutes left × 25   75
0 letter errors × 25        0
Perfect grid              150
Total                     305

Place 2–4 of 11 marked so far.
Second: possible, but in doubt.
Third: possible, but in doubt.

- - - - - - - - - - - - - - - - - - - - - - - - - - - - - - - - - - - -

Gus Moreau
Club Night, handed in at 8:40

5 of 8 words × 10                   50
1 full minute left × 25             25
3 letter errors, up to time bonus  -25
No perfect-grid bonus                0
Total so far                        50
At most, after rulings              60

Place 10 of 11 marked so far.

At row 5, column 2: a blank in place of A, which spoils 6-Across.
At row 5, column 3: a blank in place of R, which spoils 2-Down and 6-Across.
At row 5, column 5: hard to read. Until it's ruled on, it's an error that spoils 3-Down and 6-Across.

- - - - - - - - - - - - - - - - - - - - - - - - - - - - - - - - - - - -

Hana Novak
Club Night, handed in at 5:02

7 of 8 words × 10          70
4 full minutes left × 25  100
1 letter error × 25       -25
No perfect-grid bonus       0
Total so far              145
At most, after rulings    330

Place 2–6 of 11 marked so far.
Second: possible, but in doubt.
Third: possible, but in doubt.

At row 1, column 6: hard to read. Until it's ruled on, it's an error that spoils 1-Across.

- - - - - - - - - - - - - - - - - - - - - - - - - - - - - - - - - - - -

Ivo Marsh
Club Night, handed in at 7:30

7 of 8 words × 10          70
2 full minutes left × 25   50
1 letter error × 25       -25
No perfect-grid bonus       0
Total                      95

Place 9 of 11 marked so far.

At row 7, column 2: E in place of I, which spoils 7-Across.

- - - - - - - - - - - - - - - - - - - - - - - - - - - - - - - - - - - -

Jo Tan
Club Night, handed in at 6:48

7 of 8 words × 10          70
3 full minutes left × 25   75
2 letter errors × 25      -50
No perfect-grid bonus       0
Total                      95

Place 8 of 11 marked so far.

At row 7, column 2: E in place of I, which spoils 7-Across.
At row 7, column 4: P in place of B, which spoils 7-Across.

- - - - - - - - - - - - - - - - - - - - - - - - - - - - - - - - - - - -

Kit Lowe
Club Night, handed in at 9:15

2 of 8 words × 10                  20
0 full minutes left × 25            0
8 letter errors, up to time bonus   0
No perfect-grid bonus               0
Total                              20

Place 11 of 11 marked so far.

At row 1, column 6: Z in place of S, which spoils 1-Across.
At row 5, column 1: a blank in place of E, which spoils 1-Down and 6-Across.
At row 5, column 2: a blank in place of A, which spoils 6-Across.
At row 5, column 3: a blank in place of R, which spoils 2-Down and 6-Across.
At row 5, column 4: a blank in place of L, which spoils 6-Across.
At row 5, column 5: a blank in place of I, which spoils 3-Down and 6-Across.
At row 5, column 6: a blank in place of E, which spoils 6-Across.
At row 5, column 7: a blank in place of R, which spoils 4-Down and 6-Across.
