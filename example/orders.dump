1	\N	9.99	2026-01-05
2		12.50	\N
3	\\N	0.125	2026-01-06
4	two\
lines	3.00	2026-01-07
5	not sent yet	7.25	0000-00-00
6	leave it with the neighbor	4.00	2026-02-30
