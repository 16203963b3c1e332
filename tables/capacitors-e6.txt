# E6 capacitors (IEC 60063), in farads, from 100p to 1u.
100p 150p 220p 330p 470p 680p
1n 1.5n 2.2n 3.3n 4.7n 6.8n
10n 15n 22n 33n 47n 68n
100n 150n 220n 330n 470n 680n
1u
