# E12 capacitors (IEC 60063), in farads, from 100p to 1u.
100p 120p 150p 180p 220p 270p 330p 390p 470p 560p 680p 820p
1n 1.2n 1.5n 1.8n 2.2n 2.7n 3.3n 3.9n 4.7n 5.6n 6.8n 8.2n
10n 12n 15n 18n 22n 27n 33n 39n 47n 56n 68n 82n
100n 120n 150n 180n 220n 270n 330n 390n 470n 560n 680n 820n
1u
