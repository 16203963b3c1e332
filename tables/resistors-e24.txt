# E24 resistors (IEC 60063), in ohms, from 1k to 1M.

1k 1.1k 1.2k 1.3k 1.5k 1.6k 1.8k 2k 2.2k 2.4k 2.7k 3k
3.3k 3.6k 3.9k 4.3k 4.7k 5.1k 5.6k 6.2k 6.8k 7.5k 8.2k 9.1k

10k 11k 12k 13k 15k 16k 18k 20k 22k 24k 27k 30k
33k 36k 39k 43k 47k 51k 56k 62k 68k 75k 82k 91k

100k 110k 120k 130k 150k 160k 180k 200k 220k 240k 270k 300k
330k 360k 390k 430k 470k 510k 560k 620k 680k 750k 820k 910k

1M
