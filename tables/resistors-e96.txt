# E96 resistors (IEC 60063), in ohms, from 1k to 1M.

1k 1.02k 1.05k 1.07k 1.1k 1.13k 1.15k 1.18k 1.21k 1.24k 1.27k 1.3k
1.33k 1.37k 1.4k 1.43k 1.47k 1.5k 1.54k 1.58k 1.62k 1.65k 1.69k 1.74k
1.78k 1.82k 1.87k 1.91k 1.96k 2k 2.05k 2.1k 2.15k 2.21k 2.26k 2.32k
2.37k 2.43k 2.49k 2.55k 2.61k 2.67k 2.74k 2.8k 2.87k 2.94k 3.01k 3.09k
3.16k 3.24k 3.32k 3.4k 3.48k 3.57k 3.65k 3.74k 3.83k 3.92k 4.02k 4.12k
4.22k 4.32k 4.42k 4.53k 4.64k 4.75k 4.87k 4.99k 5.11k 5.23k 5.36k 5.49k
5.62k 5.76k 5.9k 6.04k 6.19k 6.34k 6.49k 6.65k 6.81k 6.98k 7.15k 7.32k
7.5k 7.68k 7.87k 8.06k 8.25k 8.45k 8.66k 8.87k 9.09k 9.31k 9.53k 9.76k

10k 10.2k 10.5k 10.7k 11k 11.3k 11.5k 11.8k 12.1k 12.4k 12.7k 13k
13.3k 13.7k 14k 14.3k 14.7k 15k 15.4k 15.8k 16.2k 16.5k 16.9k 17.4k
17.8k 18.2k 18.7k 19.1k 19.6k 20k 20.5k 21k 21.5k 22.1k 22.6k 23.2k
23.7k 24.3k 24.9k 25.5k 26.1k 26.7k 27.4k 28k 28.7k 29.4k 30.1k 30.9k
31.6k 32.4k 33.2k 34k 34.8k 35.7k 36.5k 37.4k 38.3k 39.2k 40.2k 41.2k
42.2k 43.2k 44.2k 45.3k 46.4k 47.5k 48.7k 49.9k 51.1k 52.3k 53.6k 54.9k
56.2k 57.6k 59k 60.4k 61.9k 63.4k 64.9k 66.5k 68.1k 69.8k 71.5k 73.2k
75k 76.8k 78.7k 80.6k 82.5k 84.5k 86.6k 88.7k 90.9k 93.1k 95.3k 97.6k

100k 102k 105k 107k 110k 113k 115k 118k 121k 124k 127k 130k
133k 137k 140k 143k 147k 150k 154k 158k 162k 165k 169k 174k
178k 182k 187k 191k 196k 200k 205k 210k 215k 221k 226k 232k
237k 243k 249k 255k 261k 267k 274k 280k 287k 294k 301k 309k
316k 324k 332k 340k 348k 357k 365k 374k 383k 392k 402k 412k
422k 432k 442k 453k 464k 475k 487k 499k 511k 523k 536k 549k
562k 576k 590k 604k 619k 634k 649k 665k 681k 698k 715k 732k
750k 768k 787k 806k 825k 845k 866k 887k 909k 931k 953k 976k

1M
