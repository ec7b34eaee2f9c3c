00:00  * line 0 is to make penne
00:00  * line 1 is to make egg farfalle
00:00  press 0: full speed (0 kg in the silos)
00:00  press 1: full speed (0 kg in the silos)
03:01  packer 0: change over to farfalle
04:01  packer 1: change over to penne
06:00  * line 1 is to make fusilli
06:00  press 1: waiting for egg pasta to leave the dryer (27 kg in the silos)
09:00  press 1: clean the line (27 kg in the silos)
09:01  press 1: full speed (16 kg in the silos)
09:02  silo 1: cleaned
12:03  packer 0: cleaned
12:03  packer 0: change over to fusilli
15:00  * both packers jam
18:22  press 0: slowed (5684 kg in the silos)
22:30  press 1: slowed (12623 kg in the silos)
22:32  press 0: stopped for lack of room (12677 kg in the silos)
26:40  press 1: stopped for lack of room (17200 kg in the silos)
27:00  * the jam is cleared
27:01  press 0: full speed (17288 kg in the silos)
27:01  press 1: full speed (17288 kg in the silos)

62608.208 kg pressed = 7500.000 drying + 11129.643 moisture lost + 5486.565 stored + 38492.000 packed + 0.000 scrapped
