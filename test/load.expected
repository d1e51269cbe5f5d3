items: 9999999 links weigh 7192914.739635686, 4f171b8d0a2187ae 21471174799370287
  7500000 clusters at 0.6095093782341992, 528b62750333825e
  5000000 clusters at 0.7456844289238597, 147adcb2112c75c7
  2500000 clusters at 0.851689138971013, 3afe24cc81b5b536
  their members, 5371840543106068
  1000000 clusters at 0.916203592199175, 23281d8100e40f89
  100000 clusters at 1.0237006995329474, 448b74016f91c831
cables: 24999999 links weigh 6694066730, dfa5c9024cf7a3b3 53688410069523082
  18705537 clusters at 126, 4e580b3fa7e0424b
  12470961 clusters at 253, 0f26d449c966f0af
  6216369 clusters at 391, c5b560c9e572d128
  their members, 13353287623578653
  2481332 clusters at 499, da08ee6973cb0cee
  247735 clusters at 697, 002c5958a9a8d652
points: 13999 links weigh 17989.258236411755, 1d6e80c4e7da0ee1 29969118428555
  10500 clusters at 0.4951459453724997, 29f880323f7a76d9
  7000 clusters at 0.8310285251124633, 25a3b9cb02ea9038
  3500 clusters at 1.340983169762468, 558669646ed32b79
  their members, 7469285805817
  1400 clusters at 2.1141643821723624, 7e3642ad0c10b555
  140 clusters at 5.859409840238502, 7aab1834f22acbee
