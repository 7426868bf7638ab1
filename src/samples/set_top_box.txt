[box]
key 1: 462 238 217 224 210 406 210 560 217 735 210 406 203 392 210 245 210 735 210 406 203 406 196 581 196 574 203
garbled 1: 1428 917 686 504 1862 665 525 329 1113 378 1547 637 1309 1834 378 287 1379 798 1953 1204 1967 658 1260 994 1120 1169 1400
key 2: 455 238 210 238 210 406 203 567 210 742 203 399 210 399 210 238 203 756 196 231 210 574 203 574 210 742 203
key 3: 462 238 217 231 203 399 203 574 196 735 210 406 210 399 210 245 196 735 210 231 210 742 203 245 203 588 189
