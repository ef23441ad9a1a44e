Where does the parser fail?
Of 4,000 cases, 565 failed.
4 conditions were tried on the 1,952 held back.

1. length >= 49
   failing             all cases         held back
   here         100.0% (329/329)  100.0% (171/171)
   in the rest   6.4% (236/3671)   6.5% (116/1781)
   examples: address-1, address-3, address-6

2. apartment is present and area = "rural"
   failing                            all cases         held back
   here                        100.0% (198/198)  100.0% (100/100)
   in the rest                  9.7% (367/3802)  10.1% (187/1852)
   new here                    100.0% (161/161)    100.0% (83/83)
   left after this               2.1% (75/3510)    1.9% (33/1698)
   where apartment is present   38.0% (230/605)   39.4% (115/292)
   where area = "rural"        24.1% (327/1359)   23.7% (159/671)
   examples: address-15, address-16, address-38

Where did it get worse?
Of 4,000 cases, 285 broke and 0 got fixed.
2 conditions were tried on the 1,952 held back.

1. length >= 49
   failing                            all cases                        held back
   here         13.4% -> 100.0% (44 -> 329/329)  13.5% -> 100.0% (23 -> 171/171)
   in the rest   6.4% -> 6.4% (236 -> 236/3671)   6.5% -> 6.5% (116 -> 116/1781)
   examples: address-1, address-6, address-9
