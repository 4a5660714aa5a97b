medium, 3 copies: first copies Spread { lowest: 0.98335, highest: 1.013875, deviation: 0.004566534916743039 }, all copies Spread { lowest: 0.9926, highest: 1.0111333333333334, deviation: 0.003986528022138605 }
medium, 1 copy: first copies Spread { lowest: 0.98335, highest: 1.013875, deviation: 0.004566534916743039 }, all copies Spread { lowest: 0.98335, highest: 1.013875, deviation: 0.004566534916743039 }
medium, grown: 4154015 moves in 42 waves, checksum aaaa491877d3fb09
medium, drained: 120399 moves in 2 waves, checksum 777be1fb29243157
small, 3 copies: first copies Spread { lowest: 0.996078, highest: 1.005738, deviation: 0.002585139454652296 }, all copies Spread { lowest: 0.997126, highest: 1.002302, deviation: 0.0013138508286712081 }
small, 1 copy: first copies Spread { lowest: 0.996078, highest: 1.005738, deviation: 0.002585139454652296 }, all copies Spread { lowest: 0.996078, highest: 1.005738, deviation: 0.002585139454652296 }
small, grown: 485393 moves in 5 waves, checksum ad6fd5dc62622d32
small, drained: 887762 moves in 9 waves, checksum 89bd03bf0eabf770
large, 3 copies: first copies Spread { lowest: 0.8371610909090909, highest: 1.125367172413793, deviation: 0.03490561468674827 }, all copies Spread { lowest: 0.9071517575757576, highest: 1.0848553333333333, deviation: 0.019492966932180795 }
large, 1 copy: first copies Spread { lowest: 0.8371610909090909, highest: 1.125367172413793, deviation: 0.03490561468674827 }, all copies Spread { lowest: 0.8371610909090909, highest: 1.125367172413793, deviation: 0.03490561468674827 }
large, grown: 547696 moves in 6 waves, checksum 34e3bbd5a4750a81
large, drained: 8364 moves in 1 waves, checksum 3b27f737041b3897
