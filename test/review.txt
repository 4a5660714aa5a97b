medium, 3 copies: first copies Spread { lowest: 0.9901875, highest: 1.01385, deviation: 0.0035605901831377586 }, all copies Spread { lowest: 0.9936458333333333, highest: 1.0089083333333333, deviation: 0.003406799232605986 }
medium, 1 copy: first copies Spread { lowest: 0.9901875, highest: 1.01385, deviation: 0.0035605901831377586 }, all copies Spread { lowest: 0.9901875, highest: 1.01385, deviation: 0.0035605901831377586 }
medium, grown: 8308324 moves in 84 waves, checksum 17383244a72cb7fd
medium, drained: 240346 moves in 3 waves, checksum 80faaa68f92d7cbc
small, 3 copies: first copies Spread { lowest: 0.996495, highest: 1.003965, deviation: 0.002199530404427261 }, all copies Spread { lowest: 0.997011, highest: 1.001688, deviation: 0.0011874186989712765 }
small, 1 copy: first copies Spread { lowest: 0.996495, highest: 1.003965, deviation: 0.002199530404427261 }, all copies Spread { lowest: 0.996495, highest: 1.003965, deviation: 0.002199530404427261 }
small, grown: 971291 moves in 10 waves, checksum 7508668e6716baa2
small, drained: 1775528 moves in 18 waves, checksum 74910504f109d1ed
large, 3 copies: first copies Spread { lowest: 0.8685205454545455, highest: 1.102353, deviation: 0.02529475510951516 }, all copies Spread { lowest: 0.9435105454545455, highest: 1.0484965454545454, deviation: 0.014057577836229896 }
large, 1 copy: first copies Spread { lowest: 0.8685205454545455, highest: 1.102353, deviation: 0.02529475510951516 }, all copies Spread { lowest: 0.8685205454545455, highest: 1.102353, deviation: 0.02529475510951516 }
large, grown: 1094657 moves in 11 waves, checksum 8e1182f21758b8cd
large, drained: 16814 moves in 1 waves, checksum 3c882f195fee175e
