medium, 3 copies: first copies Spread { lowest: 0.952, highest: 1.0525, deviation: 0.015432310475013858 }, all copies Spread { lowest: 0.9785, highest: 1.033, deviation: 0.00910159309756156 }
medium, 1 copy: first copies Spread { lowest: 0.952, highest: 1.0525, deviation: 0.015432310475013858 }, all copies Spread { lowest: 0.952, highest: 1.0525, deviation: 0.015432310475013858 }
medium, grown: 415728 moves in 5 waves, checksum c95e7abd6a350390
medium, drained: 12133 moves in 1 waves, checksum 60ae52a41d484127
small, 3 copies: first copies Spread { lowest: 0.9915, highest: 1.00932, deviation: 0.0056659685844522465 }, all copies Spread { lowest: 0.99516, highest: 1.0062, deviation: 0.0032161571271731655 }
small, 1 copy: first copies Spread { lowest: 0.9915, highest: 1.00932, deviation: 0.0056659685844522465 }, all copies Spread { lowest: 0.9915, highest: 1.00932, deviation: 0.0056659685844522465 }
small, grown: 48585 moves in 1 waves, checksum dff28357d6848bf2
small, drained: 88709 moves in 1 waves, checksum 71dd51c87aaec970
large, 3 copies: first copies Spread { lowest: 0.5822752941176471, highest: 1.3951627906976745, deviation: 0.11103430580486713 }, all copies Spread { lowest: 0.7180860606060606, highest: 1.2459876923076922, deviation: 0.0631356216468912 }
large, 1 copy: first copies Spread { lowest: 0.5822752941176471, highest: 1.3951627906976745, deviation: 0.11103430580486713 }, all copies Spread { lowest: 0.5822752941176471, highest: 1.3951627906976745, deviation: 0.11103430580486713 }
large, grown: 54725 moves in 1 waves, checksum 5e2f77abeb86af18
large, drained: 842 moves in 1 waves, checksum 022285265f14baa3
