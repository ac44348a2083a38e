month,EUR,PLN,CZK,SEK,GBP,CNY,JPY,KRW,USD
2025-01,1.0000000,0.2352000,0.0398000,0.0874000,1.1920000,0.1315000,0.0061800,0.0006640,0.9620000
2025-02,1.0000000,0.2342490,0.0400015,0.0886493,1.1849141,0.1293349,0.0061451,0.0006626,0.9563191
2025-03,1.0000000,0.2351819,0.0396732,0.0891690,1.1894541,0.1307527,0.0061550,0.0006566,0.9351895
2025-04,1.0000000,0.2418909,0.0400368,0.0890061,1.1738514,0.1284942,0.0060891,0.0006521,0.9239678
2025-05,1.0000000,0.2391966,0.0404031,0.0906831,1.1806691,0.1259108,0.0060712,0.0006443,0.9115733
2025-06,1.0000000,0.2368328,0.0403802,0.0898457,1.1744815,0.1295755,0.0059604,0.0006523,0.8968418
2025-07,1.0000000,0.2389523,0.0407068,0.0904634,1.1694734,0.1261568,0.0058413,0.0006494,0.8925102
2025-08,1.0000000,0.2425610,0.0405605,0.0911338,1.1604043,0.1261965,0.0057770,0.0006495,0.8892844
2025-09,1.0000000,0.2412218,0.0409738,0.0908243,1.1512309,0.1260387,0.0057608,0.0006535,0.8843555
2025-10,1.0000000,0.2382979,0.0409956,0.0904488,1.1620011,0.1269102,0.0057019,0.0006489,0.8892531
2025-11,1.0000000,0.2365123,0.0413071,0.0903871,1.1716562,0.1287911,0.0057378,0.0006610,0.9015756
2025-12,1.0000000,0.2364800,0.0408833,0.0889818,1.1817920,0.1297081,0.0057327,0.0006709,0.8946687
2026-01,1.0000000,0.2359547,0.0414015,0.0889065,1.1770999,0.1311511,0.0056984,0.0006745,0.9116380
2026-02,1.0000000,0.2327131,0.0410217,0.0881558,1.1879856,0.1321076,0.0058625,0.0006884,0.9175114
2026-03,1.0000000,0.2270427,0.0405000,0.0875727,1.1877975,0.1357964,0.0058871,0.0006923,0.9334326
2026-04,1.0000000,0.2283120,0.0400176,0.0872122,1.2078423,0.1370467,0.0059873,0.0006992,0.9408010
2026-05,1.0000000,0.2307221,0.0406173,0.0862866,1.2071770,0.1376049,0.0062064,0.0007032,0.9464832
2026-06,1.0000000,0.2261782,0.0406184,0.0861375,1.2021106,0.1374899,0.0062159,0.0007070,0.9561538
2026-07,1.0000000,0.2241320,0.0399555,0.0857575,1.2050761,0.1401347,0.0063621,0.0007149,0.9748946
2026-08,1.0000000,0.2206648,0.0397744,0.0840793,1.2215290,0.1430322,0.0064630,0.0007145,0.9718390
2026-09,1.0000000,0.2200695,0.0397236,0.0856374,1.2130843,0.1424986,0.0064445,0.0007210,0.9855612
2026-10,1.0000000,0.2158155,0.0395611,0.0830282,1.2396965,0.1454921,0.0066302,0.0007116,0.9747616
2026-11,1.0000000,0.2165487,0.0389566,0.0838247,1.1977132,0.1451320,0.0067207,0.0007169,0.9845197
2026-12,1.0000000,0.2128629,0.0394305,0.0835146,1.2081962,0.1466866,0.0067083,0.0007020,0.9914167
