FILING|PAY26|2026
EMPLOYER|11-111|Acme Tools
PERIOD|2026-01-01|2026-12-31
EMPLOYEE|S1|900-01-0001|Ann Archer|52000.00|7800.00
DETAIL|PENSION|2600.00
EMPLOYEE|S2|900-01-0O02|Ben Okafor|48250.50|6900.25
EMPLOYEE|S3|900-01-0003|Cy Nguyen|61000.75|9950.10
DETAIL|PENSION|3050.00
DETAIL|HEALTH|1200.00
EMPLOYER|22-222|Bolt Café
PERIOD|2026-01-01|2026-06-30
EMPLOYEE|S4|900-01-0004|Di Moreau|14100.00|1210.40
DETAIL|TIPS|3300.15
PERIOD|2026-07-01|2026-12-31
EMPLOYEE|S5|900-01-0005|Ed Silva|15800.20|1400.00
TOTAL|5|191151.45|27260.75|10150.15
