FILING|PAY26|2026
EMPLOYER|11-111|Acme Tools
PERIOD|2026-01-01|2026-12-31
EMPLOYEE|S2|900-01-0002|Ben Okafor|48250.50|6900.25
EMPLOYER|22-222|Bolt Café
PERIOD|2026-01-01|2026-06-30
EMPLOYEE|S4|900-01-0004|Di Moreau|14100.00|1210.40
DETAIL|TIPS|330.15
TOTAL|2|62350.50|8110.65|330.15
