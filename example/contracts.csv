contract,seller,signed,open_kg
PC-207,BOA-VISTA,2026-11-20,30000
PC-101,BOA-VISTA,2026-09-02,20000
PC-150,SANTA-FE,2026-10-05,120000
