Checked 6 rulings against 4 editions (2026-03-30 to 2026-04-02). Needing action: 2.

Never published: needs publication (1)
  1000005-88.2026.8.26.0100, ruling 106, issued 2026-03-30
    Parties: Eva Rocha
    No match: the notice of 2026-03-31 (example/gazette/2026-03-31.txt:8) only cites this case.

Published incompletely: needs republication (1)
  1000001-51.2026.8.26.0100, ruling 102, issued 2026-03-30
    Parties: Rui Melo; Banco Azul S/A
    See the notice of 2026-03-31 (example/gazette/2026-03-31.txt:5).
    It doesn't name OAB/RJ 22222.

Published by a correction (1)
  1000002-36.2026.8.26.0100, ruling 103, issued 2026-03-30
    Sealed case.
    Effective 2026-04-06, by the notice of 2026-04-02 (example/gazette/2026-04-02.txt:5).
    A correction replaced the notice of 2026-04-01 (example/gazette/2026-04-01.txt:5).

Published (3)
  1000001-51.2026.8.26.0100, ruling 101, issued 2026-03-27
    Parties: Rui Melo; Banco Azul S/A
    Effective 2026-03-31, by the notice of 2026-03-30 (example/gazette/2026-03-30.txt:5).
  1000003-21.2026.8.26.0100, ruling 104, issued 2026-03-30
    Parties: Padaria Sol Ltda.
    Effective 2026-04-01, by the notice of 2026-03-31 (example/gazette/2026-03-31.txt:8).
  1000004-06.2026.8.26.0100, ruling 105, issued 2026-03-30
    Parties: Mercado Lua Ltda.
    Effective 2026-04-01, by the notice of 2026-03-31 (example/gazette/2026-03-31.txt:8).
