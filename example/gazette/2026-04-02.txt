Disponibilização: quinta-feira, 2 de abril de 2026    Diário da Justiça Eletrônico

1ª Vara da Família

ERRATA
Processo 1000002-36.2026.8.26.0100 - Alimentos - Na edição de 01/04/2026, onde se lê "LEO DIAS
(OAB 333338/SP)", leia-se "LEO DIAS (OAB 333333/SP)".
