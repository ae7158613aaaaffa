Disponibilização: segunda-feira, 30 de março de 2026    Diário da Justiça Eletrônico

1ª Vara Cível

Processo 1000001-51.2026.8.26.0100 - Procedimento Comum Cível - Rui Melo - Banco Azul S/A -
Vistos. Defiro o pedido de tutela de urgência. Intime-se. - ADV: ANA LIMA (OAB 111111/SP),
IVO REIS (OAB 22222/RJ)
