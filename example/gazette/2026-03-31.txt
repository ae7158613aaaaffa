Disponibilização: terça-feira, 31 de março de 2026    Diário da Justiça Eletrônico

1ª Vara Cível

Processo 1000001-51.2026.8.26.0100 - Procedimento Comum Cível - Rui Melo - Banco Azul S/A -
Vistos. Designo audiência de conciliação para o dia 12/05/2026, às 14 horas. - ADV: ANA LIMA
(OAB 111111/SP)
Processos 1000003-21.2026.8.26.0100 e 1000004-06.2026.8.26.0100 - Execução Fiscal - Vistos.
Suspendo o processo por trinta dias, como já se decidiu no
Processo 1000005-88.2026.8.26.0100 - em apenso. - ADV: BIA COSTA (OAB

Publicação Oficial do Tribunal de Justiça - Lei Federal nº 11.419/06, art. 4º
Disponibilização: terça-feira, 31 de março de 2026    Diário da Justiça Eletrônico

444444/SP)
