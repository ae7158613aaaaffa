id,case,issued,sealed,parties,lawyers,text
101,1000001-51.2026.8.26.0100,27/03/2026,no,Rui Melo; Banco Azul S/A,OAB/SP 111111; OAB/RJ 22222,Defiro o pedido de tutela de urgência.
102,1000001-51.2026.8.26.0100,30/03/2026,no,Rui Melo; Banco Azul S/A,OAB/SP 111111; OAB/RJ 22222,"Designo audiência de conciliação para o dia 12/05/2026, às 14 horas."
103,1000002-36.2026.8.26.0100,30/03/2026,yes,Clara Nunes Prado; Davi Prado,OAB/SP 333333,Fixo alimentos provisórios em favor de Clara Nunes Prado.
104,1000003-21.2026.8.26.0100,30/03/2026,no,Padaria Sol Ltda.,OAB/SP 444444,Suspendo o processo por trinta dias
105,1000004-06.2026.8.26.0100,30/03/2026,no,Mercado Lua Ltda.,OAB/SP 444444,Suspendo o processo por trinta dias
106,1000005-88.2026.8.26.0100,30/03/2026,no,Eva Rocha,OAB/SP 111111,Julgo extinta a execução.
