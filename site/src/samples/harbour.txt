Candidates: Amara, Bruno, Cleo, Dev, Esme, Farid, Greta

25 x Amara > Farid > Greta > Cleo > Dev
22 x Amara
19 x Amara > Greta > Bruno > Farid > Dev
17 x Amara > Dev > Farid
7 x Amara > Esme > Greta
3 x Amara > Dev
11 x Bruno > Farid > Cleo
9 x Bruno > Esme > Dev
4 x Bruno > Esme
3 x Bruno > Farid > Greta > Esme
11 x Cleo > Greta > Farid
6 x Cleo > Greta > Farid > Bruno
5 x Cleo > Bruno > Greta
4 x Cleo
1 x Cleo > Bruno > Amara > Greta
1 x Cleo > Farid > Greta > Esme > Bruno
14 x Dev > Bruno > Farid
12 x Dev > Esme > Greta > Amara
2 x Dev > Esme > Bruno > Amara
18 x Esme > Dev > Bruno > Farid
4 x Esme > Farid
18 x Farid > Greta > Cleo
8 x Farid > Greta > Bruno > Amara
3 x Farid > Cleo > Bruno > Greta
2 x Farid > Greta > Bruno
1 x Farid > Cleo > Greta > Dev
13 x Greta > Bruno > Farid > Cleo
10 x Greta > Cleo
5 x Greta > Cleo > Farid
5 x Greta > Bruno > Dev
4 x Greta > Cleo > Bruno > Esme
3 x Greta
