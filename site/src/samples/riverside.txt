Candidates: Okafor, Lindqvist, Marsh, Nakamura, Petrov, Quinn, Rahman, Silva, Tuiasosopo

130 x Okafor > Lindqvist > Quinn
106 x Okafor > Petrov > Quinn > Rahman
18 x Okafor > Nakamura > Marsh > Silva
16 x Okafor > Rahman > Nakamura > Petrov
12 x Okafor > Quinn > Silva > Petrov
10 x Okafor > Quinn > Petrov
9 x Okafor > Nakamura > Rahman > Petrov > Lindqvist
7 x Okafor > Marsh > Tuiasosopo
6 x Okafor
4 x Okafor > Quinn > Lindqvist > Rahman
2 x Okafor > Lindqvist > Marsh > Quinn > Nakamura
1 x Okafor > Lindqvist
36 x Lindqvist > Okafor > Quinn > Petrov
31 x Lindqvist > Quinn > Nakamura
27 x Lindqvist > Petrov > Okafor
21 x Lindqvist > Nakamura > Marsh > Tuiasosopo > Rahman
17 x Lindqvist > Nakamura > Petrov > Okafor
13 x Lindqvist > Nakamura > Okafor
3 x Lindqvist
37 x Marsh > Quinn > Lindqvist > Nakamura > Silva
32 x Marsh > Lindqvist > Quinn > Silva
4 x Marsh > Nakamura > Lindqvist > Quinn > Petrov
3 x Marsh > Silva > Quinn
3 x Marsh > Silva
71 x Nakamura > Marsh > Okafor
39 x Nakamura > Marsh > Lindqvist
27 x Nakamura > Lindqvist > Marsh
14 x Nakamura > Quinn > Okafor > Lindqvist
7 x Nakamura > Marsh > Tuiasosopo > Lindqvist > Rahman
104 x Petrov > Rahman > Okafor > Quinn
45 x Petrov > Okafor > Quinn > Silva > Rahman
20 x Petrov > Rahman > Nakamura > Tuiasosopo
17 x Petrov > Quinn > Okafor > Rahman > Marsh
10 x Petrov > Okafor > Quinn > Tuiasosopo > Rahman
8 x Petrov > Rahman > Lindqvist > Marsh
7 x Petrov > Rahman > Okafor
2 x Petrov > Quinn
100 x Quinn > Rahman > Silva > Lindqvist
75 x Quinn > Petrov > Lindqvist > Nakamura
68 x Quinn > Lindqvist > Petrov > Okafor > Rahman
48 x Quinn > Rahman > Petrov
45 x Quinn > Rahman
15 x Quinn
6 x Quinn > Rahman > Okafor
46 x Rahman > Quinn > Petrov
37 x Rahman > Okafor > Quinn > Nakamura > Silva
20 x Rahman
15 x Rahman > Quinn > Lindqvist > Marsh
12 x Rahman > Quinn
5 x Rahman > Okafor > Petrov > Tuiasosopo
2 x Rahman > Lindqvist > Petrov > Quinn
98 x Silva
74 x Silva > Okafor > Marsh
72 x Silva > Tuiasosopo > Nakamura > Petrov
68 x Silva > Petrov > Rahman > Nakamura > Okafor
42 x Silva > Marsh
27 x Silva > Lindqvist > Tuiasosopo > Petrov > Nakamura
19 x Silva > Lindqvist > Tuiasosopo
13 x Silva > Nakamura > Quinn > Rahman
10 x Silva > Tuiasosopo > Lindqvist > Nakamura
10 x Silva > Okafor > Quinn > Petrov
1 x Silva > Nakamura > Petrov > Tuiasosopo
72 x Tuiasosopo > Rahman > Silva > Lindqvist
48 x Tuiasosopo > Silva > Lindqvist > Nakamura
41 x Tuiasosopo > Silva > Petrov > Okafor
39 x Tuiasosopo > Lindqvist > Marsh > Nakamura
32 x Tuiasosopo > Silva > Petrov
17 x Tuiasosopo > Silva > Petrov > Rahman
10 x Tuiasosopo > Nakamura > Okafor > Silva
5 x Tuiasosopo > Rahman > Silva
