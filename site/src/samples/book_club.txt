Candidates: Emma, Dracula, Beloved, Ulysses

6 x Emma > Beloved
3 x Emma > Ulysses
5 x Dracula
4 x Beloved > Dracula
2 x Ulysses > Emma > Beloved
