# Names as an English speaker might say or hear them, including common ones from elsewhere.
#
# A is any vowel or y. C is the ch of Church, X the sh of Shaw, 0 the th of Smith and G the g of
# Gordon. S is both s and z. The other capitals have their usual sounds.
#
# Every rule needs a sound that's untagged or tagged english, so that no name is left without a key.
# A doubled letter needs no rule of its own if it makes one sound, since repeated sounds are merged.

# letters | before       | after        | sounds

# Vowels
a         | [aeiouy][^aeiouy][^aeiouy] | r[aeiouy] | A, -           # Katharine, Margaret
a         |              |              | A
e         | ^[^aeiouy]   |              | A                         # Le
e         | [^aeiouy]    | $ s$         | -, A                      # Clarke, Dante
e         | [aeiouy][^aeiouy] | [^aeiouy][aeiouy] | A, -            # Jameson, Moseley
e         | [aeiouy][^aeiouy][^aeiouy] | [^aeiouy][aeiouy] | A, -   # Catherine
e         |              |              | A
i         |              |              | A
o         |              |              | A
u         |              |              | A
y         |              |              | A
le        | [bcdfgkpstz] | $ s$         | AL, LA                    # Noble
re        | [bcdgtv]     | $            | AR, RA                    # Andre

# B, C and D
b         | m            | $ s$ e$ es$  | -, B                      # Lamb
b         |              |              | B
c         | vi           | $            | K, C (slavic)             # Petrovic
c         |              | [eiy]        | S, C (italian)
c         |              |              | K
cc        |              | [eiy]        | KS, C (italian)           # Ricci
ch        |              | [lr]         | K                         # Christie
ch        |              |              | C (english spanish), K (english german italian slavic), X (french)
ci        | [aeiouyr]    | [ao]         | X, SA, C (italian)        # Marcia
cz        |              |              | C, TS                     # Horowicz
d         | n            | s            | D, -                      # Lindsay
d         |              | $            | D, T (german)             # Schmid
d         |              |              | D
dg        |              | [eiy]        | J                         # Rodgers
dj        |              |              | J
dt        |              |              | T

# F, G and H
f         |              |              | F
g         |              | [eiy]        | J, G                      # George, Gilbert
g         |              |              | G
gg        |              |              | G, J (italian)
gh        | [aeiouy]     | t            | -                         # Wright
gh        | [ao]u        |              | -, F, K                   # Vaughan, Gough, Loughlin
gh        | [aeiouy]     |              | -, G                      # Leigh, Haigh
gh        |              |              | G
gn        | ^            |              | N
gn        |              |              | GN, N (french italian)    # Gagnon
gu        |              | [eiy]        | G, GW                     # Guy, Guinn
gue       | [aeiouy]     | $            | G, GA                     # Hague
h         | ^            |              | H
h         |              | [aeiouy]     | H, -                      # Graham
h         |              |              | -

# J to N
j         |              |              | J (english french), A (german slavic), H (spanish)
k         |              |              | K
kh        |              |              | K, H
kn        | ^            |              | N, KN (german)            # Knight, Knopf
l         | [ao]         | [km]         | L, -                      # Holmes
l         |              |              | L
ll        | [aeiou]      | [ao]         | L, A (spanish)            # Castillo
m         |              |              | M
mac       | ^            | [eiy]        | MAK, MAS                  # MacIntyre, Macy
macg      | ^            |              | MAG
mc        | ^            |              | MAK
mcg       | ^            |              | MAG                       # McGee
n         |              |              | N

# P, Q and R
p         | m            | [bst]        | -                         # Thompson
p         |              | ph           | -                         # Sappho
p         |              |              | P
pf        | ^            |              | F
ph        | ste step     |              | V, F                      # Stephens
ph        |              | [ae]rd       | P                         # Shepherd
ph        |              |              | F
ps        | ^            |              | S
q         |              |              | K
qu        |              | [aeiouy]     | KW, K (french spanish)
que       |              | $ s$         | K, KA                     # Jacques, Marques
r         |              |              | R
rh        |              |              | R

# S and T
s         | ^            | ean$ eann$   | X                         # Sean
s         |              |              | S
sc        |              | [eiy]        | S, X (italian)
sch       |              | [lmnrw]      | X, S                      # Schmidt
sch       |              |              | X, SK (english italian)   # Fischer, Schofield
sh        |              |              | X
sz        |              |              | S, X (slavic)
t         | s            | le$ les$     | -                         # Castle
t         | s            | on$ one$     | T, -                      # Johnston
t         |              |              | T
tch       |              |              | C
th        | ^            | om           | T                         # Thomas
th        |              |              | 0, T                      # Smith, Esther
ti        | [aeiouy]     | [ao]         | X, TA                     # Horatio
tsch      |              |              | C
tth       |              |              | 0, T

# V to Z
v         |              | $            | V, F (german slavic)      # Romanov
v         |              |              | V
w         | [aeo]        | [aeiouy] sk  | A, W (english), V (german slavic)  # Bower, Dewitt, Kowalski
w         | [aeo]        |              | A                         # Shaw
w         |              |              | W (english), V (german slavic)
wh        | ^            |              | W
wr        | ^ [^aeo]     |              | R                         # Cartwright
x         | ^            |              | S, X                      # Xavier, Xu
x         | x            |              | -                         # Foxx
x         | [aeo]u       | $            | -, KS                     # Thibodeaux
x         |              |              | KS
z         |              |              | S, TS (german italian)
zh        |              |              | J, X
zz        |              |              | S, TS (italian)
