title: Club Night
minutes: 10
prizes: First, Second, Third

R E A L I S E
E # N # N # N
S T A R V E D
P # G # O # U
E A R L I E R
C # A # C # E
T I M B E R S
