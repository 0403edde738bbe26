MAR TIDE: v.5
QUAY JES: v.8:no.7/8
