library MAR Marlow College
style prose, lacking

JES: volumes 1 to 12, lacking issue 3 of volume 7
TIDE: volumes 1 to 20 [map room]
