# moveup

Simulates dispatch centers that move idle fire engines into the stations that a wildfire has emptied.
