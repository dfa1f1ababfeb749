# The Party's Travel Log
A game master's aid that walks an adventuring party across a wilderness of hexes.
